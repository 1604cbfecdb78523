# Notes

## Open questions about the spec
- **Are orders kept?** The spec doesn't say so, and they aren't. An order lasts as long as its connection, so the painter keeps the printed marks.
- **Must every phrase read from the road, or only the main one?** Every phrase must. If that can't be done, the customer is told from how far the wording could be read, and no layout is offered.
- **Does the price cover the background?** No. It covers the lettering, on a surface that's ready for it.
- **What is a telephone number?** Any digits that have only spaces, hyphens, dots, brackets or a plus between them. That also keeps dates and the like on one line, which does less harm than breaking a number.

## What must always hold
1. The sign says exactly what I confirmed, in the order that I gave it.
2. No letter crosses my margin, runs off the edge or lands on an obstacle.
3. A less important phrase is never taller than a more important one.
4. My telephone number is never broken across lines.
5. Every phrase can be read from the road.
6. Nothing is chalked or priced until I've confirmed the spelling and the layout, and if I change anything I'm asked again.
7. The paint that's estimated is enough for the letters, and the price is the paint plus the labor.

## Other rules

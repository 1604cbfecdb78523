# Notes

## Open questions about the spec
Two points about refusals are open, and stay as they are for now.
- Blame doesn't try the extra millimeter that the search does, which is described under "Heights". So an order that's refused anyway can name one height too many.
- Heights that only fail together go unnamed while another fails alone in that panel, or on that surface. So a customer who mends the one can be refused again.

## What must always hold
1. The sign says exactly what I confirmed, in the order that I gave it. If it has panels, it's read panel by panel.
2. No letter crosses my margin, runs off the edge or lands on an obstacle. If there are panels, every letter is in the one that I chose for it, and keeps my margin from that panel's edges.
3. A less important phrase is never taller than a more important one, whichever panel it's in.
4. My telephone number is never broken across lines, and no part of it is taken for an importance.
5. Every phrase can be read from the road, and not just the main one.
6. Nothing is chalked or priced until I've confirmed the spelling and the layout, and if I change anything I'm asked again. That includes changing a panel or a height, or moving a phrase.
7. The paint that's estimated is enough for the letters, and the price is the paint plus the labor.
8. A height that I've set is chalked exactly or refused. It's never quietly changed, and no other rule gives way to it. On a rectangle, it's never refused for too little room if it fits. A refusal names each height that can't be given, apart from the open points above. It blames none if going to the suggested distance is enough, not even one that's too small for the road as it is.

## Other rules
These are the rules that neither SPEC.md nor README.md gives.

### Answers
- A line that's over 4,096 bytes or isn't UTF-8 is refused, and the question is asked again.
- A length with a decimal point needs a unit, except for the distance to the road.
- A surface is at least 50 mm each way. An outline can't touch or cross itself, and has a corner at X = 0 and one at Y = 0.
- An obstacle's name has no digits, so that a measurement can't be taken for part of it. Two obstacles may have the same name.
- An obstacle may reach past the surface, so long as it starts within it. Obstacles and panels can be given before the surface, and stay where they are when it's changed. A surface that doesn't suit them is refused.

### Lines
- Each phrase starts on a new line, and a line ends only at a space. Words are never hyphenated or squeezed. A slash or a short dash that stands alone stays on the line of the word before it.
- Within a panel, or on a surface that has none, there's one line at each level. A line uses just one side of an obstacle, so it takes a panel on each side to letter both.
- Every line of a phrase leaves room for the phrase's accents and tails, since even spacing matters more than the tightest packing. BEST QUAY FISH is refused in 100 mm letters on `rectangle 500 400` with a margin of 20, though it could be squeezed in.
- The margin is measured across and down from a letter's rectangle, so it's a little wider along a slope or a curve. The straight edges that follow a curve never stray more than half a millimeter outside it.
- Lines in different panels aren't lined up with each other, and don't keep the painter's gap between lines. An empty panel stays bare, even if it's too small for the margin.
- Two lines are level in the sketch if the middle of one is between the other's ruled lines, and their middles are less than a row of the sketch apart.

### Heights
- Each importance is a step smaller than the one before it, whether that one's height was set or chosen, and however far apart their numbers are. So under OPEN at 300 mm, a lesser BAR gets at most 210 mm, even in a roomy panel. It's only taller than its step, and may then match the greater phrase, where the least readable height or a set height calls for that.
- Letter widths and gaps are rounded up to whole millimeters. So letters that overlap can be narrower when they're taller, as AT is at 100 mm against 99. To fit a set height on a rectangle, each other importance is therefore tried at its least height and a millimeter over.
- The distance that's suggested, and the panels that are called full, are those of the same order with no height set. So they're worked out in rows, even on a rectangle, and the advice still holds if the heights are handed back.
- If no set height is too much for a panel or a surface by itself, and they only fail together, each that bears on it is named. A panel or a surface whose wording doesn't fit anyway is judged at the distance that's suggested, and any other at the order's own.

### Telephone numbers
- Any digits that are written like a number count as one. So a date may be kept on one line too, as are two numbers with only a space, a dash, a star or the like between them.
- A dash may be of any length, and a bracket needn't be one of a pair. A star is any of `*★☆`, and a bullet any of `•·∙●◦‣⁃`, if the painter has it. An O that counts as a zero may be a small o, and counts in the rule for slashes too.
- A slash with at least nine digits on each side parts two numbers if a plus comes after it. If a 0 does, the digits before it have to be whole Ghanaian numbers, with none left over. So it doesn't in `SINCE 1998 - 024 412 3456 / 020 811 2233`, where the year spoils the count.

### The price
- The price covers the lettering, on a surface that's ready for it, and leaves out the background.
- The price of the labor is rounded up to a pesewa.

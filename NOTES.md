# Notes

## Open questions about the spec
None.

## What must always hold
1. The sign says exactly what I confirmed, in the order that I gave it. If it has panels, it's read panel by panel.
2. No letter crosses my margin, runs off the edge or lands on an obstacle.
3. A less important phrase is never taller than a more important one, whichever panel it's in.
4. My telephone number is never broken across lines, and no part of it is taken for an importance.
5. Every phrase can be read from the road, and not just the main one.
6. Nothing is chalked or priced until I've confirmed the spelling and the layout, and if I change anything I'm asked again. That includes changing a panel or a height, or moving a phrase.
7. The paint that's estimated is enough for the letters, and the price is the paint plus the labor.
8. Every letter is in the panel that I chose for it, and keeps my margin from that panel's edges.
9. A height that I've set is chalked exactly, and is never quietly changed.
10. An order with no height set gets the same layouts, marks, price and refusals as it did before heights could be set, except that square and curly brackets now count in a number.
11. On a rectangle, a height that I've set is never refused for too little room if it fits, and no letter crosses my margin to make it fit.
12. A refusal names each height that can't be given, and blames none if going to the suggested distance is enough.

## Other rules
- Each phrase starts on a new line, and a line ends only at a space. Words are never hyphenated or squeezed.
- A slash or a short dash that stands alone stays on the line of the word before it.
- If the wording can't all be read from the road, no layout is offered, and the customer is told from how far it could be read. They're also told each panel whose phrases don't fit at the least readable height.
- A phrase's height is that of its capitals, without accents and tails, both for importance and for reading from the road. So an Ã or a Q in a lesser phrase can reach further than a greater one's letters.
- Phrases of equal importance have the same height, across the whole sign. Only the order of the importances matters, and not how far apart their numbers are.
- A lesser phrase doesn't grow by itself to fill a roomy panel. Each importance is a step smaller than the one before it, whether that one's height was set or chosen. So under OPEN at 300 mm, a lesser BAR gets at most 210 mm, unless a height is set that calls for more.
- A less important phrase may be as tall as a more important one when both are at the least readable height, or when a set height calls for it.
- No rule gives way to a set height. If one is too small for the road or the painter, taller than one that's set for a greater importance, or leaves too little room, no layout is offered. That's judged after `yes`, since any other answer may still change, and the height stays set.
- Where there's too little room, every height is named that wouldn't fit in that panel, or on that surface, even if no other were set. If there's none, and they only fail together, each that bears on that panel is named. A panel or a surface whose wording doesn't fit anyway is judged at the distance that's suggested, and any other at the order's own.
- If the whole order gets a layout at the distance that's suggested, no height is blamed, not even one that's too small for the road as it is.
- `height 2 auto` is accepted even if importance 2 has no set height, so long as a phrase has that importance.
- Within a panel, or on a surface that has none, lines run from top to bottom, one at each level. A line uses just one side of an obstacle, so it takes a panel on each side to letter both.
- A panel that's full of lesser phrases doesn't hold down a more important phrase in another.
- Lines in different panels are kept apart only by the margin, and not by the painter's gap between lines. They aren't lined up with each other.
- An empty panel stays bare, even if it's too small for the margin.
- Panels can be given before the surface, which then has to hold them.
- Two lines are level in the sketch if the middle of one is between the other's ruled lines, and their middles are less than a row of the sketch apart.
- Evenly spaced lines matter more than the tightest packing, so every line of a phrase leaves room for the phrase's accents and tails. BEST QUAY FISH is refused in 100 mm letters on `rectangle 500 400` with a margin of 20, though it could be squeezed in.
- The margin is measured across and down from a letter's rectangle, so it's a little wider along a slope or a curve. Obstacles get the same margin.
- A curve is followed by straight edges just inside it. They never stray more than half a millimeter outside.
- The distance that's suggested, and the panels that are called full, are those of the same order with no height set. So they're worked out in the rows that README.md describes, even on a rectangle, and the advice still holds if the heights are handed back.
- Only a surface that's given as `rectangle` is fitted to the millimeter. Four `corners` that make one, or an arch or a gable that rises by 0, count as other shapes.
- A telephone number is any digits that have only spaces, dashes of any length, dots, colons, stars, bullets, brackets or a plus between them. So dates and the like may be kept on one line too.
- A bracket is any of `()[]{}`, and needn't be one of a pair. A star is any of `*★☆`, and a bullet any of `•·∙●◦‣⁃`, if the painter has it.
- An O that counts as a zero may be a capital or a small o, and counts in the rule for slashes too.
- A slash is part of a number, unless it has at least nine digits on each side, and a new number begins after it. A plus always begins one. A 0 does if the digits before it are whole Ghanaian numbers, with none left over.
- Two telephone numbers with only a space, a dash, a star or the like between them stay on one line. A word between them lets them part, as a comma does. So does a slash, as defined above, but not in `SINCE 1998 - 024 412 3456 / 020 811 2233`, where the year spoils the count.
- Letter widths and gaps are rounded up to whole millimeters. So letters that overlap can be narrower when they're taller, as AT is at 100 mm against 99. To fit a set height on a rectangle, each other importance is therefore tried at its least height and a millimeter over. If there's no layout even so, heights are blamed by the least alone.
- A surface is at least 50 mm each way. An outline can't touch or cross itself, and has a corner at X = 0 and one at Y = 0.
- A length with a decimal point needs a unit, except for the distance to the road.
- The margin and the distance need no unit, however small they are.
- An obstacle's name has no digits, so that a measurement can't be taken for part of it.
- An obstacle that starts beyond the surface is refused. Obstacles stay where they are when the surface is changed, and a surface that would leave one beyond it is refused.
- The price covers the lettering, on a surface that's ready for it. It leaves out the background.
- Paint is charged by the whole tin, and labor by the minute, rounded up to a pesewa.
- For now, orders aren't kept. An order lasts as long as its connection, so the painter keeps the printed marks.
- A line that's over 4,096 bytes or isn't UTF-8 is refused, and the question is asked again.
- A customer has an hour to begin each answer, and an hour from its first key to finish it. After either, the connection is closed.

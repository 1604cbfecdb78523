# Signboard Chalk Marks
This program helps a sign painter take an order and mark out the sign. It's a server that talks with a customer in lines of text, over TCP. It asks about the board or the shop front, anything that's in the way, and the wording. Then it offers up to three layouts that can be read from the road, using the painter's own letter widths. Once the customer has confirmed the spelling and a layout, it says where to chalk each letter, and what the paint and the labor cost.

## A first order
Build the server and start it from this folder, with the sample painter's file:

    stet build
    tmp/main --listen 127.0.0.1:9000 --painter painter.json

In another terminal, connect to it with `nc 127.0.0.1 9000`, or any other client that sends lines. This order is for a 3 m board with a shutter in one corner. Type what follows each `>`, without the `>` itself. A `…` stands for lines that are left out here.

```text
Akwaaba! Let's lay out your sign. Type help or quit at any time.
? surface: What shape and size is it? For example: rectangle 2400 1200
> rectangle 3m 1m
Surface: rectangle, 3000 mm wide and 1000 mm high
? margin: How far must letters stay from the edges and from obstacles? For example: 50
> 50
Margin: 50 mm
? obstacles: Add one as NAME LEFT TOP WIDTH HEIGHT, such as a shutter, or type done.
> shutter 2200 300 800 700
Obstacle 1: shutter, 800 by 700 mm, 2200 from the left and 300 from the top
? obstacles: Add one as NAME LEFT TOP WIDTH HEIGHT, such as a shutter, or type done.
> done
? distance: From how many meters must it be read? For example: 20
> 20
Distance: 20 m, so letters are at least 80 mm high
? wording: Add a phrase after its importance (1 is the most), as in 1 God is Able, or type done.
> 1 Chop Bar
Phrase 1, importance 1: CHOP BAR
? wording: Add a phrase after its importance (1 is the most), as in 1 God is Able, or type done.
> 2 024 412 3456
Phrase 1, importance 1: CHOP BAR
Phrase 2, importance 2: 024 412 3456
? wording: Add a phrase after its importance (1 is the most), as in 1 God is Able, or type done.
> done
Please read this slowly. It's exactly what will be painted.
    CHOP BAR
    024 412 3456
This stays on one line: 024 412 3456
? spelling: Is every letter right? Type yes or no.
> yes
Layout 1
  ................................................................
  ................................................................
  ................................................................
  . C     H     O     P           B     A     R .#################
  ...............................................#################
  ...............................................#################
  ...............................................#################
  ...............................................#################
  ...   0  2  4     4  1  2     3  4  5  6    ...#################
  ...............................................#################
  ...............................................#################
  CHOP BAR  (360 mm, reads from 90 m)
  024 412 3456  (252 mm, reads from 63 m)
…
? layout: Type a layout's number to confirm it, or change and a topic.
> 1
Chalk marks, in mm from the left and from the top of the surface
Line 1: CHOP BAR
  Rule lines at 117 and 477, for letters 360 high.
  letter  left  right  top  bottom
  C         51    296  117     477
  H        340    578  117     477
…
Line 2: 024 412 3456
  Rule lines at 628 and 880, for letters 252 high.
  letter  left  right  top  bottom
  0        156    305  628     880
  2        336    480  628     880
…
Paint: 98 ml for 2 coats, so 1 tin of 250 ml: GHS 38.00
Labor: 2 h 32 min for 17 letters: GHS 88.67
Total: GHS 126.67
? next: Type new for another sign, change and a topic, or quit.
> quit
Goodbye.
```

In a sketch, a dot is bare surface and `#` is an obstacle. The painter rules the two lines that are given for each line of words, and then chalks a rectangle for each letter.

There's no sign-in, and nothing is saved. An order lasts only as long as its connection, so keep the marks that are printed.

## Answering the questions
Each answer is one line of UTF-8. Each reply ends with a question that begins with `? `, and a refusal begins with `! `. You have an hour to begin each answer, and an hour from its first key to finish it. After either, the connection is closed.

1. The **surface** is `rectangle W H`, `oval W H`, `arch W H RISE` or `gable W H RISE`. Give any other shape as `corners X,Y X,Y …`. An arch that rises by less than half its width is the arc of the circle through its two shoulders and its crown, and any other is half an oval.
2. The **margin** is how far letters stay from the edges and from obstacles.
3. Each of the **obstacles** is a name, and then its left, top, width and height. Type `done` after the last.
4. The **distance** is how far away the road is. It's in meters unless it has a unit.
5. The **wording** is given one phrase at a time, each after its importance, and ends with `done`. An importance is exactly one digit, from 1 (the most) to 9, so `02` and `+1` are refused.
6. Confirm the **spelling** with `yes`, or type `no` to go back to the wording.
7. Confirm a **layout** by typing its number.

At any time you can type `help`, `show` to see the order, `letters` to see the painter's letters, `new` or `quit`. To go back to a question, type `change` and its name, as in `change margin`. In a list, `remove 2` takes out the second item, and `replace 2 1 New words` corrects the second phrase.

Lengths are in millimeters unless they end in `cm`, `m`, `in` or `ft`, and positions are from the left and the top. A rise, a corner's X or Y, a letter height, or an obstacle's or a panel's measurement from 1 to 19 is refused without a unit, so write `2m` or `12mm`. A 0 needs none, and a bare 20 or more is millimeters. **A bare margin is always millimeters,** however small, so a margin of `2` lets letters come within 2 mm of the edge. For inches, write `2in`.

An order may have sides of up to 100 m, 100 corners, 50 obstacles, 8 panels, and 20 phrases of 200 letters each.

If the wording can't all be read from the road, no layout is offered. You're told from how far it could be read, if it fits at all, and can then change an answer and try again.

## Letter heights
A phrase's height is that of its capitals, without accents and tails. So an Ã or a Q in a lesser phrase can reach further than a greater one's letters.

The program chooses each height unless you set it. At the wording question, `height 2 150` makes the capitals of every phrase of importance 2 exactly 150 mm high, in every layout and panel. Giving it again replaces it, as in `height 2 6in`, and `height 2 auto` hands it back. A height of 0 is refused, and so is an importance that no phrase has.

- The height belongs to the importance. A phrase that's added or replaced with that importance gets it too, and it's forgotten once no phrase has that importance.
- The list of phrases and `show` give each one, as in `Height of importance 2: 150 mm`.
- The line breaks and the other heights are still chosen for you. More important phrases are at least as tall as a set height, and lesser ones are no taller.

A set height is never changed to make it fit. After `yes`, no layout is offered if a height is too small for the road or the painter, is above one that's set for a greater importance, or leaves too little room. Each reason has a line, as below. The height stays set, and `change wording` takes you back to it.

    ! Panel small has too little room for its wording with importance 2 at 350 mm.

Every height that's too much for a panel or the surface by itself is named there. But if the refusal suggests a distance, and the whole order gets a layout at that distance, no height is blamed.

### How closely the wording is fitted
On a `rectangle`, with or without obstacles and panels, an order with a set height gets a layout whenever its lines fit to the millimeter. The margin, the gap between lines and the room for a phrase's accents and tails all count.

Any other shape, and any order with no set height, is laid out in rows. That includes four `corners` that make a rectangle, and an arch or a gable that rises by 0. A row is a 400th of the height between the margins of the panel, or of a surface that has none, and is at least 1 mm. Each line and each gap can lose up to a row, as can each place where an obstacle or an edge is above or below a line. So wording that only just fits may be said not to. On a 3 m wall with a margin of 50, a row is 7.25 mm, and ten lines with their nine gaps may need up to 138 mm to spare. A curve is followed by straight edges, which can lose a further thousandth of the surface's longer side, and 2 mm.

## Panels
Panels say which words go where, as on a shop front with a board over its shutter and a pier on each side. They're only asked about after `change panels`. This puts phrases 1 and 2 on the board, 3 to 7 on the left and the rest on the right:

    change panels
    top 0 0 5000 800
    left 0 800 1500 2200
    right 3500 800 1500 2200
    put 3 left
    put 8 right
    done

- A panel is a name, then its left, top, width and height. The name is one word of the letters a to z, in either case. Giving it again changes the measurements, and keeps the panel's place and phrases.
- Panels are read as they're listed, so each is wholly below or wholly to the right of each earlier one. They may touch. Each is within the surface's width and height, but may cover an obstacle or pass a curved or sloping edge. A panel or a surface that would break these rules is refused.
- Phrases start in the first panel, and a new one joins the last phrase's. `put 3 left`, at the wording or the panels question, moves phrase 3 along with any later phrase that would otherwise be in an earlier panel. It's refused if it would leave an earlier phrase in a later panel.
- Replacing or removing a phrase moves nothing. `remove 2` at the panels question moves that panel's phrases to the one before it, or else to the one after. With no panel left, the whole surface is used again.

Each panel's phrases run from top to bottom, centered in the room that they have there, and keep the margin from its edges. Heights are judged across the whole sign. If the wording doesn't fit, each panel is named that has too little room for its phrases at the least readable height.

**Only the margin keeps apart the words of panels that touch,** so a small one can let them run together, and two telephone numbers can then read as one. Use a wider margin, or leave a space between the panels.

Wherever the phrases are listed, each is followed by its panel, as in `[panel left]`. The sketch shows level lines side by side. The chalk sheet has a heading such as `Panel: left` before each lettered panel's lines, and positions are still from the surface's left and top. There's one price for the whole sign.

## Telephone numbers
Digits stay on one line if they have only spaces, dashes, dots, colons, stars, bullets, brackets or a plus between them. So do those around a slash, unless it seems to stand between two whole numbers. Round, square and curly brackets all count alike, if the painter has them, as in `(024)`, `[024]` and `{024}`. A run of the letter O that touches a digit counts as zeros, as in `O2O 811 2233`, and is still painted as it was typed. Before the spelling is confirmed, the customer is told what will stay on one line.

A comma lets two numbers part, as in `024 412 3456, 020 811 2233`.

That's as far as the guessing goes, so a line can still end:
- at a word, so the `EXT 12` of `024 412 3456 EXT 12` can go on the next line
- at a comma inside a number, or a mark that isn't named above, as in `024, 412, 3456` or `024 # 412 3456`
- beside an O that touches no digit, as in `+233 (O) 24 412 3456`, or another letter that stands for a digit, as in `024 I12 3456`
- at a slash inside a number, if other digits happen to make what's before it look like whole numbers, as in `06:00-9:30 054 / 012 3456 - 020 811 2233`

And if the importance is forgotten before a number that begins with a lone digit, that digit is taken for it. `1 202 555 0143` is read as 202 555 0143, of importance 1, because it can't be told from `1 024 412 3456`. The wording that's shown back, and the spelling step, reveal it.

## The painter's file
painter.json is a sample with made-up measurements and rates, for a painter to replace with their own. It has capitals, with those of Twi, Ga and Ewe. A small letter that isn't in the file becomes its capital, before the spelling is confirmed.

- `mm_per_meter` is the height that a letter needs for each meter to its reader.
- `least_height` is the smallest letter that the painter will paint, in millimeters.
- `line_gap` is the gap between lines.
- `alphabet.letters` gives each letter's `width`, any `rise` above the capitals or `drop` below the baseline, and the percentage of its rectangle that's `ink`. The space is a letter too.
- `alphabet.gap` is the usual gap between letters, and `alphabet.pairs` lists the pairs that have their own. A negative gap overlaps them.
- `rates` gives the coats, the paint's coverage, the size and price of a tin, the minutes that the work takes, and the price of an hour. Prices are in cedis.

Widths, rises, drops and gaps are in thousandths of a capital's height.

## What's proved, checked and tested
Stet's compiler can prove that a rule holds for every input, where a test only tries some. `stet prove --thorough` runs the proofs, and `stet test --thorough --scripts` runs the tests.

The proofs start from the answers that the order holds, and stop before anything is printed. What comes before and after is listed under "Only tested".

**Checked on every order.** The search for a layout isn't proved. Instead, src/rules.stet checks each layout that it finds, and one that failed would end the connection before it was shown. It's proved that every layout on offer has passed that check for the order's current answers, and that in a layout which passes:
- each phrase has all of its letters, in order, and no others
- letters run from left to right, and lines from top to bottom in each panel, or on the whole surface if it has none
- the wording goes through the panels in order, and each line is wholly below or to the right of the lines in earlier panels
- every letter is in its phrase's panel, and keeps the margin from that panel's edges
- every letter is inside the outline, and none comes within the margin of an obstacle or an edge
- each letter stands on its baseline at its phrase's height, with its own width, accent, tail and gap
- no letter is taller than any letter of a more important phrase, leaving aside accents and tails, and phrases of equal importance have one height, whichever panels they're in
- if a height is set for a phrase's importance, every letter of the phrase has exactly that height, leaving aside accents and tails
- every letter has `mm_per_meter` of height for each meter to the road, even without its accent or tail
- a telephone number stays on one line if it has only spaces, dashes, dots, colons, stars, bullets, a plus, or round, square or curly brackets between its digits. An opening bracket of any of those kinds before it stays with it, as does a closing one after it. Os that touch a digit count as zeros
- digits are parted at a slash only if there are at least nine on each side, and those after it begin with 0 or a plus

src/harm.stet states these rules as its promises about a layout.

**Proved.**
- Chalk marks and a price are only worked out for the confirmed layout, which was one of those on offer. Only the word `yes` confirms the spelling, and only its own number confirms a layout. Changing an answer takes back both confirmations.
- A phrase is only accepted if its first word is a single digit, and that digit is its importance.
- No answer leaves an obstacle that starts beyond the surface's width or height.
- No answer leaves a panel beyond the surface's width or height, out of reading order or with another's name. If there are panels, every phrase is in one, and never in an earlier panel than a phrase before it.
- A `put` that's accepted moves its phrase to the panel that's named, and moves only those others that have to follow it. Giving a panel again keeps every panel's place, and removing one leaves the other panels their phrases.
- Setting a height, or handing it back with `auto`, works if a phrase has that importance, and is refused if none has. It changes no other importance's height.
- A set height stays as long as some phrase has its importance, and no longer. Until then, no answer to a question but `height` changes it.
- The area to paint is each letter's `ink` share of its rectangle, with any accent or tail. It's never short, and is over by less than a square millimeter for each letter.
- The milliliters and the tins that are worked out for an area cover every coat of it, and one fewer of either wouldn't.
- The time is the setup, the minutes for each letter and the filling of every coat, rounded up to a minute. The total is the tins plus that time at the hourly price, and more work never costs less.

**Only tested.**
- Reading the answers is only tested. That covers splitting a line into words, telling which command it is, reading lengths and `height`, asking for a missing unit, turning a shape into edges that lie inside its curve, and finding each letter and its gap in the painter's file.
- Tests show that each answer goes into the order as it was read and stays there, that `remove` and `replace` take just the obstacle or phrase that's named, and that a refused answer changes nothing.
- Tests show that a good panel or `put` is accepted, and which panel gets a new or replaced phrase, or those of a removed panel.
- No proof says that a layout is found when one fits, within the limits above and in NOTES.md, or that the check accepts a good one. For set heights on a rectangle, the search is compared with src/model.tests, which works in plain millimeters.
- Tests show that lines are centered, that the other phrases are made large around a set height, and that a cramped panel holds down no more important phrase.
- The reasons that are given for having no layout are only tested, including the distance that's suggested and the heights and panels that are named. src/blame.tests compares generated refusals with the replies for each height alone, and at the suggested distance.
- No proof says that a slash where digits are parted is really between two numbers, and not inside one of several. The ways to write a number that can still be broken are listed above.
- All that's printed is only tested, as is passing the area on to the price. src/printed.tests takes generated painters and orders, with and without panels and set heights, through the dialogue, and reads the table of marks back for each layout on offer. The table has to keep the rules for what the customer typed, and agree with the sketch and the summary that had its number, and with the price.
- src/main.tests checks the hour that a customer has to begin an answer and to finish it, and replays the first order on this page.
- test/run.stet runs the largest orders, with and without panels and set heights, their refusals, and 100 customers at once, through the built server.

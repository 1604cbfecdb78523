# Reviews

## 2027-01-09, at 869e7c5, looking where the review below didn't
**Three bugs found, all of them narrow.** Answers are separated by semicolons, and use the sample painter's file, except in the first bug.

### Bugs, worst first
1. **A telephone number with square brackets is broken across lines.** It takes a painter who has those letters. Add `"["` and `"]"` to the sample's letters, each as `{ "width": 260, "drop": 120, "ink": 52 }`.
   - Input: `rectangle 1m 2m; 50; done; 5; 1 [024] 412 3456; done; yes; 1`
   - Right answer: the number on one line, as `(024) 412 3456` is. SPEC.md says that numbers are never broken. README.md says that digits stay on one line across "brackets", and calls that proved. Neither it nor NOTES.md says that only round ones count.
   - The program chalks and prices `[024]` on line 1 and `412 3456` on line 2. The spelling step says only that `412 3456` stays on one line. `+233 [0] 24 412 3456` is likewise broken after `[0]`.
2. **A set height is blamed though it fits at the distance that's suggested.** The customer is led to give up a stencil that they could have kept.
   - Input: `rectangle 1000 400; 50; done; 30; 1 Chop Bar; 2 024 412 3456; height 1 150; done; yes`
   - Right answer: only the line that says the wording doesn't fit, and suggests 29 m. NOTES.md says "A height isn't blamed for wording that doesn't fit anyway, if it would fit at the distance that's suggested." And it does fit: `change distance; 29; yes` offers CHOP BAR at 150 mm.
   - The program also says `! The surface has too little room for its wording with importance 1 at 150 mm.` This was seen in 8 of about 39,500 random orders.
3. **A set height that can't be given goes unnamed,** so the customer mends what they were told of, and is refused again.
   - Input: `rectangle 3m 1m; 50; done; 10; change panels; small 0 0 1000 400; big 1000 0 2000 1000; done; 1 Open; 2 Bar; 3 Fufu; put 2 big; height 2 350; height 3 320; done; yes`
   - Right answer: both the 350 mm and the 320 mm are named for the panel small. NOTES.md says that "the heights that are named are those that wouldn't fit even if no other were set", and either one alone holds OPEN above that panel's 300 mm of room.
   - The program names only the 350 mm. After `change wording; height 2 auto; done; yes`, it refuses the 320 mm.

### What was tried
All of it went through the built server.
- About 39,500 random orders, with and without panels and set heights. Each refusal was compared with the same order with no height, with each height alone, and at the suggested distance. That found bugs 2 and 3. With no height set, the suggested distance always got a layout, and a meter more never did. No panel that was too small for a height went unnamed. In the first layout, no importance that was left to the program could have been a tenth taller within its step.
- 90,000 random edits of obstacles, panels, phrases and heights, with `show` compared to a separate model after each one. They always agreed, and a refusal changed nothing.
- Odd lengths and item numbers, and outlines that are flat, very thin, or have repeated corners.
- 84 of the largest orders, with phrases of slashes, Os and digits, between 50 pipes. The slowest took 2.7 s.
- A whole order sent at once and half closed, 500 orders on one connection, 65 MB of replies read late, lines around 4,096 bytes, and the server's replies fed back to it.
- Painters with small letters, no gaps, and the lowest and highest rates.
- Connections that were silent for 11 minutes, which stayed open. The full hour wasn't tried.

### For the owner to decide
The five gaps in the review below still stand. This one adds to the fifth.
- **An order is lost after five minutes in the middle of a line,** where NOTES.md gives only the hour of silence. After `rectangle 3m 1m; 50`, send `shutter 2200 300 ` with no line ending, and go to measure the shutter. The server says goodbye at 300 s. This only affects a client that sends each key as it's typed, which `nc` doesn't.

## 2027-01-09, at fdcf8a2, after set heights were added
**No bug found.** Answers below are separated by semicolons, and use the sample painter's file.

### What was tried
All of it went through the built server.
- 27 ways to write a height. Heights at the edge of the road's limit, the painter's and the board's. Heights that contradict each other, or hold up a phrase in another panel. Removing and replacing phrases, and changing the distance after confirming.
- About 63,000 random orders with set heights, on five shapes, with obstacles and panels, and with the sample alphabet or a distorted one. A separate checker read back each chalk sheet for its wording, heights, margins, true curves, paint and price. No height that the program had chosen was refused when it was then set, and in the first layout the greatest importance, if left to the program, had no room to grow by 3 mm.
- 600 orders with no height set, which got the same replies as from the build before heights. 1,500 conversations of answers in random order, none of which ended the connection.
- 48 orders of the largest size, of which the slowest took 2.1 s.
- 100 customers with different heights, beside 24 of the largest orders. Each got their own height. In an earlier run, the server library turned a newcomer away as overloaded.
- A connection reset during the search, a shutdown during an order, CRLF, a line cut short, a 100 KB line, bad UTF-8, combining accents and look-alike letters.
- Painter's files that are cut short or empty, or have a misspelled key, a repeated letter or a bad number. Each is refused at startup.

### Known gaps that could hurt a user, for the owner to decide
README.md or NOTES.md names each of these, and each was seen. First is the one that set heights make worse.

1. **A set height that fits can be refused for "too little room".** The search rounds lines up to rows. That used to cost a few millimeters, but with a stencil it costs the whole layout.
   - `rectangle 5m 3m; 50; shutter 0 800 5000 2200; done; 20; 1 Bar; height 1 700; done; yes` is refused, though there are exactly 700 mm between the margins above the shutter. The most that it takes is 696. With the panel `top 0 0 5000 800`, it takes 700.
   - A menu of 12 one-word phrases with `height 1 6in` and a margin of 50 needs a wall 2,298 mm high. It's refused on `rectangle 2000 2360`, which has 62 mm to spare.
   - Every line also leaves room for its phrase's tails, so `rectangle 500 400; 20; done; 25; 1 Best Quay Fish; height 1 100; done; yes` is refused too.
2. **Inches without a unit can put letters on a shutter.** `rectangle 3m 1m; 50; shutter 80 20 36 20; done; 20; 1 Chop Bar; 2 024 412 3456; done; yes; 1` chalks the last three digits where a shutter of those inches would be. Likewise a margin of `2` puts letters 3 mm from the edge. The only warning is that the answer is shown back in millimeters.
3. **Words in neighboring panels can run together.** `rectangle 3m 1m; 0; done; 10; change panels; a 0 0 1500 1000; b 1500 0 1500 1000; done; 1 0244123456; 1 0208112233; put 2 b; done; yes; 1` leaves 41 mm between the numbers, and 27 between their digits, so they read as one number of 20 digits. With a margin of 10, FUFU and RICE in two 1 m panels are 82 mm apart, which is about half of a space between words.
4. **Some telephone numbers are still broken.** After `rectangle 1m 2m; 50; done; 5`, layout 1 breaks these at the bar: `+233 (O) | 24 412 3456`, `024 | I12 3456`, `024 # | 412 3456`, `024, | 412, | 3456` and `06:00-9:30 054 / | 012 3456 - 020 811 2233`. And `1 202 555 0143`, typed with no importance, loses its 1. An earlier ticket accepted these limits.
5. **An order is lost with its connection,** as when the server is restarted. An earlier ticket accepted this for now.

### Smaller things
- `height 2 6` is told to write "6m, 6ft or 6mm", and not `6in` or `6cm`, which are the likely ones for a letter.
- After a height is refused, `show` lists it but doesn't say again why there's no layout.

# Reviews

## 2027-01-09, at fdcf8a2, after set heights were added
**No bug found.** Answers below are separated by semicolons, and use the sample painter's file.

### What was tried
All of it went through the built server.
- 27 ways to write a height. Heights at the edge of the road's limit, the painter's and the board's. Heights that contradict each other, or hold up a phrase in another panel. Removing and replacing phrases, and changing the distance after confirming.
- About 63,000 random orders with set heights, on five shapes, with obstacles and panels, and with the sample alphabet or a distorted one. A separate checker read back each chalk sheet for its wording, heights, margins, true curves, paint and price. No height that the program had chosen was refused when it was then set, and in the first layout the greatest importance, if left to the program, had no room to grow by 3 mm.
- 600 orders with no height set, which got the same replies as from the build before heights. 1,500 conversations of answers in random order, none of which ended the connection.
- 48 orders of the largest size, of which the slowest took 2.1 s.
- 100 customers with different heights, beside 24 of the largest orders. Each got their own height. In an earlier run, the server library turned a newcomer away as overloaded.
- A connection reset during the search, a shutdown during an order, CRLF, a line cut short, a 100 KB line, bad UTF-8, combining accents and look-alike letters.
- Painter's files that are cut short or empty, or have a misspelled key, a repeated letter or a bad number. Each is refused at startup.

### Known gaps that could hurt a user, for the owner to decide
README.md or NOTES.md names each of these, and each was seen. First is the one that set heights make worse.

1. **A set height that fits can be refused for "too little room".** The search rounds lines up to rows. That used to cost a few millimeters, but with a stencil it costs the whole layout.
   - `rectangle 5m 3m; 50; shutter 0 800 5000 2200; done; 20; 1 Bar; height 1 700; done; yes` is refused, though there are exactly 700 mm between the margins above the shutter. The most that it takes is 696. With the panel `top 0 0 5000 800`, it takes 700.
   - A menu of 12 one-word phrases with `height 1 6in` and a margin of 50 needs a wall 2,298 mm high. It's refused on `rectangle 2000 2360`, which has 62 mm to spare.
   - Every line also leaves room for its phrase's tails, so `rectangle 500 400; 20; done; 25; 1 Best Quay Fish; height 1 100; done; yes` is refused too.
2. **Inches without a unit can put letters on a shutter.** `rectangle 3m 1m; 50; shutter 80 20 36 20; done; 20; 1 Chop Bar; 2 024 412 3456; done; yes; 1` chalks the last three digits where a shutter of those inches would be. Likewise a margin of `2` puts letters 3 mm from the edge. The only warning is that the answer is shown back in millimeters.
3. **Words in neighboring panels can run together.** `rectangle 3m 1m; 0; done; 10; change panels; a 0 0 1500 1000; b 1500 0 1500 1000; done; 1 0244123456; 1 0208112233; put 2 b; done; yes; 1` leaves 41 mm between the numbers, and 27 between their digits, so they read as one number of 20 digits. With a margin of 10, FUFU and RICE in two 1 m panels are 82 mm apart, which is about half of a space between words.
4. **Some telephone numbers are still broken.** After `rectangle 1m 2m; 50; done; 5`, layout 1 breaks these at the bar: `+233 (O) | 24 412 3456`, `024 | I12 3456`, `024 # | 412 3456`, `024, | 412, | 3456` and `06:00-9:30 054 / | 012 3456 - 020 811 2233`. And `1 202 555 0143`, typed with no importance, loses its 1. An earlier ticket accepted these limits.
5. **An order is lost with its connection,** as when the server is restarted. An earlier ticket accepted this for now.

### Smaller things
- `height 2 6` is told to write "6m, 6ft or 6mm", and not `6in` or `6cm`, which are the likely ones for a letter.
- After a height is refused, `show` lists it but doesn't say again why there's no layout.

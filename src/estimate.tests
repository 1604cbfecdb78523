import ./layout { Block, Line }
import ./samples

test "only the inked part of each letter is paint" {
  // I is 170 by 1000 and all ink, and A is 760 by 1000 with 40% ink.
  marks = layout.set_letters(samples.shop().alphabet.spell(["I", "A"]), 1_000, 0, 1_000)
  block = Block { height: 1_000, lines: [Line { start: 0, baseline: 1_000, marks }] }
  expect work_in(Layout { blocks: [block, block] }) == Work { letters: 4, square_mm: 948_000 }
}

test "an accent and a tail take paint, and each letter's area is rounded up" {
  // At 33 mm, Ã is 26 by 42 with 35% ink, which is 382.2. Q is 25 by 37 with 46%, which is 425.5.
  marks = layout.set_letters(samples.shop().alphabet.spell(["Ã", "Q"]), 33, 0, 100)
  line = Line { start: 0, baseline: 100, marks }
  expect work_in(Layout { blocks: [Block { height: 33, lines: [line, line] }] })
    == Work { letters: 4, square_mm: 2 * (383 + 426) }
}

test "paint, time and labor are each rounded up" {
  // Two coats of the first make 0.05 square meters, which takes exactly 5 ml and 2 minutes.
  rates = samples.shop().rates
  expect of(Work { letters: 1, square_mm: 25_000 }, rates)
    == Estimate { paint_ml: 5, tins: 1, paint: 38, minutes: 51, labor: 29.75, total: 67.75 }
  expect of(Work { letters: 1, square_mm: 25_001 }, rates)
    == Estimate { paint_ml: 6, tins: 1, paint: 38, minutes: 52, labor: 30.34, total: 68.34 }
}

test "a sign is priced from the painter's rates" {
  // Two coats make 3 square meters. That's 300 ml, and 45 + 30 * 4 + 3 * 40 minutes.
  expect of(Work { letters: 30, square_mm: 1_500_000 }, samples.shop().rates)
    == Estimate { paint_ml: 300, tins: 2, paint: 76, minutes: 285, labor: 166.25, total: 242.25 }
}

test "another tin is bought only when the last one runs out" {
  rates = samples.shop().rates
  expect of(Work { letters: 1, square_mm: 1_250_000 }, rates).tins == 1
  expect of(Work { letters: 1, square_mm: 1_250_001 }, rates).tins == 2
}

test "the largest surface can be priced at any rates" (rates: Rates) {
  expect of(Work { letters: 4_000, square_mm: 100_000 * 100_000 }, rates).total >= 0
}

import ./layout { Block, Line }
import ./samples

test "only the inked part of each letter is paint" {
  // I is 170 by 1000 and all ink, and A is 760 by 1000 with 40% ink.
  marks = layout.set_letters(samples.shop().alphabet.spell(["I", "A"]), 1_000, 0, 1_000)
  block = Block { height: 1_000, lines: [Line { start: 0, baseline: 1_000, marks }] }
  expect work_in(Layout { blocks: [block, block] }) == Work { letters: 4, square_mm: 948_000 }
}

test "a sign is priced from the painter's rates" {
  // Two coats make 3 square meters. That's 300 ml, and 45 + 30 * 4 + 3 * 40 minutes.
  expect of(Work { letters: 30, square_mm: 1_500_000 }, samples.shop().rates)
    == Estimate { paint_ml: 300, tins: 2, paint: 76, minutes: 285, labor: 166.25, total: 242.25 }
}

test "another tin is bought only when the last one runs out" {
  rates = samples.shop().rates
  expect of(Work { letters: 1, square_mm: 1_250_000 }, rates).tins == 1
  expect of(Work { letters: 1, square_mm: 1_250_001 }, rates).tins == 2
}

test "the largest surface can be priced at any rates" (rates: Rates) {
  expect of(Work { letters: 4_000, square_mm: 100_000 * 100_000 }, rates).total >= 0
}

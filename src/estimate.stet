// The paint, the time and the price for a layout's lettering.
import json { Json }
import ./layout { Block, Layout, Line, Mark }

pub type Cedis = Decimal(2)
pub type Price = Cedis where 0 <= it <= 1_000_000
pub type Coats = Int where 1 <= it <= 9
pub type Coverage = Int where 1 <= it <= 100
pub type TinSize = Int where 1 <= it <= 100_000
pub type Minutes = Int where 0 <= it <= 10_000

pub data Rates is Json {
  coats: Coats,
  square_meters_per_liter: Coverage,
  tin_ml: TinSize,
  tin_price: Price,
  setup_minutes: Minutes,             // once for each sign
  minutes_per_letter: Minutes,        // to chalk and outline it
  minutes_per_square_meter: Minutes,  // to fill in the letters, for each coat
  price_per_hour: Price,
}

// What there is to paint. `square_mm` is the area of one coat.
pub data Work { letters: Size, square_mm: Size }

pub data Estimate {
  paint_ml: Int,
  tins: Int,
  paint: Cedis,
  minutes: Int,
  labor: Cedis,
  total: Cedis,
}

spec fn letters_in(blocks: [Block]) -> Int { blocks.sum(block => letters_on(block.lines)) }

spec fn letters_on(lines: [Line]) -> Int {
  lines.sum(line => line.marks.count(mark => mark.letter.text != " "))
}

// The exact area that gets paint, in hundredths of a square millimeter.
spec fn ink_in(blocks: [Block]) -> Int { blocks.sum(block => ink_on(block.lines)) }

spec fn ink_on(lines: [Line]) -> Int { lines.sum(line => line.marks.sum(mark => ink_of(mark))) }

spec fn ink_of(mark: Mark) -> Int {
  if mark.letter.text == " " { return 0 }
  mark.letter.glyph.ink * ((mark.rect.right - mark.rect.left) * (mark.rect.bottom - mark.rect.top))
}

pub fn work_in(confirmed: Layout) -> Work {
  // Each letter is counted once. The area is never short, and is over by less than 1 square mm a
  // letter.
  claim result.letters == letters_in(confirmed.blocks)
  claim 0 <= 100 * result.square_mm - ink_in(confirmed.blocks) <= 99 * result.letters

  var letters = 0, square_mm = 0
  for i, block in confirmed.blocks {
    invariant letters == letters_in(confirmed.blocks[..i])
    invariant 0 <= 100 * square_mm - ink_in(confirmed.blocks[..i]) <= 99 * letters

    for n, line in block.lines {
      invariant letters == letters_in(confirmed.blocks[..i]) + letters_on(block.lines[..n])
      invariant 0
        <= 100 * square_mm - ink_in(confirmed.blocks[..i]) - ink_on(block.lines[..n])
        <= 99 * letters

      spec letters_before = letters
      spec ink_before = ink_in(confirmed.blocks[..i]) + ink_on(block.lines[..n])
      for k, mark in line.marks {
        invariant letters == letters_before + line.marks[..k].count(done => done.letter.text != " ")
        invariant 0
          <= 100 * square_mm - ink_before - line.marks[..k].sum(done => ink_of(done))
          <= 99 * letters

        if mark.letter.is_space() { continue }
        area = (mark.rect.right - mark.rect.left) * (mark.rect.bottom - mark.rect.top)
        letters += 1
        square_mm += (area * mark.letter.glyph.ink).ceil_div(100)
      }
    }
  }

  Work { letters, square_mm }
}

pub fn of(work: Work, rates: Rates) -> Estimate {
  // The tins that are charged for hold enough for every coat, and one fewer wouldn't.
  spec square_mm_per_tin = rates.tin_ml * rates.square_meters_per_liter * 1_000
  claim result.tins * square_mm_per_tin >= work.square_mm * rates.coats
  claim (result.tins - 1) * square_mm_per_tin < work.square_mm * rates.coats

  // So does the paint that's quoted, to the milliliter.
  spec square_mm_per_ml = rates.square_meters_per_liter * 1_000
  claim 0 <= result.paint_ml * square_mm_per_ml - work.square_mm * rates.coats < square_mm_per_ml

  // Once the setup and each letter are timed, the rest is the filling of every coat, to the minute.
  spec filling = result.minutes - rates.setup_minutes - work.letters * rates.minutes_per_letter
  claim 0
    <= filling * 1_000_000 - work.square_mm * rates.coats * rates.minutes_per_square_meter
    < 1_000_000

  // The price is those tins and the time that's quoted, rounded up by less than a pesewa.
  claim result.paint.units == result.tins * rates.tin_price.units
  claim 0 <= 60 * result.labor.units - result.minutes * rates.price_per_hour.units < 60
  claim result.total == result.paint + result.labor and result.total >= 0

  coated_mm = work.square_mm * rates.coats
  paint_ml = coated_mm.ceil_div(1_000 * rates.square_meters_per_liter)
  tins = paint_ml.ceil_div(rates.tin_ml)
  minutes = rates.setup_minutes
    + work.letters * rates.minutes_per_letter
    + (coated_mm * rates.minutes_per_square_meter).ceil_div(1_000_000)
  paint = Cedis.units(rates.tin_price.units * tins)
  labor = Cedis.units((rates.price_per_hour.units * minutes).ceil_div(60))
  Estimate { paint_ml, tins, paint, minutes, labor, total: paint + labor }
}

// Nobody pays less by ordering more.
pub proof fn more_work_never_costs_less(less: Work, more: Work, rates: Rates) {
  require less.letters <= more.letters, less.square_mm <= more.square_mm
  claim of(less, rates).total <= of(more, rates).total
}

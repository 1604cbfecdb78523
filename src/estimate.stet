// The paint, the time and the price for a layout's lettering.
import json { Json }
import ./layout { Layout }

pub type Cedis = Decimal(2)
pub type Price = Cedis where 0 <= it <= 1_000_000
pub type Coats = Int where 1 <= it <= 9
pub type Coverage = Int where 1 <= it <= 100
pub type TinSize = Int where 1 <= it <= 100_000
pub type Minutes = Int where 0 <= it <= 10_000

pub data Rates is Json {
  coats: Coats,
  square_meters_per_liter: Coverage,
  tin_ml: TinSize,
  tin_price: Price,
  setup_minutes: Minutes,             // once for each sign
  minutes_per_letter: Minutes,        // to chalk and outline it
  minutes_per_square_meter: Minutes,  // to fill in the letters, for each coat
  price_per_hour: Price,
}

// What there is to paint. `square_mm` is the area of one coat.
pub data Work { letters: Size, square_mm: Size }

pub data Estimate {
  paint_ml: Int,
  tins: Int,
  paint: Cedis,
  minutes: Int,
  labor: Cedis,
  total: Cedis,
}

pub fn work_in(confirmed: Layout) -> Work {
  var letters = 0, square_mm = 0
  for block in confirmed.blocks {
    for line in block.lines {
      for mark in line.marks {
        if mark.letter.is_space() { continue }
        area = (mark.rect.right - mark.rect.left) * (mark.rect.bottom - mark.rect.top)
        letters += 1
        square_mm += (area * mark.letter.glyph.ink).ceil_div(100)
      }
    }
  }

  Work { letters, square_mm }
}

pub fn of(work: Work, rates: Rates) -> Estimate {
  // The tins that are charged for hold enough for every coat, and one fewer wouldn't.
  spec square_mm_per_tin = rates.tin_ml * rates.square_meters_per_liter * 1_000
  claim result.tins * square_mm_per_tin >= work.square_mm * rates.coats
  claim (result.tins - 1) * square_mm_per_tin < work.square_mm * rates.coats

  // The price is those tins and the time that's quoted, rounded up by less than a pesewa.
  claim result.paint.units == result.tins * rates.tin_price.units
  claim 0 <= 60 * result.labor.units - result.minutes * rates.price_per_hour.units < 60
  claim result.total == result.paint + result.labor and result.total >= 0

  coated_mm = work.square_mm * rates.coats
  paint_ml = coated_mm.ceil_div(1_000 * rates.square_meters_per_liter)
  tins = paint_ml.ceil_div(rates.tin_ml)
  minutes = rates.setup_minutes
    + work.letters * rates.minutes_per_letter
    + (coated_mm * rates.minutes_per_square_meter).ceil_div(1_000_000)
  paint = Cedis.units(rates.tin_price.units * tins)
  labor = Cedis.units((rates.price_per_hour.units * minutes).ceil_div(60))
  Estimate { paint_ml, tins, paint, minutes, labor, total: paint + labor }
}

// The painter's file, which is read once at startup.
import json { Json }
import ./alphabet { Alphabet, Extent }
import ./estimate { Rates }
import ./length { Distance, Mm }

pub type Legibility = Int where 1 <= it <= 100
pub type LeastHeight = Int where 5 <= it <= 1_000

pub data Painter is Json {
  mm_per_meter: Legibility,   // the height that a letter needs for each meter to its reader
  least_height: LeastHeight,  // the smallest letter that the painter will paint, in millimeters
  line_gap: Extent,           // between two lines, in thousandths of the taller one's height
  rates: Rates,
  alphabet: Alphabet,
}

// The height of the smallest letters that can be painted, and read from this far away.
pub fn Painter.readable_height(self, distance: Distance) -> Mm {
  claim result * 1_000 >= distance * @mm_per_meter and result >= @least_height

  // It's no more than that, or wording that would have read would be turned away.
  claim result == @least_height or (result - 1) * 1_000 < distance * @mm_per_meter

  Mm(max((distance * @mm_per_meter).ceil_div(1_000), @least_height))
}

// How many whole meters away letters of this height can be read.
pub fn Painter.reach_in_meters(self, height: Mm) -> Int {
  claim result * @mm_per_meter <= height < (result + 1) * @mm_per_meter

  height / @mm_per_meter
}

// The least height that's readable from as many whole meters as this one is. Returns none if this
// one doesn't read from even a meter.
pub fn Painter.readable_at_reach(self, height: Mm) -> Mm? {
  @readable_height(try Distance.of(1_000 * @reach_in_meters(height)))
}

// Lengths, which are whole millimeters everywhere but in what a customer types.
import ./refusal { Refusal }

pub const max_mm = 100_000
const max_distance = 1_000_000
const least_without_unit = 20

// A length on a surface, or a position that's measured from its left or its top.
pub type Mm = Int where 0 <= it <= max_mm

// How far a reader is from the sign.
pub type Distance = Int where 1_000 <= it <= max_distance

table Unit | tenths_of_mm: Int {
  mm       | 10
  cm       | 100
  m        | 10_000
  inch     | 254
  ft       | 3_048
}

type Amount = Decimal(3)

// Reads a length such as "2400", "2.4m" or "8ft", to the nearest millimeter.
pub fn read(word: Str) -> Mm {
  // Whoever types 2.4 means meters or feet, and a shutter that's taken as 2 mm gets painted over.
  if word.has('.') and Amount.read(word) is not none {
    fail Refusal("Give \"{word}\" a unit, as in {word}m or {word}ft.")
  }

  Mm.of(read_mm(word, :mm)) else fail Refusal("\"{word}\" is more than {max_mm / 1_000} m.")
}

// Reads a length that says where letters may go, or how high they are. Whoever types a bare 2
// likely means meters or feet, and letters would then land on the real obstacle, or run off the
// real board.
pub fn read_measurement(word: Str) -> Mm {
  mm = read(word)
  if 0 < mm < least_without_unit and word.chars.all(c => c.is_digit()) {
    fail Refusal("Give \"{word}\" a unit, as in {word}m, {word}ft or {word}mm.")
  }

  mm
}

// Reads a distance such as "15", "15m" or "50ft". It's in meters unless it has a unit.
pub fn read_distance(word: Str) -> Distance {
  Distance.of(read_mm(word, :m))
    else fail Refusal("The distance has to be from 1 to {max_distance / 1_000} m.")
}

// Shows millimeters as meters.
pub fn in_meters(mm: Int) -> Text { "{Amount.units(mm).text().without_trailing_zeros()} m" }

fn read_mm(word: Str, usual_unit: Unit) -> Size {
  parse_mm(word.lower_ascii(), usual_unit)
    else fail Refusal("\"{word}\" isn't a length. Write one as 450mm, 45cm, 0.45m, 18in or 1.5ft.")
}

fn parse_mm(word: Str, usual_unit: Unit) -> Size? {
  digits_end = word.bytes.find_where(byte => not byte.is_digit() and byte != '.') else word.size
  amount = try Amount.read(word[..digits_end])
  unit = match word[digits_end..] {
    "" => usual_unit
    "in" => :inch
    name => try Unit.from_name(name)
  }

  Size.of(try amount.units.mul_div(unit.tenths_of_mm, 10_000, :half_up))
}

// Lengths, which are whole millimeters everywhere but in what a customer types.
import ./refusal { Refusal }

pub const max_mm = 100_000

// A length on a surface, or a position that's measured from its left or its top.
pub type Mm = Int where 0 <= it <= max_mm

table Unit | tenths_of_mm: Int {
  mm       | 10
  cm       | 100
  m        | 10_000
  inch     | 254
  ft       | 3_048
}

type Amount = Decimal(3)

// Reads a length such as "2400", "2.4m" or "8ft", to the nearest millimeter.
pub fn read(word: Str) -> Mm {
  Mm.of(read_mm(word, :mm)) else fail Refusal("\"{word}\" is more than {max_mm / 1_000} m.")
}

fn read_mm(word: Str, usual_unit: Unit) -> Size {
  parse_mm(word.lower_ascii(), usual_unit)
    else fail Refusal("\"{word}\" isn't a length. Write one as 450mm, 45cm, 0.45m, 18in or 1.5ft.")
}

fn parse_mm(word: Str, usual_unit: Unit) -> Size? {
  digits_end = word.bytes.find_where(byte => not byte.is_digit() and byte != '.') else word.size
  amount = try Amount.read(word[..digits_end])
  unit = match word[digits_end..] {
    "" => usual_unit
    "in" => :inch
    name => try Unit.from_name(name)
  }

  Size.of(try amount.units.mul_div(unit.tenths_of_mm, 10_000, :half_up))
}

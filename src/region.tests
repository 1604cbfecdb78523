import random { Rng }

// What's typed for a measurement, and whether that's a way that README.md gives.
data Written { text: Text, is_plain: Bool }

// Writes a length of at least a meter in one of the ways that people do.
fn write(edit rng: Rng, inches: Int) -> Written {
  mm = inches * 254 / 10
  (meters, rest) = (mm / 1_000, (mm % 1_000).zero_pad(3))
  if rng.below(4) > 0 {
    plain: List<Text> = ["{mm}", "{mm}mm", "{meters}.{rest}m", "{inches}in"]
    return Written { text: plain[rng.below(plain.size)], is_plain: true }
  }

  others: List<Text> = [
    "{inches / 12}ft {inches % 12}in",
    "{inches / 12}' {inches % 12}\"",
    "{meters}m {rest}mm",
    "{meters} {rest}",
    "{meters},{rest}",
    "{meters}, {rest}",
    "{mm} mm",
    "{mm},",
  ]
  Written { text: others[rng.below(others.size)], is_plain: false }
}

test "an answer is refused unless it puts every obstacle where the customer meant" (seed: u64) {
  var rng = random.new(seed), answer = "", meant = List<Rect>(), is_plain = true
  for _ in 0..=rng.below(2) {
    // Five inches are a whole number of millimeters.
    inches = List.filled_by(4, _ => 5 * (8 + rng.below(40)))
    mm = inches.map(size => size * 254 / 10)
    meant.push(Rect { left: mm[0], top: mm[1], right: mm[0] + mm[2], bottom: mm[1] + mm[3] })

    names = ["door ", "roller shutter ", "ɔpon (wood) ", "door:"]
    name = names[rng.below(names.size)]
    sizes = inches.map(size => write(edit rng, size))
    answer += "{name}{sizes.map(size => size.text).join(" ")} "
    is_plain = meant.size == 1 and name.ends_with(" ") and sizes.all(size => size.is_plain)
  }

  found = read_obstacle(answer.words().list()) catch _ {
    expect not is_plain
    return
  }

  expect meant == [found.rect()]
}

// Each unit has its size in tenths of a millimeter.
const units: [(Str, Int)] = [("mm", 10), ("cm", 100), ("m", 10_000), ("in", 254), ("ft", 3_048)]

test "a customer who leaves off their unit is asked for it, and never misread" (seed: u64) {
  var rng = random.new(seed), answer = "shutter", meant = List<Int>(), lacks_unit = false
  (unit, tenths_of_mm) = units[rng.below(units.size)]
  for i in 0..4 {
    if rng.below(5) == 0 {
      plain_mm = 20 + rng.below(2) * rng.below(2_000)
      answer += " {plain_mm}"
      meant.push(plain_mm)
      continue
    }

    // Only a position can be 0.
    amount = if i < 2 and rng.below(3) == 0 { 0 } else { 1 + rng.below(19) }
    has_unit = rng.below(4) > 0
    answer += " {amount.zero_pad(1 + rng.below(3))}{if has_unit { unit } else { "" }}"
    meant.push((amount * tenths_of_mm + 5) / 10)
    if amount > 0 and not has_unit { lacks_unit = true }
  }

  found = read_obstacle(answer.words().list()) catch refusal {
    expect lacks_unit and refusal.reason.contains("a unit")
    return
  }

  expect meant == [Int(found.left), found.top, found.width, found.height]
  expect not lacks_unit
}

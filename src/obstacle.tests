import random { Rng }

// What's typed for a measurement, and whether that's a way that README.md gives.
data Written { text: Text, is_plain: Bool }

// Writes a length of at least a meter in one of the ways that people do.
fn write(edit rng: Rng, inches: Int) -> Written {
  mm = inches * 254 / 10
  (meters, rest) = (mm / 1_000, (mm % 1_000).zero_pad(3))
  if rng.below(4) > 0 {
    plain: List<Text> = ["{mm}", "{mm}mm", "{meters}.{rest}m", "{inches}in"]
    return Written { text: plain[rng.below(plain.size)], is_plain: true }
  }

  others: List<Text> = [
    "{inches / 12}ft {inches % 12}in",
    "{inches / 12}' {inches % 12}\"",
    "{meters}m {rest}mm",
    "{meters} {rest}",
    "{meters},{rest}",
    "{meters}, {rest}",
    "{mm} mm",
    "{mm},",
  ]
  Written { text: others[rng.below(others.size)], is_plain: false }
}

test "an answer is refused unless it puts every obstacle where the customer meant" (seed: u64) {
  var rng = random.new(seed), answer = "", meant = List<Rect>(), is_plain = true
  for _ in 0..=rng.below(2) {
    // Five inches are a whole number of millimeters.
    inches = List.filled_by(4, _ => 5 * (8 + rng.below(40)))
    mm = inches.map(size => size * 254 / 10)
    meant.push(Rect { left: mm[0], top: mm[1], right: mm[0] + mm[2], bottom: mm[1] + mm[3] })

    names = ["door ", "roller shutter ", "ɔpon (wood) ", "door:"]
    name = names[rng.below(names.size)]
    sizes = inches.map(size => write(edit rng, size))
    answer += "{name}{sizes.map(size => size.text).join(" ")} "
    is_plain = meant.size == 1 and name.ends_with(" ") and sizes.all(size => size.is_plain)
  }

  found = read(answer.words().list()) catch _ {
    expect not is_plain
    return
  }

  expect meant == [found.rect()]
}

// The shape of the surface that's to be painted.
import ./length { Mm }
import ./refusal { Refusal }

const min_side = 50

pub type Outline { pub readonly name: Text, pub readonly width: Mm, pub readonly height: Mm }

// Reads an answer such as "rectangle 2400 1200".
pub fn read(words: [Str]) -> Outline {
  ["rectangle", width, height] = words else fail Refusal("Give the shape and then its size.")
  Outline { name: "rectangle", width: read_side(width), height: read_side(height) }
}

fn read_side(word: Str) -> Mm {
  side = length.read(word)
  if side < min_side {
    fail Refusal("{side} mm is too small. The least is {min_side} mm.")
  }

  side
}

pub fn Outline.describe(self) -> Text { "{@name}, {@width} mm wide and {@height} mm high" }

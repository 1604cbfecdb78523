// A part of the surface that can't be painted, such as a shutter, a door or a lamp.
import unicode
import ./geometry { Rect }
import ./length { Mm }
import ./outline { Outline }
import ./refusal { Refusal }

pub data Obstacle { name: Text, left: Mm, top: Mm, width: Mm, height: Mm }

// Reads an answer such as "roller shutter 600 900 1800 2100".
pub fn read(words: [Str]) -> Obstacle {
  if words.size < 5 {
    fail Refusal("Give an obstacle as NAME LEFT TOP WIDTH HEIGHT, or type done.")
  }

  name = words[..words.size - 4].join(" ")
  if not name.chars.all(c => unicode.is_printable(c)) { fail Refusal("That name can't be shown.") }

  // A digit here may be part of a measurement, as in "shutter 7ft 3in 1ft 2ft 2ft".
  if name.chars.any(c => c.is_digit()) {
    fail Refusal("Give one obstacle: a name with no digits, then four lengths like 2200 or 87in.")
  }

  sizes = words.last_items(4).map(word => length.read_measurement(word))
  obstacle = Obstacle { name, left: sizes[0], top: sizes[1], width: sizes[2], height: sizes[3] }
  if obstacle.width == 0 or obstacle.height == 0 {
    fail Refusal("An obstacle needs a width and a height.")
  }

  obstacle
}

pub fn Obstacle.rect(self) -> Rect {
  Rect { left: @left, top: @top, right: @left + @width, bottom: @top + @height }
}

pub fn Obstacle.is_beyond(self, shape: Outline) -> Bool {
  @left >= shape.width or @top >= shape.height
}

pub fn Obstacle.describe(self) -> Text {
  "{@name}, {@width} by {@height} mm, {@left} from the left and {@top} from the top"
}

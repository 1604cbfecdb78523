// Obstacles and panels. Each is a named rectangle of the surface, and they differ only in the names
// that they may have and in how far they may reach.
import unicode
import ./geometry { Rect }
import ./length { Mm }
import ./outline { Outline }
import ./refusal { Refusal }

pub data Region { name: Text, left: Mm, top: Mm, width: Mm, height: Mm }

pub fn Region.rect(self) -> Rect {
  Rect { left: @left, top: @top, right: @left + @width, bottom: @top + @height }
}

pub fn Region.describe(self) -> Text {
  "{@name}, {@width} by {@height} mm, {@left} from the left and {@top} from the top"
}

// Reads the four measurements that follow a name. A refusal calls the region by `noun`.
fn measured(name: Str, words: [Str], noun: Str) -> Region {
  require words.size == 4

  sizes = words.map(word => length.read_measurement(word))
  region = Region { name, left: sizes[0], top: sizes[1], width: sizes[2], height: sizes[3] }
  if region.width == 0 or region.height == 0 { fail Refusal("{noun} needs a width and a height.") }
  region
}

// ## Obstacles
// An obstacle can't be painted, as with a shutter, a door or a lamp. Its name may be several words.

// Reads an answer such as "roller shutter 600 900 1800 2100".
pub fn read_obstacle(words: [Str]) -> Region {
  if words.size < 5 {
    fail Refusal("Give an obstacle as NAME LEFT TOP WIDTH HEIGHT, or type done.")
  }

  name = words[..words.size - 4].join(" ")
  if not name.chars.all(c => unicode.is_printable(c)) { fail Refusal("That name can't be shown.") }

  // A digit here may be part of a measurement, as in "shutter 7ft 3in 1ft 2ft 2ft".
  if name.chars.any(c => c.is_digit()) {
    fail Refusal("Give one obstacle: a name with no digits, then four lengths like 2200 or 87in.")
  }

  measured(name, words.last_items(4), "An obstacle")
}

// An obstacle may reach past the surface's width or height, but can't start there.
pub fn Region.starts_beyond(self, shape: Outline) -> Bool {
  @left >= shape.width or @top >= shape.height
}

// ## Panels
// A panel has phrases of its own, as with a pier beside a shutter. Commands find it by its name,
// which is one word.

// Reads an answer such as "left 0 800 1500 2200", which is already in small letters.
pub fn read_panel(words: [Str]) -> Region {
  if words.size != 5 {
    fail Refusal("Give a panel as NAME LEFT TOP WIDTH HEIGHT, with a one-word name, or type done.")
  }

  if not words[0].chars.all(c => c is 'a'..='z') {
    fail Refusal("A panel's name is one word of the letters a to z.")
  }

  measured(words[0], words[1..], "A panel")
}

// A panel has to end within the surface's width and height. It may still pass a curved or sloping
// edge.
pub fn Region.is_within(self, shape: Outline) -> Bool {
  @rect().right <= shape.width and @rect().bottom <= shape.height
}

// Whether a reader comes to this panel after the other one. The two may touch.
pub fn Region.follows(self, earlier: Region) -> Bool {
  @top >= earlier.rect().bottom or @left >= earlier.rect().right
}

// A rectangle of the surface that has phrases of its own, such as a pier beside a shutter.
import ./geometry { Rect }
import ./length { Mm }
import ./outline { Outline }
import ./refusal { Refusal }

pub data Panel { name: Text, left: Mm, top: Mm, width: Mm, height: Mm }

// Reads an answer such as "left 0 800 1500 2200", which is already in small letters.
pub fn read(words: [Str]) -> Panel {
  if words.size != 5 {
    fail Refusal("Give a panel as NAME LEFT TOP WIDTH HEIGHT, with a one-word name, or type done.")
  }

  if not words[0].chars.all(c => c is 'a'..='z') {
    fail Refusal("A panel's name is one word of the letters a to z.")
  }

  sizes = words[1..].map(word => length.read_measurement(word))
  panel = Panel { name: words[0], left: sizes[0], top: sizes[1], width: sizes[2], height: sizes[3] }
  if panel.width == 0 or panel.height == 0 { fail Refusal("A panel needs a width and a height.") }
  panel
}

pub fn Panel.rect(self) -> Rect {
  Rect { left: @left, top: @top, right: @left + @width, bottom: @top + @height }
}

// It may still pass a curved or sloping edge.
pub fn Panel.is_within(self, shape: Outline) -> Bool {
  @rect().right <= shape.width and @rect().bottom <= shape.height
}

// Whether a reader comes to this panel after the other one. The two may touch.
pub fn Panel.follows(self, earlier: Panel) -> Bool {
  @top >= earlier.rect().bottom or @left >= earlier.rect().right
}

pub fn Panel.describe(self) -> Text {
  "{@name}, {@width} by {@height} mm, {@left} from the left and {@top} from the top"
}

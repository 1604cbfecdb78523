// Where each letter goes. Nothing here says that a layout is a good one: rules.stet judges that.
import ./alphabet { at_height, Letter }
import ./geometry { Rect }
import ./length { Mm }

// `rect` is the rectangle that the painter chalks, with any accent or tail.
pub data Mark { letter: Letter, rect: Rect }

// `start` is where in its phrase the line begins. Each space between its words has a mark too.
pub data Line { start: Size, baseline: Int, marks: List<Mark> } where marks.size > 0

// The lines of one phrase. `height` is that of its capitals.
pub data Block { height: Mm, lines: List<Line> }

// There's one block for each phrase.
pub data Layout { blocks: List<Block> }

pub fn Line.end(self) -> Int { @start + @marks.size }

pub fn Line.left(self) -> Int { @marks[0].rect.left }

pub fn Line.right(self) -> Int { @marks[@marks.size - 1].rect.right }

pub fn Line.text(self) -> Text { @marks.map(mark => mark.letter.text).join("") }

// Sets letters side by side, with the painter's widths and gaps.
pub fn set_letters(letters: [Letter], height: Mm, left: Int, baseline: Int) -> List<Mark> {
  var marks = List<Mark>()
  for letter in letters {
    x = if marks.last() is some(last) {
      last.rect.right + at_height(letter.gap, height)
    } else {
      left
    }

    rect = Rect {
      left: x,
      top: baseline - height - at_height(letter.glyph.rise, height),
      right: x + at_height(letter.glyph.width, height),
      bottom: baseline + at_height(letter.glyph.drop, height),
    }

    marks.push(Mark { letter, rect })
  }

  marks
}

import ./brief { Brief }
import ./layout { Layout }
import ./rules
import ./samples

fn stacked(brief: Brief, heights: [Mm]) -> Layout? {
  space = try room.of(brief, brief.area(0), :rows)
  parts = brief.phrases.map(phrase => Part { phrase, pieces: phrase.pieces() })
  strips = try pack(space, parts, heights, 200)
  found = Layout { blocks: place(space, parts, heights, strips, brief.outline.width / 2) }
  if not rules.hold(brief, found) { panic("the layout breaks a rule") }
  found
}

fn lines_of(surface: Str, obstacles: [Str], phrases: [Str], heights: [Mm]) -> List<Line> {
  found = stacked(samples.brief_of(surface, 20, obstacles, phrases), heights) else return []
  found.blocks.flat_map(block => block.lines)
}

fn breaks(surface: Str, wording: Str) -> Text {
  lines_of(surface, [], ["1 {wording}"], [100]).map(line => line.text()).join("|")
}

expect breaks("rectangle 2000 400", "GOD IS ABLE ENT") == "GOD IS ABLE ENT"
expect breaks("rectangle 1000 400", "GOD IS ABLE ENT") == "GOD IS|ABLE ENT"
expect breaks("rectangle 1000 400", "CALL 024 412 3456") == "CALL|024 412 3456"
expect breaks("rectangle 700 900", "CALL 024 412 3456") == ""

test "a line is centered, with the painter's widths and pair spacing" {
  [line] = lines_of("rectangle 1000 400", [], ["1 WAX"], [100]) else panic("it's one line")
  expect line.baseline == 250
  expect line.marks.map(mark => (mark.rect.left, mark.rect.right))
    == [(371, 475), (471, 547), (559, 629)]
}

test "a word may fill the surface exactly" {
  expect breaks("rectangle 298 140", "WAX") == "WAX"
  expect breaks(each("rectangle 297 140", "rectangle 298 139"), "WAX") == ""
}

test "lines go over, beside and under an obstacle" {
  phrases = ["1 GOD IS ABLE", "1 BAR", "1 GOD IS ABLE"]
  lines = lines_of("rectangle 1000 440", ["vent 100 150 500 140"], phrases, [100, 100, 100])

  // Beside the vent there's room from 620 to 980, and BAR is 229 mm wide.
  expect lines.map(line => (line.left() + line.right()) / 2) == [500, 799, 500]
}

// Tries every choice of breaks in turn, and puts each line in the first rows that it fits.
fn fits_some_way(space: Room, phrase: Phrase, pieces: [Piece], height: Mm, from_row: Int) -> Bool {
  if pieces.is_empty() { return true }
  rows = space.rows_for(height)
  for last, piece in pieces {
    marks = layout.set_letters(phrase.letters[pieces[0].start..piece.end], height, 0, 0)
    width = marks[marks.size - 1].rect.right
    for row in from_row..space.row_count() {
      if not space.fits(row, rows, width) { continue }
      next_row = row + rows + space.rows_for(height.ceil_div(5))
      if fits_some_way(space, phrase, pieces[last + 1..], height, next_row) { return true }
      break
    }
  }

  false
}

test "if any choice of breaks fits, one is found" {
  surface = each("oval 400 190", "gable 330 190 150", "corners 0,0 400,0 200,95 400,190 0,190")
  brief = Brief {
    ..samples.brief_of(surface, 4, ["lamp 150 90 30 20"], ["1 A NEW DAY IS HERE FOR ALL"]),
    min_height: 0,
  }

  space = room.of(brief, brief.area(0), :rows) else panic("there's no room")
  phrase = brief.phrases[0]
  var answers = Set<Bool>()
  for height in 16..50 by 2 {
    fits = fits_some_way(space, phrase, phrase.pieces(), Mm(height), 0)
    expect (stacked(brief, [Mm(height)]) is not none) == fits
    answers.add(fits)
  }

  expect answers.size == 2
}

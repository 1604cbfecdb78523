// Breaks the phrases into lines at heights that are already chosen, and stacks the lines from the
// top of their room to the bottom.
import ./alphabet { at_height, Extent }
import ./layout { Block, Line }
import ./length { Mm }
import ./phrase { Phrase, Piece }
import ./room { Room, Span }

// A phrase, and the pieces that it may be broken into.
pub data Part { phrase: Phrase, pieces: List<Piece> }

// One line, in the highest rows that it can have.
pub data Strip {
  part: Size,
  letters: Piece,
  width: Int,
  row: Int,
  rows: Int,
  rows_before: Int,  // the gap that it keeps from the line above
}

// The best way that's known to set a phrase's first so many pieces.
data Step { last: Strip, pieces_before: Size, raggedness: Int }

fn Strip.end_row(self) -> Int { @row + @rows }

// Returns none only if no choice of line breaks fits in the room's rows. A phrase that ends higher
// leaves more for the rest, so each one can be broken without looking ahead.
pub fn pack(room: Room, parts: [Part], heights: [Mm], line_gap: Extent) -> List<Strip>? {
  var strips = List<Strip>()
  for i, part in parts {
    inner_gap = room.rows_for(at_height(line_gap, heights[i]))
    gap_above = if i == 0 {
      0
    } else {
      room.rows_for(at_height(line_gap, max(heights[i - 1], heights[i])))
    }

    first_row = strips.last()?.end_row() else 0
    strips.append(try break_part(room, part, i, heights[i], first_row, gap_above, inner_gap))
  }

  strips
}

// Finds the breaks that end highest, and among those the ones with the most even lines.
fn break_part(
  room: Room,
  part: Part,
  index: Size,
  height: Mm,
  first_row: Int,
  gap_above: Int,
  inner_gap: Int,
) -> List<Strip>? {
  spans = measure(part, height)
  rows = room.rows_for(ascent(part.phrase, height) + descent(part.phrase, height))
  var best = List<Step?>.filled(spans.size + 1, none)
  for first in 0..spans.size {
    (free_row, rows_before, raggedness) = match best[first] {
      some(step) => (step.last.end_row(), inner_gap, step.raggedness)
      none if first == 0 => (first_row, gap_above, 0)
      none => continue
    }

    // A longer line never fits higher than a shorter one, so `row` only goes down the surface.
    var row = free_row + rows_before
    for last in first..spans.size {
      width = spans[last].right - spans[first].left
      row = room.first_fit(row, rows, width) else break

      letters = Piece { start: part.pieces[first].start, end: part.pieces[last].end }
      step = Step {
        last: Strip { part: index, letters, width, row, rows, rows_before },
        pieces_before: first,
        raggedness: raggedness + width * width,
      }

      if best[last + 1] is not some(rival) or step.beats(rival) { best[last + 1] = step }
    }
  }

  var strips = List<Strip>(), pieces_left = spans.size
  while pieces_left > 0 {
    step = try best[pieces_left]
    strips.push(step.last)
    pieces_left = step.pieces_before
  }

  strips.reversed()
}

fn Step.beats(self, other: Step) -> Bool {
  (@last.end_row(), @raggedness) < (other.last.end_row(), other.raggedness)
}

// Where each piece would begin and end if the whole phrase were on one line.
fn measure(part: Part, height: Mm) -> List<Span> {
  var letters = List<Span>(), right = 0
  for letter in part.phrase.letters {
    left = right + at_height(letter.gap, height)
    right = left + at_height(letter.glyph.width, height)
    letters.push(Span { left, right })
  }

  part.pieces.map(piece => Span {
    left: letters[piece.start].left,
    right: letters[piece.end - 1].right,
  })
}

// All of a phrase's lines leave room for its accents and tails, so that they're evenly spaced.
fn ascent(phrase: Phrase, height: Mm) -> Int {
  height + at_height(phrase.letters.map(letter => letter.glyph.rise).max() else 0, height)
}

fn descent(phrase: Phrase, height: Mm) -> Int {
  at_height(phrase.letters.map(letter => letter.glyph.drop).max() else 0, height)
}

// Shares out the height that `pack` left over, and centers each line in the span that it's in.
// Returns a block for each part.
pub fn place(
  room: Room,
  parts: [Part],
  heights: [Mm],
  strips: [Strip],
  middle: Int,
) -> List<Block> {
  var blocks = heights.map(height => Block { height, lines: [] }), center = middle
  for i, row in spread(room, strips, parts.size) {
    strip = strips[i]
    phrase = parts[strip.part].phrase
    height = heights[strip.part]

    // Beside an obstacle, a line stays on the same side as the one above it, if it can.
    above = center
    span = room.spans(row, strip.rows)
        .filter(free => free.width() >= strip.width)
        .min_by(free => (free.left + free.right - 2 * above).abs())
      else panic("a strip is only put in rows that it fits")
    center = (span.left + span.right) / 2

    left = span.left + (span.width() - strip.width) / 2
    baseline = room.top_of(row) + ascent(phrase, height)
    start = strip.letters.start
    marks = layout.set_letters(phrase.letters[start..strip.letters.end], height, left, baseline)
    blocks[strip.part].lines.push(Line { start, baseline, marks })
  }

  blocks
}

// Returns each strip's final row. The spare rows go above, between and below the phrases.
fn spread(room: Room, strips: [Strip], part_count: Size) -> List<Int> {
  lowest = lowest_rows(room, strips)
  var rows = List<Int>(), free_row = 0
  for i, strip in strips {
    highest = free_row + strip.rows_before
    wanted = if strip.letters.start > 0 {
      highest
    } else {
      strip.row + (lowest[i] - strip.row) * (strip.part + 1) / (part_count + 1)
    }

    var row = lowest[i]
    above = room.last_fit(wanted, strip.rows, strip.width)
    below = room.first_fit(max(wanted, highest), strip.rows, strip.width)
    for fit in [above, below] {
      other = fit else continue
      if other >= highest and (other - wanted).abs() < (row - wanted).abs() { row = other }
    }

    rows.push(row)
    free_row = row + strip.rows
  }

  rows
}

// The lowest row that each strip can have while the later ones still fit under it.
fn lowest_rows(room: Room, strips: [Strip]) -> List<Int> {
  var rows = List<Int>(), floor: Int = room.row_count()
  for _, strip in reverse strips {
    row = room.last_fit(floor - strip.rows, strip.rows, strip.width)
      else panic("a strip fits where it was packed")
    rows.push(row)
    floor = row - strip.rows_before
  }

  rows.reversed()
}

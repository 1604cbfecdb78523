// Draws a layout in characters, so that the customer can see where the lines sit.
import ./brief { Brief }
import ./geometry { Rect }
import ./layout { Layout, Line }

const max_columns = 64
const max_rows = 24

// A line, the height of its capitals, and how far down the surface their middle is.
data Placed { line: read Line, height: Int, middle: Int }

// A dot is bare surface and # is an obstacle. A line that has too many letters to show is a bar,
// with its text beside the drawing.
pub fn draw(brief: Brief, found: Layout) -> Text {
  width = brief.outline.width
  height = brief.outline.height

  // A character is about twice as tall as it's wide.
  columns = (2 * max_rows * width).ceil_div(height).clamp(8, max_columns)
  rows = (columns * height).ceil_div(2 * width).clamp(3, max_rows)
  levels = levels_of(found, height / rows)
  var out = ""
  for row in 0..rows {
    cells = background(brief, columns, height * (2 * row + 1) / (2 * rows))
    var drawn = List<List<Text>>()
    for level in levels {
      if level[0].middle * rows / height == row { drawn.push(lettered(cells, level, width)) }
    }

    // Small lines that share a row, but aren't level, each get a copy of it.
    if drawn.is_empty() { drawn.push(cells) }
    for finished in drawn { out.add("  {finished.join("").trim_end()}\n") }
  }

  out
}

// Groups the lines that are level with each other, from the top down.
fn levels_of(found: Layout, row_height: Int) -> List<List<Placed>> {
  var lines = List<Placed>()
  for block in found.blocks {
    for line in block.lines {
      lines.push(Placed { line, height: block.height, middle: line.baseline - block.height / 2 })
    }
  }

  // Of two lines with one middle, the shorter goes first, so that the taller can always join it.
  lines.sort_by(placed => (placed.middle, placed.height))
  var levels = List<List<Placed>>()
  for placed in lines {
    if levels.last() is some(last) and last.all(other => placed.is_level_with(other, row_height)) {
      levels[levels.size - 1].push(placed)
    } else {
      levels.push([placed])
    }
  }

  levels
}

// Two lines of one panel never are, since one is wholly below the other.
fn Placed.is_level_with(self, other: Placed, row_height: Int) -> Bool {
  apart = (@middle - other.middle).abs()
  2 * apart < max(@height, other.height) and apart < row_height
}

fn background(brief: Brief, columns: Int, y: Int) -> List<Text> {
  List.filled_by(columns, column => {
    x = brief.outline.width * (2 * column + 1) / (2 * columns)
    spot = Rect { left: x, top: y, right: x + 1, bottom: y + 1 }
    if not geometry.encloses(brief.outline.edges, spot) { return " " }
    if brief.obstacles.any(obstacle => obstacle.rect().overlaps(spot)) { "#" } else { "." }
  })
}

// Each line leaves a column clear after the one to its left, even if that leaves it no room at all.
fn lettered(take cells: List<Text>, level: [Placed], width: Int) -> List<Text> {
  var beside = List<Text>(), free = 0
  for placed in level.sorted_by(placed => placed.line.left()) {
    line = placed.line
    first = max(line.left() * cells.size / width, free)
    end = (line.right() * cells.size).ceil_div(width)
    fits = line.marks.size <= end - first
    for column in first..end {
      cells[column] = if fits { " " } else { "=" }
    }

    if fits { spread(edit cells[first..end], line) } else { beside.push("  {line.text()}") }
    free = end + 1
  }

  cells + beside
}

// Even steps are easier to read than the true ones, rounded to columns.
fn spread(edit cells: [Text], line: Line) {
  count = line.marks.size
  step = if count == 1 { 1 } else { (cells.size - 1) / (count - 1) }
  start = (cells.size - 1 - step * (count - 1)) / 2
  for i, mark in line.marks { cells[start + i * step] = mark.letter.text }
}

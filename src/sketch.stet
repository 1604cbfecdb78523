// Draws a layout in characters, so that the customer can see where the lines sit.
import ./brief { Brief }
import ./geometry { Rect }
import ./layout { Layout, Line }

const max_columns = 64
const max_rows = 24

// A dot is bare surface and # is an obstacle. A line that has too many letters to show is a bar,
// with its text beside the drawing.
pub fn draw(brief: Brief, found: Layout) -> Text {
  width = brief.outline.width
  height = brief.outline.height

  // A character is about twice as tall as it's wide.
  columns = (2 * max_rows * width).ceil_div(height).clamp(8, max_columns)
  rows = (columns * height).ceil_div(2 * width).clamp(3, max_rows)
  var out = ""
  for row in 0..rows {
    cells = background(brief, columns, height * (2 * row + 1) / (2 * rows))
    var drawn = List<List<Text>>()
    for block in found.blocks {
      for line in block.lines {
        if (line.baseline - block.height / 2) * rows / height == row {
          drawn.push(lettered(cells, line, width))
        }
      }
    }

    // Small lines that share a row each get a copy of it.
    if drawn.is_empty() { drawn.push(cells) }
    for finished in drawn { out.add("  {finished.join("").trim_end()}\n") }
  }

  out
}

fn background(brief: Brief, columns: Int, y: Int) -> List<Text> {
  List.filled_by(columns, column => {
    x = brief.outline.width * (2 * column + 1) / (2 * columns)
    spot = Rect { left: x, top: y, right: x + 1, bottom: y + 1 }
    if not geometry.encloses(brief.outline.edges, spot) { return " " }
    if brief.obstacles.any(obstacle => obstacle.rect().overlaps(spot)) { "#" } else { "." }
  })
}

fn lettered(take cells: List<Text>, line: Line, width: Int) -> List<Text> {
  first = line.left() * cells.size / width
  room = (line.right() * cells.size).ceil_div(width) - first
  count = line.marks.size
  for column in first..first + room {
    cells[column] = if count <= room { " " } else { "=" }
  }

  if count > room { return cells + ["  {line.text()}"] }

  // Even steps are easier to read than the true ones, rounded to columns.
  step = if count == 1 { 1 } else { (room - 1) / (count - 1) }
  start = first + (room - 1 - step * (count - 1)) / 2
  for i, mark in line.marks { cells[start + i * step] = mark.letter.text }
  cells
}

// Where on a surface letters may go. The height between the margins is cut into thin rows, and a
// line of letters takes up a run of whole rows.
import ./brief { Brief }
import ./geometry { Edge, Rect }

// More rows would waste less of the height, but the table of widths grows with their square.
const max_rows = 400

pub data Span { left: Int, right: Int }

pub type Room {
  top: Int,
  height: Int,
  rows: List<List<Span>>,   // each row's free spans, from left to right
  widest: List<List<i32>>,  // by a run's first row, and then by its number of rows less one
}

// The room within one rectangle of the surface. Returns none if the margins take up its height.
pub fn of(brief: Brief, area: Rect) -> Room? {
  inner = area.grown(-brief.margin)
  height = inner.bottom - inner.top
  if height <= 0 { return none }

  count = min(height, max_rows)
  across = [Span { left: inner.left, right: inner.right }]
  rows = List.filled_by(count, row => {
    top = inner.top + height * row / count
    bottom = inner.top + height * (row + 1) / count
    common(free_spans(brief, top, bottom), across)
  })

  widest = List.filled_by(count, row => widest_from(rows[row..]))
  Room { top: inner.top, height, rows, widest }
}

pub fn Span.width(self) -> Int { @right - @left }

pub fn Room.row_count(self) -> Size { @rows.size }

pub fn Room.top_of(self, row: Int) -> Int { @top + @height * row / @rows.size }

// How many rows are sure to cover this many millimeters, wherever they start.
pub fn Room.rows_for(self, mm: Int) -> Int { (mm * @rows.size).ceil_div(@height) }

// Whether `count` rows, starting at `row`, have a free span of this width.
pub fn Room.fits(self, row: Int, count: Int, width: Int) -> Bool {
  0 <= row <= @rows.size - count and @widest[row][count - 1] >= width
}

// The spans that are free in all of `count` rows, starting at `row`.
pub fn Room.spans(self, row: Int, count: Int) -> List<Span> {
  var spans = copy @rows[row]
  for below in @rows[row + 1..row + count] { spans = common(spans, below) }
  spans
}

fn widest_from(rows: [List<Span>]) -> List<i32> {
  var spans = copy rows[0], widths = List<i32>()
  for row in rows {
    spans = common(spans, row)
    widths.push(i32(spans.max_by(span => span.width())?.width() else 0))
  }

  widths
}

fn common(first: [Span], second: [Span]) -> List<Span> {
  var both = List<Span>(), i = 0, j = 0
  while i < first.size and j < second.size {
    span = Span {
      left: max(first[i].left, second[j].left),
      right: min(first[i].right, second[j].right),
    }

    if span.width() > 0 { both.push(span) }
    if first[i].right < second[j].right { i += 1 } else { j += 1 }
  }

  both
}

fn free_spans(brief: Brief, top: Int, bottom: Int) -> List<Span> {
  margin = brief.margin
  var blocked = brief.outline.edges.filter_map(edge => shadow(edge, top - margin, bottom + margin))
  for obstacle in brief.obstacles {
    rect = obstacle.rect()
    if rect.top < bottom + margin and top - margin < rect.bottom {
      blocked.push(Span { left: rect.left, right: rect.right })
    }
  }

  blocked.sort_by_int(span => span.left)

  // A gap between two edges may be outside the surface, as in a notch.
  var free = List<Span>(), reached = 0
  for span in blocked {
    gap = Rect { left: reached, top: top - margin, right: span.left, bottom: bottom + margin }
    if gap.right - gap.left > 2 * margin and geometry.encloses(brief.outline.edges, gap) {
      free.push(Span { left: gap.left + margin, right: gap.right - margin })
    }

    reached = max(reached, span.right)
  }

  free
}

// How far left and right the edge goes between `top` and `bottom`, if it goes there at all.
fn shadow(edge: Edge, top: Int, bottom: Int) -> Span? {
  (upper, lower) = if edge.from.y <= edge.to.y {
    (edge.from, edge.to)
  } else {
    (edge.to, edge.from)
  }

  if lower.y <= top or upper.y >= bottom { return none }
  fall = lower.y - upper.y
  if fall == 0 {
    return Span { left: min(upper.x, lower.x), right: max(upper.x, lower.x) }
  }

  // These are where the edge enters and leaves, multiplied by `fall`.
  enters = upper.x * fall + (lower.x - upper.x) * (max(top, upper.y) - upper.y)
  leaves = upper.x * fall + (lower.x - upper.x) * (min(bottom, lower.y) - upper.y)
  Span { left: min(enters, leaves).floor_div(fall), right: max(enters, leaves).ceil_div(fall) }
}

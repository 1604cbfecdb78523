// Where on a surface letters may go. The height between the margins is cut into thin rows, and a
// line of letters takes up a run of whole rows. The rows are grouped into bands, and what's free is
// only worked out once for each band.
import ./brief { Brief }
import ./geometry { Edge, Rect }

// More rows would waste less of the height, but each is a band, and the table of widths grows with
// their square. README.md gives this number.
const max_rows = 400

// How finely the height is cut.
pub type Grain =
  | rows         // at most `max_rows`, with a band for each
  | millimeters  // a row for each, with a new band only at an obstacle, so just for a rectangle

pub data Span { left: Int, right: Int }

// The rows from `start` up to `end`, and their free spans from left to right.
data Band { start: Int, end: Int, spans: List<Span> }

pub type Room {
  top: Int,
  height: Int,
  bands: List<Band>,
  band_of: List<u16>,       // by row
  widest: List<List<i32>>,  // by a run's first band, and then by its number of bands less one
}

// The grain that an order is laid out in. A set height can't shrink to suit coarse rows, and a
// rectangle needs few bands, since only an obstacle changes what's free.
pub fn grain_for(brief: Brief) -> Grain {
  if brief.outline.kind is :rectangle and not brief.set_heights.is_empty() {
    :millimeters
  } else {
    :rows
  }
}

// The room within one rectangle of the surface. Returns none if the margins take up its height.
pub fn of(brief: Brief, area: Rect, grain: Grain) -> Room? {
  require grain is :rows or brief.outline.kind is :rectangle

  inner = area.grown(-brief.margin)
  height = inner.bottom - inner.top
  if height <= 0 { return none }

  cuts = match grain {
    :rows => List.filled_by(min(height, max_rows) + 1, row => Int(row))
    :millimeters => cuts_at_obstacles(brief, inner)
  }

  row_count = cuts[cuts.size - 1]
  across = [Span { left: inner.left, right: inner.right }]
  bands = List.filled_by(cuts.size - 1, i => {
    (start, end) = (cuts[i], cuts[i + 1])
    top = inner.top + height * start / row_count
    bottom = inner.top + height * end / row_count
    Band { start, end, spans: common(free_spans(brief, top, bottom), across) }
  })

  var band_of = List<u16>()
  for i, band in bands { band_of.grow_to(band.end, u16(i)) }
  widest = List.filled_by(bands.size, i => widest_from(bands[i..]))
  Room { top: inner.top, height, bands, band_of, widest }
}

// How far down `inner` each obstacle's margin begins and ends, in order, with its own two ends.
fn cuts_at_obstacles(brief: Brief, inner: Rect) -> List<Int> {
  var levels = Set.of([inner.top, inner.bottom])
  for obstacle in brief.obstacles {
    kept_clear = obstacle.rect().grown(brief.margin)
    levels.extend([kept_clear.top, kept_clear.bottom].filter(y => inner.top < y < inner.bottom))
  }

  levels.map(y => y - inner.top).sorted()
}

pub fn Span.width(self) -> Int { @right - @left }

pub fn Room.row_count(self) -> Size { @band_of.size }

pub fn Room.top_of(self, row: Int) -> Int { @top + @height * row / @row_count() }

// How many rows are sure to cover this many millimeters, wherever they start.
pub fn Room.rows_for(self, mm: Int) -> Int { (mm * @row_count()).ceil_div(@height) }

// Whether `count` rows, starting at `row`, have a free span of this width.
pub fn Room.fits(self, row: Int, count: Int, width: Int) -> Bool {
  if not (0 <= row <= @row_count() - count) { return false }
  @widest_through(@band_of[row], @band_of[row + count - 1]) >= width
}

// The width of the widest span that's free in all of the bands from `first` through `last`.
fn Room.widest_through(self, first: Int, last: Int) -> Int { @widest[first][last - first] }

// The first row, going down from `from`, at which such a run fits. A run that doesn't fit gains
// nothing until it leaves a band behind. This is the search's inner loop, so it counts the bands
// itself. Calling `fits` would make each step wait to look one up by its row.
pub fn Room.first_fit(self, from: Int, count: Int, width: Int) -> Int? {
  for first in Int(try @band_of.get(from))..@bands.size {
    row = max(from, @bands[first].start)
    last = try @band_of.get(row + count - 1)
    if @widest_through(first, last) >= width { return row }
  }

  none
}

// The same, going up.
pub fn Room.last_fit(self, from: Int, count: Int, width: Int) -> Int? {
  require from + count <= @row_count()

  var row = from
  while row >= 0 {
    if @fits(row, count, width) { return row }
    row = @bands[@band_of[row + count - 1]].start - count
  }

  none
}

// The spans that are free in all of `count` rows, starting at `row`.
pub fn Room.spans(self, row: Int, count: Int) -> List<Span> {
  first = @band_of[row]
  var spans = copy @bands[first].spans
  for below in @bands[first + 1..@band_of[row + count - 1] + 1] {
    spans = common(spans, below.spans)
  }

  spans
}

fn widest_from(bands: [Band]) -> List<i32> {
  var spans = copy bands[0].spans, widths = List<i32>()
  for band in bands {
    spans = common(spans, band.spans)
    widths.push(i32(spans.max_by(span => span.width())?.width() else 0))
  }

  widths
}

fn common(first: [Span], second: [Span]) -> List<Span> {
  var both = List<Span>(), i = 0, j = 0
  while i < first.size and j < second.size {
    span = Span {
      left: max(first[i].left, second[j].left),
      right: min(first[i].right, second[j].right),
    }

    if span.width() > 0 { both.push(span) }
    if first[i].right < second[j].right { i += 1 } else { j += 1 }
  }

  both
}

fn free_spans(brief: Brief, top: Int, bottom: Int) -> List<Span> {
  margin = brief.margin
  var blocked = brief.outline.edges.filter_map(edge => shadow(edge, top - margin, bottom + margin))
  for obstacle in brief.obstacles {
    rect = obstacle.rect()
    if rect.top < bottom + margin and top - margin < rect.bottom {
      blocked.push(Span { left: rect.left, right: rect.right })
    }
  }

  blocked.sort_by_int(span => span.left)

  // A gap between two edges may be outside the surface, as in a notch.
  var free = List<Span>(), reached = 0
  for span in blocked {
    gap = Rect { left: reached, top: top - margin, right: span.left, bottom: bottom + margin }
    if gap.right - gap.left > 2 * margin and geometry.encloses(brief.outline.edges, gap) {
      free.push(Span { left: gap.left + margin, right: gap.right - margin })
    }

    reached = max(reached, span.right)
  }

  free
}

// How far left and right the edge goes between `top` and `bottom`, if it goes there at all.
fn shadow(edge: Edge, top: Int, bottom: Int) -> Span? {
  (upper, lower) = if edge.from.y <= edge.to.y {
    (edge.from, edge.to)
  } else {
    (edge.to, edge.from)
  }

  if lower.y <= top or upper.y >= bottom { return none }
  fall = lower.y - upper.y
  if fall == 0 {
    return Span { left: min(upper.x, lower.x), right: max(upper.x, lower.x) }
  }

  // These are where the edge enters and leaves, multiplied by `fall`.
  enters = upper.x * fall + (lower.x - upper.x) * (max(top, upper.y) - upper.y)
  leaves = upper.x * fall + (lower.x - upper.x) * (min(bottom, lower.y) - upper.y)
  Span { left: min(enters, leaves).floor_div(fall), right: max(enters, leaves).ceil_div(fall) }
}

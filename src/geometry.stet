// Exact tests on points, rectangles and polygons. x runs from the left, and y down from the top.
import ./crossing
import ./harm
import ./inside
import ./length { Mm }

pub data Point { x: Mm, y: Mm }
pub data Edge { from: Point, to: Point }
pub data Rect { left: Int, top: Int, right: Int, bottom: Int }

// Each edge ends where the next begins, and the last one returns to the first.
pub spec fn is_closed(edges: [Edge]) -> Bool {
  (every i in 1..edges.size { edges[i - 1].to == edges[i].from })
    and (edges.size == 0 or edges[edges.size - 1].to == edges[0].from)
}

// The edges of the polygon that has these corners.
pub fn edges_of(corners: [Point]) -> List<Edge> {
  claim is_closed(result)

  List.filled_by(corners.size, i => Edge { from: corners[i], to: corners[(i + 1) % corners.size] })
}

// This is 0 for a point on the edge's line, and has a different sign on each side of that line.
fn Edge.side_of(self, x: Int, y: Int) -> Int {
  (@to.x - @from.x) * (y - @from.y) - (@to.y - @from.y) * (x - @from.x)
}

pub fn Edge.has(self, point: Point) -> Bool {
  @side_of(point.x, point.y) == 0
    and min(@from.x, @to.x) <= point.x <= max(@from.x, @to.x)
    and min(@from.y, @to.y) <= point.y <= max(@from.y, @to.y)
}

// Whether each edge passes from one side of the other to its other side.
pub fn Edge.crosses(self, other: Edge) -> Bool { @separates(other) and other.separates(self) }

fn Edge.separates(self, other: Edge) -> Bool {
  @side_of(other.from.x, other.from.y).sign() * @side_of(other.to.x, other.to.y).sign() < 0
}

// Whether a polygon's edges meet only where one ends and the next begins.
pub fn is_simple(edges: [Edge]) -> Bool {
  every i, edge in edges {
    every j, other in edges {
      i == j
        or (not edge.crosses(other) and (j == (i + 1) % edges.size or not edge.has(other.from)))
    }
  }
}

pub fn Rect.grown(self, by: Int) -> Rect {
  Rect { left: @left - by, top: @top - by, right: @right + by, bottom: @bottom + by }
}

pub fn Rect.contains(self, inner: Rect) -> Bool {
  @left <= inner.left and inner.right <= @right and @top <= inner.top and inner.bottom <= @bottom
}

// Rectangles that only touch don't overlap.
pub fn Rect.overlaps(self, other: Rect) -> Bool {
  @left < other.right and other.left < @right and @top < other.bottom and other.top < @bottom
}

// Whether the edge stays out of the rectangle. It may touch it.
pub fn Edge.misses(self, rect: Rect) -> Bool {
  claim if result { harm.keeps_away(rect, 0, self) }
  claim result == not crossing.enters(self, rect)

  proof crossing.no_point_inside(self, rect)
  if max(@from.x, @to.x) <= rect.left or min(@from.x, @to.x) >= rect.right { return true }
  if max(@from.y, @to.y) <= rect.top or min(@from.y, @to.y) >= rect.bottom { return true }

  // Otherwise all four corners have to be on one side of it. An edge of no length has no sides.
  a = @side_of(rect.left, rect.top)
  b = @side_of(rect.right, rect.top)
  c = @side_of(rect.left, rect.bottom)
  d = @side_of(rect.right, rect.bottom)
  @from != @to
    and ((a >= 0 and b >= 0 and c >= 0 and d >= 0) or (a <= 0 and b <= 0 and c <= 0 and d <= 0))
}

// Whether all of the rectangle is inside the polygon. If no edge enters it, it's all inside or all
// outside, so its center decides.
pub fn encloses(edges: [Edge], rect: Rect) -> Bool {
  claim if result and is_closed(edges) {
    every x in rect.left..rect.right {
      every y in rect.top..rect.bottom { harm.is_inside(edges, x, y) }
    }
  }

  proof inside.center_decides(edges, rect)
  proof count_same(
    edges,
    edge => edge.passes_left_of_center(rect),
    edge => inside.is_left_of_center(edge, rect),
  )
  edges.all(edge => edge.misses(rect))
    and edges.count(edge => edge.passes_left_of_center(rect)) % 2 == 1
}

// The center may be between two millimeters, so this works in doubled coordinates.
fn Edge.passes_left_of_center(self, rect: Rect) -> Bool {
  claim result == inside.is_left_of_center(self, rect)

  y = rect.top + rect.bottom
  side = @side_of(rect.left, rect.top) + @side_of(rect.right, rect.bottom)
  (2 * @from.y <= y < 2 * @to.y and side < 0) or (2 * @to.y <= y < 2 * @from.y and side > 0)
}

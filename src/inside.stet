// The proof that a rectangle which no edge enters is all on the same side of an outline as its
// center. Such an edge passes the rectangle on its left or on its right. So walks to the left from
// two points in it cross the same edges, apart from those that end between the walks' levels. Those
// come in pairs, since two edges meet at each corner.
import ./crossing { enters, side }
import ./geometry { Edge, Rect }
import ./harm

pub spec fn is_left_of_center(edge: Edge, rect: Rect) -> Bool {
  y = rect.top + rect.bottom
  turn = side(edge, rect.left, rect.top) + side(edge, rect.right, rect.bottom)
  (2 * edge.from.y <= y < 2 * edge.to.y and turn < 0)
    or (2 * edge.to.y <= y < 2 * edge.from.y and turn > 0)
}

pub proof fn center_decides(edges: [Edge], rect: Rect) {
  spec is_clear = geometry.is_closed(edges) and every edge in edges { not enters(edge, rect) }
  spec has_center = edges.count(edge => is_left_of_center(edge, rect)) % 2 == 1
  claim if is_clear and has_center {
    every x in rect.left..rect.right {
      every y in rect.top..rect.bottom { harm.is_inside(edges, x, y) }
    }
  }

  if is_clear and has_center {
    prove every x in rect.left..rect.right {
      every y in rect.top..rect.bottom { harm.is_inside(edges, x, y) }
    } by {
      along_outline(edges, rect, x, y, edges.size)
    }
  }
}

// Over the first `n` edges, the two walks differ only by the corners at each end of those edges.
proof fn along_outline(edges: [Edge], rect: Rect, x: Int, y: Int, n: Int) {
  require geometry.is_closed(edges), every edge in edges { not enters(edge, rect) }
  require rect.left <= x < rect.right, rect.top <= y < rect.bottom, 0 <= n <= edges.size
  claim n == 0
    or (edges[..n].count(edge => is_left_of_center(edge, rect)) % 2
        == edges[..n].count(edge => harm.is_met(edge, x, y)) % 2)
      == (is_between(edges[0].from, rect, y) == is_between(edges[n - 1].to, rect, y))

  if n > 0 {
    along_outline(edges, rect, x, y, n - 1)
    one_edge(edges[n - 1], rect, x, y)
  }
}

// The corner is left of the rectangle, and between the levels of its center and of the row `y`.
spec fn is_between(corner: geometry.Point, rect: Rect, y: Int) -> Bool {
  corner.x <= rect.left and (2 * corner.y <= rect.top + rect.bottom) != (corner.y <= y)
}

proof fn one_edge(edge: Edge, rect: Rect, x: Int, y: Int) {
  require not enters(edge, rect), rect.left <= x < rect.right, rect.top <= y < rect.bottom
  claim (is_left_of_center(edge, rect) == harm.is_met(edge, x, y))
    == (is_between(edge.from, rect, y) == is_between(edge.to, rect, y))

  at_center(edge, rect)
  at_square(edge, rect, x, y)
  at_ends(edge, rect)
}

// For an edge that's level with some of the rectangle and doesn't enter it.
spec fn passes_left(edge: Edge, rect: Rect) -> Bool {
  turn = side(edge, rect.left, rect.top) + side(edge, rect.right, rect.bottom)
  max(edge.from.x, edge.to.x) <= rect.left
    or (min(edge.from.x, edge.to.x) < rect.right
      and if edge.from.y < edge.to.y { turn < 0 } else { turn > 0 })
}

proof fn at_center(edge: Edge, rect: Rect) {
  require not enters(edge, rect), rect.left < rect.right, rect.top < rect.bottom

  spec y = rect.top + rect.bottom
  claim is_left_of_center(edge, rect)
    == ((2 * edge.from.y <= y) != (2 * edge.to.y <= y) and passes_left(edge, rect))
}

proof fn at_square(edge: Edge, rect: Rect, x: Int, y: Int) {
  require not enters(edge, rect), rect.left <= x < rect.right, rect.top <= y < rect.bottom
  claim harm.is_met(edge, x, y)
    == ((edge.from.y <= y) != (edge.to.y <= y) and passes_left(edge, rect))

  if (edge.from.y <= y) != (edge.to.y <= y) {
    met_by_side(edge, x, y)
    same_side_as_corners(edge, rect, x, y)
  }
}

// Twice `side`, at the center of a square millimeter.
spec fn side_of_square(edge: Edge, x: Int, y: Int) -> Int {
  side(edge, x, y) + side(edge, x + 1, y + 1)
}

proof fn met_by_side(edge: Edge, x: Int, y: Int) {
  require (edge.from.y <= y) != (edge.to.y <= y)
  claim harm.is_met(edge, x, y)
    == if edge.from.y < edge.to.y {
      side_of_square(edge, x, y) < 0
    } else {
      side_of_square(edge, x, y) > 0
    }

  claim if max(edge.from.x, edge.to.x) <= x { harm.is_met(edge, x, y) }
  claim if min(edge.from.x, edge.to.x) > x { not harm.is_met(edge, x, y) }
}

proof fn same_side_as_corners(edge: Edge, rect: Rect, x: Int, y: Int) {
  require edge.from.y != edge.to.y, rect.left <= x < rect.right, rect.top <= y < rect.bottom

  spec square = side_of_square(edge, x, y)
  spec a = 2 * side(edge, rect.left, rect.top)
  spec b = 2 * side(edge, rect.right, rect.top)
  spec c = 2 * side(edge, rect.left, rect.bottom)
  spec d = 2 * side(edge, rect.right, rect.bottom)
  claim min(min(a, b), min(c, d)) < square < max(max(a, b), max(c, d))
  claim a + d == b + c
}

proof fn at_ends(edge: Edge, rect: Rect) {
  require not enters(edge, rect), rect.left < rect.right
  claim if rect.top < edge.from.y < rect.bottom {
    (edge.from.x <= rect.left) == passes_left(edge, rect)
  }

  claim if rect.top < edge.to.y < rect.bottom {
    (edge.to.x <= rect.left) == passes_left(edge, rect)
  }
}

// The proof that a few tests on ends and corners speak for every point along an edge.
import ./geometry { Edge, Rect }
import ./harm

pub spec fn side(edge: Edge, x: Int, y: Int) -> Int {
  (edge.to.x - edge.from.x) * (y - edge.from.y) - (edge.to.y - edge.from.y) * (x - edge.from.x)
}

// The edge reaches into the rectangle both across and down, and has a corner of it on each side.
pub spec fn enters(edge: Edge, rect: Rect) -> Bool {
  a = side(edge, rect.left, rect.top)
  b = side(edge, rect.right, rect.top)
  c = side(edge, rect.left, rect.bottom)
  d = side(edge, rect.right, rect.bottom)
  max(edge.from.x, edge.to.x) > rect.left
    and min(edge.from.x, edge.to.x) < rect.right
    and max(edge.from.y, edge.to.y) > rect.top
    and min(edge.from.y, edge.to.y) < rect.bottom
    and (edge.from == edge.to
      or ((a < 0 or b < 0 or c < 0 or d < 0) and (a > 0 or b > 0 or c > 0 or d > 0)))
}

pub proof fn no_point_inside(edge: Edge, rect: Rect) {
  claim enters(edge, rect) or harm.keeps_away(rect, 0, edge)

  prove every a: Int {
    every b: Int {
      if a >= 0 and b >= 0 and a + b > 0 and harm.is_within(rect, 0, edge, a, b) {
        enters(edge, rect)
      }
    }
  } by {
    point_inside(edge, rect, a, b)
  }
}

proof fn point_inside(edge: Edge, rect: Rect, a: Int, b: Int) {
  require a >= 0, b >= 0, a + b > 0, harm.is_within(rect, 0, edge, a, b)
  claim enters(edge, rect)

  // These are the point's distances from the four sides, multiplied by a + b.
  left = a * edge.from.x + b * edge.to.x - rect.left * (a + b)
  right = rect.right * (a + b) - a * edge.from.x - b * edge.to.x
  top = a * edge.from.y + b * edge.to.y - rect.top * (a + b)
  bottom = rect.bottom * (a + b) - a * edge.from.y - b * edge.to.y
  dx = edge.to.x - edge.from.x
  dy = edge.to.y - edge.from.y
  prove side(edge, rect.left, rect.top) * (a + b) == dy * left - dx * top
  prove side(edge, rect.right, rect.top) * (a + b) == -dy * right - dx * top
  prove side(edge, rect.left, rect.bottom) * (a + b) == dy * left + dx * bottom
  prove side(edge, rect.right, rect.bottom) * (a + b) == -dy * right + dx * bottom
  opposite_signs(dx, dy, left, right, top, bottom)
}

proof fn opposite_signs(dx: Int, dy: Int, left: Int, right: Int, top: Int, bottom: Int) {
  require left > 0, right > 0, top > 0, bottom > 0

  spec a = dy * left - dx * top
  spec b = -dy * right - dx * top
  spec c = dy * left + dx * bottom
  spec d = -dy * right + dx * bottom
  claim (dx == 0 and dy == 0)
    or ((a < 0 or b < 0 or c < 0 or d < 0) and (a > 0 or b > 0 or c > 0 or d > 0))
}

fn polygon(corners: [(Mm, Mm)]) -> List<Edge> { edges_of(corners.map(((x, y)) => Point { x, y })) }

test "a polygon may be concave, or have a corner partway along a side" {
  expect is_simple(polygon([(0, 0), (9, 0), (9, 4), (4, 4), (4, 9), (0, 9)]))
  expect is_simple(polygon([(0, 0), (4, 0), (9, 0), (9, 9)]))
}

test "a polygon may not cross or touch itself, or be flat" {
  expect not is_simple(polygon([(0, 0), (9, 0), (0, 9), (9, 9)]))
  expect not is_simple(polygon([(0, 0), (8, 0), (8, 8), (4, 0), (0, 8)]))
  expect not is_simple(polygon([(0, 0), (9, 0), (9, 0), (9, 9)]))
  expect not is_simple(polygon([(0, 0), (4, 4), (9, 9)]))
}

fn rect(left: Int, top: Int, right: Int, bottom: Int) -> Rect { Rect { left, top, right, bottom } }

test "a rectangle is enclosed only if all of it is inside" {
  // A U, whose notch is from 3 to 6 across and from 0 to 5 down, listed in both directions.
  corners: List<(Mm, Mm)> = [(0, 0), (3, 0), (3, 5), (6, 5), (6, 0), (9, 0), (9, 9), (0, 9)]
  edges = polygon(if each(true, false) { corners } else { corners.reversed() })
  expect encloses(edges, rect(0, 0, 3, 9)) and encloses(edges, rect(0, 5, 9, 9))
  expect encloses(edges, rect(6, 4, 7, 6))      // Its center is level with two corners.
  expect not encloses(edges, rect(1, 1, 8, 8))  // All four of its corners are inside.
  expect not encloses(edges, rect(3, 0, 6, 5)) and not encloses(edges, rect(10, 0, 12, 2))
  expect not encloses(edges, rect(-1, -1, 10, 10))
}

test "a rectangle may touch a slope, but not pass it" {
  edges = polygon([(0, 0), (10, 10), (0, 10)])
  expect encloses(edges, rect(0, 5, 5, 10)) and not encloses(edges, rect(0, 5, 6, 10))
}

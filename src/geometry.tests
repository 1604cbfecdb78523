fn polygon(corners: [(Mm, Mm)]) -> List<Edge> { edges_of(corners.map(((x, y)) => Point { x, y })) }

test "a polygon may be concave, or have a corner partway along a side" {
  expect is_simple(polygon([(0, 0), (9, 0), (9, 4), (4, 4), (4, 9), (0, 9)]))
  expect is_simple(polygon([(0, 0), (4, 0), (9, 0), (9, 9)]))
}

test "a polygon may not cross or touch itself, or be flat" {
  expect not is_simple(polygon([(0, 0), (9, 0), (0, 9), (9, 9)]))
  expect not is_simple(polygon([(0, 0), (8, 0), (8, 8), (4, 0), (0, 8)]))
  expect not is_simple(polygon([(0, 0), (9, 0), (9, 0), (9, 9)]))
  expect not is_simple(polygon([(0, 0), (4, 4), (9, 9)]))
}

fn shape(answer: Str) -> Outline { read(answer.words().list()) }

fn corners_of(answer: Str) -> List<(Int, Int)> {
  shape(answer).edges.map(edge => (Int(edge.from.x), Int(edge.from.y)))
}

expect corners_of("rectangle 90cm 600") == [(0, 0), (900, 0), (900, 600), (0, 600)]
expect corners_of("gable 900 600 200") == [(0, 200), (450, 0), (900, 200), (900, 600), (0, 600)]
expect corners_of("corners 0,0 1m,50cm 0,900") == [(0, 0), (1000, 500), (0, 900)]

expect shape("corners 0,0 1m,50cm 0,900 0,0").describe()
  == "shape with 3 corners, 1000 mm wide and 900 mm high"

test "an arch has straight sides under its curve" {
  corners = corners_of("arch 1000 800 300")
  expect [(0, 300), (500, 0), (1000, 300), (1000, 800), (0, 800)].all(point => corners.has(point))
  expect corners.has((147, 88))  // At 45 degrees the curve passes through (146.4, 87.9).
}

type Side = Int where min_side <= it <= length.max_mm

test "an oval's corners are inside the real oval, but for half a millimeter at an odd size" (
  width: Side,
  height: Side,
) {
  for edge in oval(width, height).edges {
    across = F64(max((2 * edge.from.x - width).abs() - width % 2, 0)) / F64(width)
    down = F64(max((2 * edge.from.y - height).abs() - height % 2, 0)) / F64(height)
    expect 0.8 < across * across + down * down <= 1.000_000_001
  }
}

test "a shape that makes no sense is refused" {
  answer = each(
    "",
    "square 500",
    "rectangle 500",
    "oval 500 49",
    "arch 500 500 501",
    "gable 500 500 501",
    "corners",
    "corners 0,0 500,500",
    "corners 0,0 500 0,500",
    "corners 0,0 500,0 500,20",
    "corners 9,9 500,9 500,500",
    "corners 0,0 500,0 0,500 500,500",
  )
  expect shape(answer) fails Refusal { .. }
}

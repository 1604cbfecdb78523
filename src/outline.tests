import ./samples

fn shape(answer: Str) -> Outline { read(answer.words().list()) }

fn corners_of(answer: Str) -> List<(Int, Int)> {
  shape(answer).edges.map(edge => (Int(edge.from.x), Int(edge.from.y)))
}

expect corners_of("rectangle 90cm 600") == [(0, 0), (900, 0), (900, 600), (0, 600)]
expect corners_of("gable 900 600 200") == [(0, 200), (450, 0), (900, 200), (900, 600), (0, 600)]
expect corners_of("corners 0,0 1m,50cm 0,900") == [(0, 0), (1000, 500), (0, 900)]

expect shape("oval 900 600").describe() == "oval, 900 mm wide and 600 mm high"
expect shape("arch 900 600 0").describe() == "arch, 900 mm wide and 600 mm high"
expect shape("gable 900 600 0").describe() == "gable, 900 mm wide and 600 mm high"

expect shape("corners 0,0 1m,50cm 0,900 0,0").describe()
  == "shape with 3 corners, 1000 mm wide and 900 mm high"

test "an arch has straight sides under its curve" {
  corners = corners_of("arch 1000 800 300")
  expect [(0, 300), (500, 0), (1000, 300), (1000, 800), (0, 800)].all(point => corners.has(point))
  expect corners.has((209, 81))  // Halfway to the crown, the arc passes through (208.5, 80.8).
}

type Side = Int where min_side <= it <= length.max_mm

test "an oval's corners are inside the real oval, but for half a millimeter at an odd size" (
  width: Side,
  height: Side,
) {
  for edge in oval(width, height).edges {
    across = F64(max((2 * edge.from.x - width).abs() - width % 2, 0)) / F64(width)
    down = F64(max((2 * edge.from.y - height).abs() - height % 2, 0)) / F64(height)
    expect 0.8 < across * across + down * down <= 1.000_000_001
  }
}

// The real board has no dents, so an edge is on it if both of its ends are.
fn check_arch(width: Side, height: Side, rise: Mm) {
  edges = arch(width, height, rise).edges
  corners = edges.map(edge => edge.from)
  expect corners.has(Point { x: 0, y: rise }) and corners.has(Point { x: width, y: rise })
  for corner in corners {
    expect corner.y <= height and samples.is_under_arch(width, rise, corner.x, corner.y)
  }

  // Little of the board is given up: a short step up and out from any edge of the top leaves it.
  step = 3 + max(width, rise) / 1_000
  for edge in edges.filter(side => max(side.from.y, side.to.y) <= rise) {
    if edge.from.x > edge.to.x { continue }  // This is the bottom, if the rise is the whole height.
    (x, y) = ((edge.from.x + edge.to.x) / 2, (edge.from.y + edge.to.y) / 2)
    outward = if 2 * x < width { x - step } else { x + step }
    expect not samples.is_under_arch(width, rise, outward, y - step)
  }
}

test "an arch of any size is followed just inside its real curve" (
  width: Side,
  height: Side,
  rise: Mm,
) {
  check_arch(width, height, min(rise, height))
  check_arch(width, height, min(rise % (width / 2), height))
}

test "an arch that's nearly flat, or nearly half a circle, is followed just inside its curve" {
  width = Side(each(50, 51, 2_400, 2_401, 99_999, 100_000))
  rise = Mm(each(0, 1, 2, width / 2 - 1, width / 2, width / 2 + 1))
  check_arch(width, Side(max(rise, min_side)), rise)
}

test "a shape that makes no sense is refused" {
  answer = each(
    "",
    "square 500",
    "rectangle 500",
    "oval 500 49",
    "arch 500 500 501",
    "gable 500 500 501",
    "corners",
    "corners 0,0 500,500",
    "corners 0,0 500 0,500",
    "corners 0,0 500,0 500,20",
    "corners 9mm,9mm 500,9mm 500,500",
    "corners 0,0 500,0 0,500 500,500",
  )
  expect shape(answer) fails Refusal { .. }
}

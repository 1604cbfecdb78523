// The shape of the surface that's to be painted. Every shape is kept as a polygon, and a curve
// becomes a polygon that lies just inside it.
import math { pi }
import ./geometry { Edge, Point }
import ./length { Mm }
import ./refusal { Refusal }

const min_side = 50
const max_corners = 100
const edges_per_curve = 36

// How the customer gave the shape. Four corners that happen to make a rectangle are still corners.
pub type Kind = rectangle | oval | arch | gable | corners(Size)

// `width` and `height` are those of the smallest rectangle around the surface. All positions are
// measured from that rectangle's top left corner.
pub type Outline {
  pub readonly kind: Kind,
  pub readonly width: Mm,
  pub readonly height: Mm,
  pub readonly edges: List<Edge>,
}
  claim geometry.is_closed(@edges)

pub const usage = """
    rectangle WIDTH HEIGHT
    oval WIDTH HEIGHT
    arch WIDTH HEIGHT RISE     a curved top, which takes up RISE of the height: part of a circle
                               if RISE is less than half of WIDTH, and otherwise half an oval
    gable WIDTH HEIGHT RISE    a pointed top, which takes up RISE of the height
    corners X,Y X,Y X,Y ...    any other shape, corner by corner, from the left and from the top
  """

pub fn read(words: [Str]) -> Outline {
  match words {
    ["rectangle", width, height] => rectangle(read_side(width), read_side(height))
    ["oval", width, height] => oval(read_side(width), read_side(height))
    ["arch", width, height, rise] =>
      arch(read_side(width), read_side(height), length.read_measurement(rise))
    ["gable", width, height, rise] =>
      gable(read_side(width), read_side(height), length.read_measurement(rise))
    ["corners", ..] => polygon(words[1..].map(word => read_corner(word)))
    else => fail Refusal("Give the shape and then its size, in one of these ways:\n{usage}")
  }
}

pub fn Outline.describe(self) -> Text {
  name: Text = match @kind {
    :rectangle => "rectangle"
    :oval => "oval"
    :arch => "arch"
    :gable => "gable"
    :corners(count) => "shape with {count} corners"
  }

  "{name}, {@width} mm wide and {@height} mm high"
}

fn read_side(word: Str) -> Mm {
  side = length.read(word)
  check_side(side)
  side
}

fn check_side(side: Mm) {
  if side < min_side {
    fail Refusal("{side} mm is too small. The least is {min_side} mm.")
  }
}

fn read_corner(word: Str) -> Point {
  (x, rest) = word.cut(',')
  y = rest else fail Refusal("\"{word}\" isn't a corner. Write one as 1200,450 with no space.")
  Point { x: length.read_measurement(x), y: length.read_measurement(y) }
}

fn rectangle(width: Mm, height: Mm) -> Outline {
  with_flat_bottom(:rectangle, width, height, [Point { x: 0, y: 0 }, Point { x: width, y: 0 }])
}

fn oval(width: Mm, height: Mm) -> Outline {
  top = half_oval(width, F64(height) / 2.0)
  bottom = top.map(point => Point { x: width - point.x, y: height - point.y })
  with_corners(:oval, width, height, top + bottom)
}

fn arch(width: Mm, height: Mm, rise: Mm) -> Outline {
  check_rise(rise, height)
  top = if 0 < 2 * rise < width { arc(width, rise) } else { half_oval(width, F64(rise)) }
  with_flat_bottom(:arch, width, height, top)
}

fn gable(width: Mm, height: Mm, rise: Mm) -> Outline {
  check_rise(rise, height)

  // An odd width has its peak between two millimeters, so this corner is on the slope beside it.
  top = [
    Point { x: 0, y: rise },
    Point { x: width / 2, y: if width % 2 == 0 { 0 } else { rise.ceil_div(width) } },
    Point { x: width, y: rise },
  ]
  with_flat_bottom(:gable, width, height, top)
}

fn check_rise(rise: Mm, height: Mm) {
  if rise > height {
    fail Refusal("The rise is part of the height, so it can't be more than it.")
  }
}

fn polygon(corners: [Point]) -> Outline {
  // People often end by coming back to the first corner.
  open = if corners.size > 1 and corners.last() == corners[0] { corners[1..] } else { corners }
  if not (3 <= open.size <= max_corners) { fail Refusal("Give from 3 to {max_corners} corners.") }
  if not open.any(corner => corner.x == 0) or not open.any(corner => corner.y == 0) {
    fail Refusal("Measure from the shape's own left and top, so that some X and some Y are 0.")
  }

  var width: Mm = 0, height: Mm = 0
  for corner in open {
    width = max(width, corner.x)
    height = max(height, corner.y)
  }

  check_side(min(width, height))
  shape = with_corners(:corners(open.size), width, height, copy open)
  if not geometry.is_simple(shape.edges) {
    fail Refusal("That outline runs into itself. List the corners in order as you walk around it.")
  }

  shape
}

// The top half of an oval, from left to right, with each point rounded toward the inside.
fn half_oval(width: Mm, rise: F64) -> List<Point> {
  List.filled_by(edges_per_curve + 1, step => {
    angle = pi * F64(step) / F64(edges_per_curve)
    inset = round_up(F64(width) / 2.0 * (1.0 - angle.cos().abs()))
    Point {
      x: if 2 * step <= edges_per_curve { inset } else { width - inset },
      y: round_up(rise * (1.0 - angle.sin())),
    }
  })
}

// The arc of the circle through an arch's two shoulders and its crown, from left to right, with
// each point rounded toward the inside.
fn arc(width: Mm, rise: Mm) -> List<Point> {
  require 0 < 2 * rise < width

  shoulder_angle = 2.0 * F64(2 * rise).atan2(F64(width))  // at the center, from the crown
  radius = F64(width * width + 4 * rise * rise) / F64(8 * rise)
  List.filled_by(edges_per_curve + 1, step => {
    // A shoulder isn't worked out, since the least error would be rounded up to a millimeter.
    if step == 0 { return Point { x: 0, y: rise } }
    if step == edges_per_curve { return Point { x: width, y: rise } }

    angle = shoulder_angle * F64((2 * step - edges_per_curve).abs()) / F64(edges_per_curve)
    inset = round_up(F64(width) / 2.0 - radius * angle.sin())
    Point {
      x: if 2 * step <= edges_per_curve { inset } else { width - inset },
      y: round_up(2.0 * radius * (angle / 2.0).sin().powi(2)),
    }
  })
}

fn round_up(mm: F64) -> Mm {
  Mm(mm.ceil().to_int() else panic("a point on a curve is finite"))
}

fn with_flat_bottom(kind: Kind, width: Mm, height: Mm, top: [Point]) -> Outline {
  bottom = [Point { x: width, y: height }, Point { x: 0, y: height }]
  with_corners(kind, width, height, top + bottom)
}

fn with_corners(kind: Kind, width: Mm, height: Mm, take corners: List<Point>) -> Outline {
  corners.dedup()
  Outline { kind, width, height, edges: geometry.edges_of(corners) }
}

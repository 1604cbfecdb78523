// Values that several modules' tests share.
import json
import ./alphabet { Glyph }
import ./brief { Brief }
import ./length { Mm }
import ./outline
import ./painter { Painter }
import ./phrase
import ./region

pub const painter_file: [u8] = embed "../painter.json"

pub fn shop() -> Painter { json.decode_strict<Painter>(painter_file) }

// The sample painter, with square and curly brackets as well as round ones.
pub fn shop_with_brackets() -> Painter {
  var made = shop()
  for bracket in ["[", "]", "\{", "}"] {
    made.alphabet.letters[bracket] = Glyph { width: 260, drop: 120, ink: 52 }
  }

  made
}

// Builds a brief from answers as a customer would type them.
pub fn brief_of(surface: Str, margin: Mm, obstacles: [Str], phrases: [Str]) -> Brief {
  known = shop().alphabet
  Brief {
    outline: outline.read(surface.words().list()),
    margin,
    obstacles: obstacles.map(answer => region.read_obstacle(answer.words().list())),
    min_height: 40,
    panels: [],
    phrases: phrases.map(answer => phrase.read(answer.words().list(), known)),
  }
}

// `chosen` has the index of each phrase's panel.
pub fn in_panels(take brief: Brief, panels: [Str], chosen: [Size]) -> Brief {
  brief.panels = panels.map(answer => region.read_panel(answer.words().list()))
  for i, at in chosen { brief.phrases[i].panel = at }
  brief
}

pub type Shape = rectangle | oval | arch | gable | notched

pub fn surface_of(shape: Shape, w: Int, h: Int) -> Text {
  match shape {
    :rectangle | :oval => "{shape.name} {w} {h}"
    :arch | :gable => "{shape.name} {w} {h} {h / 2}"
    :notched => "corners 0,0 {w / 2},{h / 2} {w},0 {w},{h} 0,{h}"
  }
}

// Whether a point is on the surface. A curve is allowed half a millimeter.
pub fn is_on(shape: Shape, w: Int, h: Int, x: Int, y: Int) -> Bool {
  across = F64(max((2 * x - w).abs() - 1, 0)) / F64(w)
  down = F64(max((2 * y - h).abs() - 1, 0)) / F64(h)
  0 <= x <= w and 0 <= y <= h and match shape {
    :rectangle => true
    :oval => across * across + down * down <= 1.000_001
    :arch => is_under_arch(w, h / 2, x, y)
    :gable => y * w >= (h / 2) * (2 * x - w).abs()
    :notched => if x <= w / 2 {
      y * (w / 2) >= (h / 2) * x
    } else {
      y * (w - w / 2) >= (h / 2) * (w - x)
    }
  }
}

// Whether a point is on or under the top of an arch. An odd width is allowed half a millimeter.
pub fn is_under_arch(w: Int, rise: Int, x: Int, y: Int) -> Bool {
  if y < 0 { return false }
  if y >= rise { return 0 <= x <= w }

  across = max((2 * x - w).abs() - w % 2, 0)  // from the middle, in half millimeters
  if 2 * rise >= w {
    return (F64(across) / F64(w)).powi(2) + (F64(rise - y) / F64(rise)).powi(2) <= 1.000_000_001
  }

  // A circle that hangs from the crown has the diameter (dx² + y²) / y if it passes through a
  // point. This point's circle has to be no larger than the one through the shoulders.
  (across * across + 4 * y * y) * rise <= (w * w + 4 * rise * rise) * y
}

// Makes up painters and customers, for tests that take whole orders through the dialogue.
import random { Rng }
import unicode
import ./alphabet { Extent, Gap }
import ./estimate { Coats, TinSize }
import ./geometry { Rect }
import ./painter { LeastHeight, Legibility, Painter }
import ./samples { Shape }

// `parts` are words and telephone numbers, as they're typed. None of them may be broken.
pub data Wording { rank: Int, parts: List<Text>, panel: Text? = none }

pub data Request {
  shape: Shape,
  width: Int,
  height: Int,
  margin: Int,
  obstacles: List<Rect>,
  meters: Int,
  phrases: List<Wording>,
  panels: Map<Text, Rect> = Map(),
  heights: Map<Int, Int> = Map(),  // by importance
}

const parts: List<Text> = [
  "God",
  "is",
  "able",
  "I",
  "WAY",
  "Avatar",
  "Ltd.",
  "ɛyɛ",
  "Dɔ\u{303}",
  "Ãŋ",
  "café",
  "Q&A",
  "Fufu,",
  "₵5",
  "024 412 3456",
  "+233 (0) 24 412 3456",
  "030 / 277 1234",
  "o2O 811 OO33",
  "024 * 412 : 3456",
  "+233 / 20 811 2233",
  "0244 – 123456 / 7",
]

fn between(edit rng: Rng, low: Int, high: Int) -> Int { low + rng.below(high - low + 1) }

// Half of these have the sample's figures. The rest have their own, and overlap some pairs as far
// as a painter's file may.
pub fn some_painter(edit rng: Rng) -> Painter {
  var shop = samples.shop()
  if rng.below(2) == 0 { return shop }

  shop.mm_per_meter = Legibility(between(edit rng, 1, 9))
  shop.least_height = LeastHeight(between(edit rng, 5, 30))
  shop.rates.coats = Coats(between(edit rng, 1, 9))
  shop.rates.tin_ml = TinSize(between(edit rng, 1, 500))
  shop.line_gap = Extent(rng.below(3) * 170)
  shop.alphabet.gap = Extent(rng.below(3) * 90)
  for pair in ["GO", "IS", "BL", "D ", " A", "41", "4 "] {
    widths = unicode.graphemes(pair).filter_map(letter => shop.alphabet.letters.get(letter)?.width)
    most = min(widths[0], widths[1]) - 1
    shop.alphabet.pairs[pair] = Gap(-most + rng.below(3) * 150)
  }

  shop
}

pub fn some_request(edit rng: Rng, has_panels: Bool) -> Request {
  plain = without_panels(edit rng)
  if has_panels { in_some_panels(edit rng, plain) } else { plain }
}

fn without_panels(edit rng: Rng) -> Request {
  width = between(edit rng, 500, 6_000)
  height = between(edit rng, 300, 5_000)
  obstacles = List.filled_by(rng.below(4), _ => {
    (left, top) = (rng.below(width), rng.below(height))
    right = left + between(edit rng, 1, width / 3)
    Rect { left, top, right, bottom: top + between(edit rng, 1, height / 2) }
  })

  phrases = List.filled_by(between(edit rng, 1, 4), _ => Wording {
    rank: 1 + 2 * rng.below(5),
    parts: List.filled_by(between(edit rng, 1, 6), _ => copy parts[rng.below(parts.size)]),
  })

  shape = Shape.all[rng.below(Shape.all.size)]
  margin = rng.below(4) * 17
  Request { shape, width, height, margin, obstacles, meters: between(edit rng, 1, 25), phrases }
}

// Cuts the surface into a grid of panels, which is read by rows or by columns, and shares out the
// phrases. Some panels touch, some are left out and some stay empty.
fn in_some_panels(edit rng: Rng, take request: Request) -> Request {
  (across, down) = [(1, 1), (2, 1), (1, 2), (3, 1), (2, 2), (4, 2)][rng.below(6)]
  (width, height) = (request.width / across, request.height / down)
  by_rows = rng.below(2) == 0
  for i in 0..across * down {
    if i > 0 and rng.below(6) == 0 { continue }
    (column, row) = if by_rows { (i % across, i / across) } else { (i / down, i % down) }
    request.panels["abcdefgh"[i..i + 1]] = Rect {
      left: column * width + rng.below(2) * 23,
      top: row * height + rng.below(2) * 31,
      right: (column + 1) * width,
      bottom: (row + 1) * height - rng.below(2) * 41,
    }
  }

  names = request.panels.keys()
  chosen = request.phrases.map(_ => rng.below(names.size)).sorted()
  for i, at in chosen { request.phrases[i].panel = names[at] }
  request.meters = between(edit rng, 1, 8)
  request
}

// Sets the heights of some importances. A few are too short, too tall or out of order.
pub fn with_some_heights(edit rng: Rng, take request: Request) -> Request {
  request.meters = between(edit rng, 1, 6)
  for i, phrase in request.phrases {
    if i > 0 and rng.below(2) == 0 { continue }
    most = min(request.width, request.height) / [4, 12, 12, 24][rng.below(4)]
    request.heights[phrase.rank] = 1 + most * (10 - phrase.rank) / 9 + rng.below(30)
  }

  request
}

// What the customer types, up to the question about the spelling.
pub fn answers(request: Request) -> List<Text> {
  surface = samples.surface_of(request.shape, request.width, request.height)
  var typed: List<Text> = [surface, "{request.margin}"]
  for box in request.obstacles {
    sizes = [box.left, box.top, box.right - box.left, box.bottom - box.top]
    written = sizes.map(mm => if 0 < mm < 20 { "{mm}mm" } else { "{mm}" })
    typed.push("vent {written.join(" ")}")
  }

  typed += ["done", "{request.meters}"]
  typed += request.phrases.map(phrase => "{phrase.rank} {phrase.parts.join(" ")}")
  typed += request.heights.map((rank, mm) => "height {rank} {mm}mm")
  typed.push("done")
  if request.panels.is_empty() { return typed }

  typed.push("change panels")
  for name, box in request.panels {
    typed.push("{name} {box.left} {box.top} {box.right - box.left} {box.bottom - box.top}")
  }

  for i, phrase in request.phrases {
    if phrase.panel is some(name) { typed.push("put {i + 1} {name}") }
  }

  typed + ["done"]
}

import random
import ./geometry { Rect }
import ./outline
import ./region { Region }
import ./rules
import ./samples { is_on, Shape, surface_of }
import ./sketch

fn proposed(surface: Str, phrases: [Str]) -> List<Layout> {
  propose(samples.brief_of(surface, 50, [], phrases), 200)
}

fn heights_in(found: Layout) -> List<Int> { found.blocks.map(block => Int(block.height)) }

test "a single word is as tall as the board allows, and is offered once" {
  expect proposed("rectangle 5000 500", ["1 BAR"]).map(found => heights_in(found)) == [[400]]
}

test "heights follow importance, whatever the order of the phrases" {
  layouts = proposed("rectangle 2400 1200", ["5 GOD IS ABLE", "2 CHOP BAR", "9 OPEN", "5 FUFU"])
  expect layouts.size >= 2
  for found in layouts {
    [motto, name, notice, dish] = heights_in(found) else panic("there are four phrases")
    expect name > motto and motto == dish and dish > notice >= 40
  }
}

test "a long telephone number doesn't hold down the name" {
  heights = heights_in(proposed("rectangle 800 1500", ["1 BAR", "2 +233 24 412 3456"])[0])
  expect heights[0] > 300 and heights[1] < 70
}

// ## Set heights

// The heights in each layout, on a wall that's 20 m wide.
fn heights_on_wall(height: Int, set: [(Rank, Mm)]) -> List<List<Int>> {
  plain = samples.brief_of("rectangle 20m {height}", 50, [], ["1 BAR", "2 OPEN", "3 FUFU"])
  brief = Brief { ..plain, set_heights: Map.of_pairs(set) }
  layouts = propose(brief, 0)
  expect layouts.all(found => rules.hold(brief, found))
  layouts.map(found => heights_in(found))
}

test "lesser phrases are a step smaller than a set height, however much room there is" {
  expect heights_on_wall(4_100, [(1, 400)]) == [[400, 280, 196], [400, 180, 81], [400, 240, 144]]
}

test "a greater phrase takes the room that a set height leaves" {
  expect heights_on_wall(500, [(2, 50), (3, 50)]) == [[300, 50, 50]]
  expect heights_on_wall(4_100, [(2, 200)])[0] == [3_660, 200, 140]
}

test "greater phrases are held up to a set height" {
  expect heights_on_wall(500, [(3, 133)]) == [[134, 133, 133]]
  expect heights_on_wall(4_100, [(1, 400), (3, 350)]) == [[400, 350, 350]]
}

test "lesser phrases shrink to make room for a set height" {
  expect heights_on_wall(500, [(1, 320)]) == [[320, 40, 40]]
}

test "a set height that's unreadable, out of order or too tall gets no layout" {
  expect heights_on_wall(500, [(3, 39)]).is_empty()
    and not heights_on_wall(500, [(3, 40)]).is_empty()
  expect heights_on_wall(500, [(1, 100), (3, 101)]).is_empty()
  expect heights_on_wall(500, [(1, 100), (3, 100)]) == [[100, 100, 100]]
  expect heights_on_wall(500, [(1, 321)]).is_empty() and heights_on_wall(500, [(3, 134)]).is_empty()
}

test "a cramped name doesn't hold down what comes after a set height" {
  plain = samples.brief_of("rectangle 5m 2m", 50, [], ["1 BAR", "2 OPEN", "3 FUFU"])
  brief = samples.in_panels(plain, ["top 0 0 5m 400", "low 0 400 5m 1600"], [0, 1, 1])
  found = propose(Brief { ..brief, set_heights: Map.of_pairs([(2, 300)]) }, 200)[0]
  expect heights_in(found) == [300, 300, 210]
}

test "on another shape, a set height loses no more than a row for each line and gap" (
  height: Side,
  gaps: Tenths,
) {
  set_time_limit(120s)
  lines = List<Str>.filled(gaps + 1, "1 I")
  needed = lines.size * height + gaps * height.ceil_div(5)
  wall = 100 + (needed * 400).ceil_div(400 - lines.size - gaps)
  plain = samples.brief_of("corners 0,0 2m,0 2m,{wall} 0,{wall}", 50, [], lines)
  expect not propose(Brief { ..plain, set_heights: Map.of_pairs([(1, height)]) }, 200).is_empty()
}

// The board is just wide enough for the name, which is a little taller than the phrase under it.
test "on a rectangle, handing one height back doesn't lose the layout for another" {
  set_time_limit(120s)
  (name, extra) = (each("AT", "VAT", "PAY", "AWAY", "AVATAR"), each(1, 2))
  var brief = samples.brief_of("rectangle 1m 1m", 0, [], ["1 {name}", "2 I"])
  for height in 90..210 {
    taller = Mm(height + extra)
    marks = layout.set_letters(brief.phrases[0].letters, taller, 0, 0)
    brief.outline = outline.read(["rectangle", "{marks[name.size - 1].rect.right}", "500"])
    brief.set_heights = Map.of_pairs([(1, taller), (2, Mm(height))])
    expect not propose(brief, 200).is_empty()
    _ = brief.set_heights.swap_remove(1)
    layouts = propose(brief, 200)
    expect not layouts.is_empty() and layouts.all(found => rules.hold(brief, found))
  }
}

test "there are at most 36 mixtures of extra millimeters, whichever ranks are set" {
  phrases = List.filled_by(9, i => "{i + 1} I")
  plain = samples.brief_of("rectangle 1m 1m", 0, [], phrases.map(text => text[..]))
  counts = List.filled_by(511, choice => {
    var brief = copy plain
    for i in 0..9 {
      if ((choice + 1) >> i) % 2 == 1 { brief.set_heights[Rank(i + 1)] = Mm(100 - i) }
    }

    set_heights = height.in_order(brief.set_heights)
    least = brief.phrases.map(phrase => least_height(phrase.rank, brief.min_height, set_heights))
    with_extra_millimeters(least, brief).size
  })

  expect counts.max() == 36
}

// ## Generated signs
// These are judged by plain arithmetic on the real shapes, as well as by rules.stet.

type Tenths = Int where 0 <= it <= 9
type Side = Int where 300 <= it <= 6_000
data Blocker { left: Tenths, top: Tenths, width: Tenths, height: Tenths }

const wordings: [Str] = [
  "GOD IS ABLE",
  "Q",
  "ƐYƐ ADOM Ã JOY",
  "CALL 024 412 3456 NOW",
  "AVATAR WAY LTD.",
  "024 412 3456 / 020 811 2233",
  "A B C D E F G",
  "KOFI & SONS",
  "FUFU, BANKU, WAAKYE",
  "I",
]

test "every layout that's proposed keeps the rules" (
  shape: Shape,
  w: Side,
  h: Side,
  margin: Tenths,
  blockers: [Blocker],
  said: [(Tenths, Tenths)],
) {
  set_time_limit(120s)
  phrases = (said.first_items(4) + [(0, 0)]).map(((rank, i)) => "{rank % 9 + 1} {wordings[i]}")
  obstacles = blockers.first_items(3).map(b => {
    "x {b.left * w / 10} {b.top * h / 10} {1 + b.width * w / 20}mm {1 + b.height * h / 20}mm"
  })

  brief = Brief {
    ..samples.brief_of(surface_of(shape, w, h), 7 * margin, obstacles, phrases),
    min_height: 15,
  }

  for found in propose(brief, 200) {
    expect rules.hold(brief, found)
    for i, block in found.blocks {
      texts = block.lines.map(line => line.text())
      expect texts.join(" ") == brief.phrases[i].text()
      for number in ["024 412 3456", "020 811 2233"] {
        expect texts.any(text => text.contains(number)) == phrases[i].contains(number)
      }

      for mark in block.lines.flat_map(line => line.marks) {
        Rect { left, top, right, bottom } = mark.rect
        m = brief.margin
        for x in [left - m, (left + right) / 2, right + m] {
          expect is_on(shape, w, h, x, top - m) and is_on(shape, w, h, x, bottom + m)
        }

        expect brief.obstacles.all(obstacle => distance(mark.rect, obstacle) >= m)
      }
    }
  }
}

// The heights in the balanced layout, with a phrase in each of the first few of these panels.
fn heights_in_panels(panels: [Str], phrases: [Str]) -> List<Int> {
  plain = samples.brief_of("rectangle 18m 6m", 50, [], phrases)
  brief = samples.in_panels(plain, panels, List.filled_by(phrases.size, i => Size(i)))
  heights_in(propose(brief, 200)[0])
}

test "lesser phrases in other panels make no phrase smaller" (sides: [Side; 6]) {
  set_time_limit(120s)
  answers = List.filled_by(3, i => "{"abc"[i..i + 1]} {6_000 * i} 0 {sides[i]} {sides[i + 3]}")
  panels = answers.map(text => text[..])
  all = heights_in_panels(panels, ["1 CHOP BAR", "2 OPEN", "3 FUFU"])
  expect all[..2] == heights_in_panels(panels, ["1 CHOP BAR", "2 OPEN"])
  expect all[..1] == heights_in_panels(panels, ["1 CHOP BAR"])
}

// None of these letters overlap, so whatever fits at one height also fits at a lower one.
test "any heights of a layout can be set, and the name is then as large as it can be" (
  shape: Shape,
  w: Side,
  h: Side,
  are_set: [Bool; 4],
) {
  set_time_limit(120s)
  phrases = ["3 GOD IS ABLE", "1 CHOP BAR", "4 FUFU", "2 024 412 3456"]
  var brief = Brief { ..samples.brief_of(surface_of(shape, w, h), 20, [], phrases), min_height: 15 }
  usual = copy propose(brief, 200).last() else return
  for i, rank in brief.phrases.map(phrase => phrase.rank) {
    if are_set[i] { brief.set_heights[rank] = usual.blocks[i].height }
  }

  layouts = propose(brief, 200)
  expect not layouts.is_empty() and layouts.all(found => rules.hold(brief, found))
  if brief.set_heights.has(1) { return }

  // With no height set, the name was only as large as whole rows allow. Corners keep to those rows.
  if shape is :rectangle and brief.set_heights.is_empty() {
    brief.outline = outline.read("corners 0,0 {w},0 {w},{h} 0,{h}".words().list())
  }

  for i, block in layouts[0].blocks { brief.set_heights[brief.phrases[i].rank] = block.height }
  brief.set_heights[1] = Mm(layouts[0].blocks[1].height + 1)
  expect propose(brief, 200).is_empty()
}

// How far apart the two are, across or down. It's negative if they overlap.
fn distance(rect: Rect, obstacle: Region) -> Int {
  across = max(obstacle.left - rect.right, rect.left - obstacle.left - obstacle.width)
  down = max(obstacle.top - rect.bottom, rect.top - obstacle.top - obstacle.height)
  max(across, down)
}

// A layout that broke a rule would end the customer's connection. Corners on a coarse grid often
// line up, so these outlines have level edges, spikes and narrow necks.
test "an outline of any shape and size gets layouts that pass the check" (seed: u64) {
  set_time_limit(120s)
  var rng = random.new(seed)
  brief = Brief { ..samples.brief_of("oval 99 99", 0, [], ["1 I", "2 Ã Q 1"]), min_height: 5 }
  for _ in 0..10 {
    shape = outline.read(some_surface(edit rng).words().list()) catch _ { continue }
    tried = Brief { ..brief, outline: shape, margin: Mm(rng.below(3)) }
    for found in propose(tried, 0) {
      expect rules.hold(tried, found) and sketch.draw(tried, found).contains("I")
    }
  }
}

fn some_surface(edit rng: random.Rng) -> Text {
  steps = [13, 50, 333, 24_999]
  (across, down) = (steps[rng.below(4)], steps[rng.below(4)])
  size = "{4 * across + rng.below(2)} {4 * down + rng.below(2)}"
  match rng.below(9) {
    0 => "oval {size}"
    1 => "arch {size} {rng.below(5) * down}mm"
    2 => "gable {size} {rng.below(5) * down}mm"
    else => {
      corners =
        List.filled_by(3 + rng.below(5), _ => "{rng.below(5) * across}mm,{rng.below(5) * down}mm")
      "corners {corners.join(" ")}"
    }
  }
}

// What the customer reads. Each function returns whole lines.
import ./alphabet { Alphabet }
import ./brief { Brief, Draft }
import ./estimate { Rates }
import ./layout { Layout }
import ./length { Mm }
import ./painter { Painter }
import ./panel { Panel }
import ./phrase { Phrase, Rank }
import ./search { Shortage }
import ./sketch

pub fn surface(draft: Draft) -> Text {
  if draft.outline is some(shape) { "Surface: {shape.describe()}\n" } else { "" }
}

pub fn margin(draft: Draft) -> Text {
  if draft.margin is some(mm) { "Margin: {mm} mm\n" } else { "" }
}

pub fn obstacles(draft: Draft) -> Text {
  var out = ""
  for i, obstacle in draft.obstacles { out.add("Obstacle {i + 1}: {obstacle.describe()}\n") }
  out
}

pub fn distance(draft: Draft) -> Text {
  road = draft.road else return ""
  "Distance: {length.in_meters(road.distance)}, so letters are at least {road.min_height} mm high\n"
}

pub fn panels(draft: Draft) -> Text {
  var out = ""
  for i, panel in draft.panels { out.add("Panel {i + 1}: {panel.describe()}\n") }
  out
}

pub fn wording(draft: Draft) -> Text {
  var out = ""
  for i, phrase in draft.phrases {
    out.add(
      "Phrase {i + 1}, importance {phrase.rank}: {phrase.text()}{tag(phrase, draft.panels)}\n"
    )
  }

  for (rank, mm) in in_order(draft.set_heights) {
    out.add("Height of importance {rank}: {mm} mm\n")
  }

  out
}

fn in_order(heights: Map<Rank, Mm>) -> List<(Rank, Mm)> {
  heights.map((rank, mm) => (rank, mm)).sorted()
}

// Names a phrase's panel after two spaces, which no wording has.
fn tag(phrase: Phrase, all: [Panel]) -> Text {
  if all.is_empty() { "" } else { "  [panel {all[phrase.panel].name}]" }
}

pub fn answers(draft: Draft) -> Text {
  "{surface(draft)}{margin(draft)}{obstacles(draft)}{distance(draft)}{panels(draft)}{wording(draft)}"
}

pub fn letters(known: Alphabet) -> Text {
  "The painter has {known.letters.keys().filter(letter => letter != " ").join(" ")}\n"
}

// The wording as it will be painted, and the numbers that were recognized in it.
pub fn spelling(draft: Draft) -> Text {
  var out = "Please read this slowly. It's exactly what will be painted.\n"
  for phrase in draft.phrases { out.add("    {phrase.text()}{tag(phrase, draft.panels)}\n") }
  for phrase in draft.phrases {
    for piece in phrase.pieces() {
      text = alphabet.text_of(phrase.letters[piece.start..piece.end])
      if text.has(' ') { out.add("This stays on one line: {text}\n") }
    }
  }

  out
}

pub fn offer(brief: Brief, layouts: [Layout], shop: Painter) -> Text {
  var out = ""
  for i, found in layouts {
    out.add("Layout {i + 1}\n{sketch.draw(brief, found)}")
    for n, block in found.blocks {
      size = "{block.height} mm, reads from {shop.reach_in_meters(block.height)} m"
      lines = block.lines.map(line => line.text()).join(" | ")
      out.add("  {lines}  ({size}){tag(brief.phrases[n], brief.panels)}\n")
    }
  }

  out
}

// `tallest` is the height at which the wording does fit, if there's one.
pub fn no_fit(brief: Brief, tallest: Mm?, overfull: [Size], shop: Painter) -> Text {
  named = overfull.filter_map(at => brief.panels.get(at))
  blame = named.map(panel => " Panel {panel.name} has too little room.").join("")
  height = tallest
    else return "! The wording doesn't fit, even in the painter's smallest letters.{blame}\n"
  reach = shop.reach_in_meters(height)
  "! The wording doesn't fit in {brief.min_height} mm letters. It fits in {height} mm letters, which read from {reach} m.{blame}\n"
}

// Each reason that a set height can't be given. It's empty if none of them is at fault.
pub fn unmet_heights(brief: Brief, shortages: [Shortage], shop: Painter) -> Text {
  var out = ""
  heights = in_order(brief.set_heights)
  for i, (rank, mm) in heights {
    refused = "! Importance {rank} can't be {mm} mm high"
    if mm < shop.least_height {
      out.add("{refused}, because the painter paints no letter under {shop.least_height} mm.\n")
    } else if mm < brief.min_height {
      reach = shop.reach_in_meters(mm)
      out.add(
        "{refused}, because that reads from only {reach} m. The road needs {brief.min_height} mm.\n"
      )
    }

    if heights[..i].min_by(((_, height)) => height) is some((greater, limit)) and mm > limit {
      out.add(
        "{refused} while importance {greater} is {limit} mm, because a less important phrase is never taller.\n"
      )
    }
  }

  for shortage in shortages { out.add(too_little_room(brief, shortage)) }
  out
}

fn too_little_room(brief: Brief, shortage: Shortage) -> Text {
  Shortage { panel, ranks } = shortage
  place = if brief.panels.is_empty() { "The surface" } else { "Panel {brief.panels[panel].name}" }
  asked = in_order(brief.set_heights)
    .filter(((rank, _)) => ranks.has(rank))
    .map(((rank, mm)) => "importance {rank} at {mm} mm")
  holds_up_another = brief.phrases.any(phrase => {
    phrase.panel == panel
      and not brief.set_heights.has(phrase.rank)
      and ranks.any(rank => phrase.rank < rank)
  })

  why = if holds_up_another { " A more important phrase has to be at least as tall." } else { "" }
  "! {place} has too little room for its wording with {asked.join(" and ")}.{why}\n"
}

pub fn price(confirmed: Layout, rates: Rates) -> Text {
  work = estimate.work_in(confirmed)
  cost = estimate.of(work, rates)
  coats = rates.coats.with_noun("coat", "coats")
  tins = "{cost.tins.with_noun("tin", "tins")} of {rates.tin_ml} ml"
  time = "{cost.minutes / 60} h {cost.minutes % 60} min"
  """
    Paint: {cost.paint_ml} ml for {coats}, so {tins}: GHS {cost.paint}
    Labor: {time} for {work.letters.with_noun("letter", "letters")}: GHS {cost.labor}
    Total: GHS {cost.total}

    """
}

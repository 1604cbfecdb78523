// What the customer reads. Each function returns whole lines.
import ./alphabet { Alphabet }
import ./blame { Advice, Reason, Shortage }
import ./brief { Brief, Draft }
import ./estimate { Rates }
import ./height { SetHeight }
import ./layout { Layout }
import ./length
import ./painter { Painter }
import ./phrase { Phrase }
import ./region { Region }
import ./sketch

pub fn surface(draft: Draft) -> Text {
  if draft.outline is some(shape) { "Surface: {shape.describe()}\n" } else { "" }
}

pub fn margin(draft: Draft) -> Text {
  if draft.margin is some(mm) { "Margin: {mm} mm\n" } else { "" }
}

pub fn obstacles(draft: Draft) -> Text {
  var out = ""
  for i, obstacle in draft.obstacles { out.add("Obstacle {i + 1}: {obstacle.describe()}\n") }
  out
}

pub fn distance(draft: Draft) -> Text {
  road = draft.road else return ""
  "Distance: {length.in_meters(road.distance)}, so letters are at least {road.min_height} mm high\n"
}

pub fn panels(draft: Draft) -> Text {
  var out = ""
  for i, panel in draft.panels { out.add("Panel {i + 1}: {panel.describe()}\n") }
  out
}

pub fn wording(draft: Draft) -> Text {
  var out = ""
  for i, phrase in draft.phrases {
    out.add(
      "Phrase {i + 1}, importance {phrase.rank}: {phrase.text()}{tag(phrase, draft.panels)}\n"
    )
  }

  for asked in height.in_order(draft.set_heights) {
    out.add("Height of importance {asked.rank}: {asked.mm} mm\n")
  }

  out
}

// Names a phrase's panel after two spaces, which no wording has.
fn tag(phrase: Phrase, all: [Region]) -> Text {
  if all.is_empty() { "" } else { "  [panel {all[phrase.panel].name}]" }
}

pub fn answers(draft: Draft) -> Text {
  "{surface(draft)}{margin(draft)}{obstacles(draft)}{distance(draft)}{panels(draft)}{wording(draft)}"
}

pub fn letters(known: Alphabet) -> Text {
  "The painter has {known.letters.keys().filter(letter => letter != " ").join(" ")}\n"
}

// The wording as it will be painted, and the numbers that were recognized in it.
pub fn spelling(draft: Draft) -> Text {
  var out = "Please read this slowly. It's exactly what will be painted.\n"
  for phrase in draft.phrases { out.add("    {phrase.text()}{tag(phrase, draft.panels)}\n") }
  for phrase in draft.phrases {
    for piece in phrase.pieces() {
      text = alphabet.text_of(phrase.letters[piece.start..piece.end])
      if text.has(' ') { out.add("This stays on one line: {text}\n") }
    }
  }

  out
}

pub fn offer(brief: Brief, layouts: [Layout], shop: Painter) -> Text {
  var out = ""
  for i, found in layouts {
    out.add("Layout {i + 1}\n{sketch.draw(brief, found)}")
    for n, block in found.blocks {
      size = "{block.height} mm, reads from {shop.reach_in_meters(block.height)} m"
      lines = block.lines.map(line => line.text()).join(" | ")
      out.add("  {lines}  ({size}){tag(brief.phrases[n], brief.panels)}\n")
    }
  }

  out
}

// One reason that there's no layout.
pub fn reason(why: Reason, brief: Brief, shop: Painter) -> Text {
  sentences = match why {
    :unpaintable(asked) =>
      "{refused(asked)}, because the painter paints no letter under {shop.least_height} mm."
    :unreadable(asked) => "{refused(asked)}, because that reads from only {shop.reach_in_meters(asked.mm)} m. The road needs {brief.min_height} mm."
    :out_of_order(asked, greater) => "{refused(asked)} while importance {greater.rank} is {greater.mm} mm, because a less important phrase is never taller."
    :too_little_room(shortage) => too_little_room(shortage, brief)
    :no_fit(advice) => no_fit(advice, brief, shop)
  }

  "! {sentences}\n"
}

fn refused(asked: SetHeight) -> Text { "Importance {asked.rank} can't be {asked.mm} mm high" }

fn too_little_room(shortage: Shortage, brief: Brief) -> Text {
  Shortage { panel, blamed, holds_up_another } = shortage
  place = if brief.panels.is_empty() { "The surface" } else { "Panel {brief.panels[panel].name}" }
  named = blamed.map(asked => "importance {asked.rank} at {asked.mm} mm")
  why = if holds_up_another { " A more important phrase has to be at least as tall." } else { "" }
  "{place} has too little room for its wording with {named.join(" and ")}.{why}"
}

fn no_fit(advice: Advice, brief: Brief, shop: Painter) -> Text {
  named = advice.overfull.filter_map(at => brief.panels.get(at))
  full = named.map(panel => " Panel {panel.name} has too little room.").join("")
  mm = advice.tallest
    else return "The wording doesn't fit, even in the painter's smallest letters.{full}"
  reach = shop.reach_in_meters(mm)
  "The wording doesn't fit in {brief.min_height} mm letters. It fits in {mm} mm letters, which read from {reach} m.{full}"
}

pub fn price(confirmed: Layout, rates: Rates) -> Text {
  work = estimate.work_in(confirmed)
  cost = estimate.of(work, rates)
  coats = rates.coats.with_noun("coat", "coats")
  tins = "{cost.tins.with_noun("tin", "tins")} of {rates.tin_ml} ml"
  time = "{cost.minutes / 60} h {cost.minutes % 60} min"
  """
    Paint: {cost.paint_ml} ml for {coats}, so {tins}: GHS {cost.paint}
    Labor: {time} for {work.letters.with_noun("letter", "letters")}: GHS {cost.labor}
    Total: GHS {cost.total}

    """
}

// Decides why an order gets no layout. show.stet only puts the reasons into words.
import ./alphabet { Extent }
import ./brief { Brief }
import ./height { least_height, SetHeight }
import ./length { Mm }
import ./painter { Painter }
import ./search
import ./section { all_fit, Section, sections_of }
import ./room

pub type Reason =
  | unpaintable(SetHeight)
  | unreadable(SetHeight)
  | out_of_order(SetHeight, SetHeight)  // a lesser importance's, and a greater one's that's lower
  | too_little_room(Shortage)
  | no_fit(Advice)

// A panel with too little room for these set heights. Here and in `Advice`, a surface with no
// panels counts as panel 0.
pub data Shortage {
  panel: Size,
  blamed: List<SetHeight>,
  holds_up_another: Bool,  // whether a phrase here with no set height has to match one of them
}

// The greatest height at which all of the wording fits, and the panels whose phrases don't at the
// least readable one.
pub data Advice { tallest: Mm?, overfull: List<Size> }

// Where the wording could be read from, if no height were set.
type Reach =
  | the_road
  | nearer(Mm)  // the least height at the distance that's suggested
  | nowhere

// Returns at least one reason, in the order that the customer is told them.
pub fn why_no_layout(brief: Brief, shop: Painter) -> List<Reason> {
  advice = advise(brief, shop.line_gap, shop.least_height)
  no_fit: List<Reason> = [:no_fit(advice)]
  if brief.set_heights.is_empty() { return no_fit }

  sections = sections_of(brief, shop.line_gap, room.grain_for(brief))
  reach = advice.reach(brief, shop)

  // No height is blamed if going nearer is enough.
  if reach is :nearer(min_height) and search.has_layout(Brief { ..brief, min_height }, sections) {
    return no_fit
  }

  // Nor is one blamed for a panel that's overfull anyway, which is judged from nearer.
  named = conflicts(brief, shop) + sections.filter_map(section => match reach {
    :nearer(min_height) if advice.overfull.has(section.panel) =>
      shortage(section, min_height, brief)
    else => shortage(section, brief.min_height, brief)
  })

  // Wording that reads from the road needs no advice, unless there's nothing else to say.
  if reach is :the_road and not named.is_empty() { named } else { named + no_fit }
}

// ## The wording by itself

// Tries heights from `least` up. It works in rows, as an order with no height set does, so that
// it's still good advice if the customer hands them back.
fn advise(brief: Brief, line_gap: Extent, least: Mm) -> Advice {
  sections = sections_of(brief, line_gap, :rows)
  tallest = search.largest(least, brief.outline.height, mm => {
    all_fit(sections, List.filled(brief.phrases.size, mm))
  })

  overfull = sections.filter_map(section => {
    if holds(section, brief.min_height, []) { none } else { section.panel }
  })

  Advice { tallest, overfull }
}

fn Advice.reach(self, brief: Brief, shop: Painter) -> Reach {
  mm = @tallest else return :nowhere
  if mm >= brief.min_height { return :the_road }
  :nearer(shop.readable_at_reach(mm) else return :nowhere)
}

// ## The set heights

// What's wrong with each set height, however much room there is.
fn conflicts(brief: Brief, shop: Painter) -> List<Reason> {
  var reasons = List<Reason>()
  for asked in height.in_order(brief.set_heights) {
    if asked.is_too_small(brief) {
      reasons.push(
        if asked.mm < shop.least_height { :unpaintable(asked) } else { :unreadable(asked) }
      )
    }

    if asked.upstaged(brief) is some(greater) { reasons.push(:out_of_order(asked, greater)) }
  }

  reasons
}

// Returns none unless the set heights leave too little room in this section.
fn shortage(section: Section, min_height: Mm, brief: Brief) -> Reason? {
  blamed = blamed_in(section, min_height, height.in_order(brief.set_heights))
  if blamed.is_empty() { return none }

  holds_up_another = section.ranks().any(rank => {
    not brief.set_heights.has(rank) and blamed.any(asked => asked.holds_up(rank))
  })

  :too_little_room(Shortage { panel: section.panel, blamed, holds_up_another })
}

// The set heights that don't fit here even alone, or else all that fail to fit together.
fn blamed_in(section: Section, min_height: Mm, set_heights: [SetHeight]) -> List<SetHeight> {
  if holds(section, min_height, set_heights) { return [] }

  alone = set_heights.filter(asked => {
    not bearing(section, min_height, [asked]).is_empty() and not holds(section, min_height, [asked])
  })

  if alone.is_empty() { bearing(section, min_height, set_heights) } else { alone }
}

// A height bears on a section if it's the least that one of the phrases there can have.
fn bearing(section: Section, min_height: Mm, set_heights: [SetHeight]) -> List<SetHeight> {
  set_heights.filter(asked => section.ranks().any(rank => {
    asked.holds_up(rank) and least_height(rank, min_height, set_heights) == asked.mm
  }))
}

// Whether a section's phrases fit at their least heights. Unlike the search, this doesn't try them
// a millimeter taller.
fn holds(section: Section, min_height: Mm, set_heights: [SetHeight]) -> Bool {
  section.fits(section.ranks().map(rank => least_height(rank, min_height, set_heights)))
}

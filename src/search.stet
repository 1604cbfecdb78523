// Tries letter heights. Phrases of one rank share a height, whichever panels they're in, and each
// later rank is a step smaller, but never too small to read from the road. A rank whose height is
// set has just that height, and holds the earlier ranks up to it.
//
// `heights` has one for each phrase, in order. The customer's own are the brief's `set_heights`.
import ./alphabet { Extent }
import ./brief { Brief }
import ./height { least_height }
import ./layout { Layout }
import ./length { Mm }
import ./phrase { Rank }
import ./room
import ./section { all_fit, lay_out, Section, sections_of }

// `step` is a rank's height, as a percentage of the rank before it.
table Style | step: Int | breaks_phrases: Bool {
  balanced  | 70        | true
  bold      | 45        | true
  unbroken  | 60        | false
}

// Returns a layout in each style that fits, without repeats. It's empty if the wording doesn't fit
// even with every phrase at its least height, or if a set height is below that.
pub fn propose(brief: Brief, line_gap: Extent) -> List<Layout> {
  var sections = sections_of(brief, line_gap, room.grain_for(brief))
  var layouts = List<Layout>()
  for style in Style.all {
    for edit section in sections { section.allow_breaks(style.breaks_phrases) }
    heights = largest_heights(style, brief, sections) else continue
    layouts.push_unique(lay_out(sections, heights))
  }

  layouts
}

// Whether `propose` would return any, without the work of making them large.
pub fn has_layout(brief: Brief, sections: [Section]) -> Bool {
  starting_heights(brief, sections) is not none
}

// Makes the phrases as large as this style and their room allow.
fn largest_heights(style: Style, brief: Brief, sections: [Section]) -> List<Mm>? {
  ranks = Set.of(brief.phrases.map(phrase => phrase.rank)).keys().sorted()
  var heights = try starting_heights(brief, sections)

  // The first rank leads all of the others. Then each set one leads those after it, so that they
  // can come within a step of it, however little room the first had.
  for first, leader in ranks {
    if first > 0 and not brief.set_heights.has(leader) { continue }

    // They all grow together at first. Then the last is left behind, and so on, so that a long
    // telephone number or a cramped panel doesn't hold down the name.
    var top = brief.min_height
    for last in reverse first..ranks.size {
      if brief.set_heights.has(ranks[last]) { continue }
      growing = ranks[first..last + 1]
      before = copy heights
      top = try largest(top, brief.outline.height, tried => {
        all_fit(sections, grown(before, brief, growing, tried, style))
      })

      heights = grown(before, brief, growing, top, style)
    }
  }

  heights
}

// The first heights that fit, of those that the phrases may grow from.
fn starting_heights(brief: Brief, sections: [Section]) -> List<Mm>? {
  set_heights = height.in_order(brief.set_heights)
  if not set_heights.all(asked => asked.is_allowed(brief)) { return none }

  least = brief.phrases.map(phrase => least_height(phrase.rank, brief.min_height, set_heights))
  choices: List<List<Mm>> = match room.grain_for(brief) {
    :rows => [least]
    :millimeters => with_extra_millimeters(least, brief)
  }

  choices.first_where(heights => all_fit(sections, heights))
}

// Returns `least`, and then each way to add a millimeter to ranks that aren't set and still keep
// the ranks in order. Overlaps are rounded, so a line can be narrower when it's that much taller.
//
// A run of n such ranks with no set one between them has n + 1 ways, and the runs multiply. With
// nine ranks that's at most 36 in all, as when 3 and 6 are set.
fn with_extra_millimeters(least: [Mm], brief: Brief) -> List<List<Mm>> {
  var found: List<List<Mm>> = [copy least]
  for i, phrase in brief.phrases {
    taller = Mm.of(least[i] + 1) else continue
    if brief.set_heights.any((rank, mm) => rank <= phrase.rank and mm < taller) { continue }
    for start in copy found {
      found.push_unique(List.filled_by(start.size, k => {
        if brief.phrases[k].rank <= phrase.rank { max(start[k], taller) } else { start[k] }
      }))
    }
  }

  found
}

// Raises these ranks, so that the first is `top` high and each other is a step smaller. No rank's
// share is more than its set height, so a set height stays as it is.
fn grown(take heights: List<Mm>, brief: Brief, ranks: [Rank], top: Mm, style: Style) -> List<Mm> {
  var share = top
  for rank in ranks {
    if brief.set_heights.get(rank) is some(mm) { share = min(share, mm) }
    for i, phrase in brief.phrases {
      if phrase.rank == rank { heights[i] = max(heights[i], share) }
    }

    share = Mm(share * style.step / 100)
  }

  heights
}

// The largest height that fits, supposing that any smaller one does too. Only a height that has
// been tried is returned.
pub fn largest(least: Mm, most: Mm, fits: fn(Mm) -> Bool) -> Mm? {
  if not fits(least) { return none }
  var low = least, high = most
  while low < high {
    middle = Mm((low + high + 1) / 2)
    if fits(middle) { low = middle } else { high = Mm(middle - 1) }
  }

  low
}

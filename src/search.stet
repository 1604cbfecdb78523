// Tries letter heights. Phrases of one rank share a height, whichever panels they're in, and each
// later rank is a step smaller, but never too small to read from the road.
import ./alphabet { Extent }
import ./brief { Brief }
import ./layout { Block, Layout }
import ./length { Mm }
import ./phrase { Piece }
import ./room { Room }
import ./stack { Part, Strip }

// `step` is a rank's height, as a percentage of the rank before it.
table Style | step: Int | breaks_phrases: Bool {
  balanced  | 70        | true
  bold      | 45        | true
  unbroken  | 60        | false
}

// The phrases from `start` up to `end`, which share a panel or a surface that has none.
data Section { panel: Size, start: Size, end: Size, space: Room? }

// Returns a layout in each style that fits, without repeats. It's empty if the wording doesn't fit
// even with every phrase at the least readable height.
pub fn propose(brief: Brief, line_gap: Extent) -> List<Layout> {
  sections = sections_of(brief)
  var layouts = List<Layout>()
  for style in Style.all {
    if in_style(brief, sections, line_gap, style) is some(found) { layouts.push_unique(found) }
  }

  layouts
}

// The greatest height, from `least` up, at which all of the wording fits.
pub fn tallest_even_height(brief: Brief, line_gap: Extent, least: Mm) -> Mm? {
  sections = sections_of(brief)
  parts = parts_of(brief, :balanced)
  largest(least, brief.outline.height, height => {
    all_fit(sections, parts, List.filled(parts.size, height), line_gap)
  })
}

// The names of the panels whose phrases don't fit at the least readable height.
pub fn overfull_panels(brief: Brief, line_gap: Extent) -> List<Text> {
  if brief.panels.is_empty() { return [] }
  parts = parts_of(brief, :balanced)
  heights = List.filled(parts.size, brief.min_height)
  var names = List<Text>()
  for section in sections_of(brief) {
    if section.pack(parts, heights, line_gap) is none {
      names.push(brief.panels[section.panel].name)
    }
  }

  names
}

fn in_style(brief: Brief, sections: [Section], line_gap: Extent, style: Style) -> Layout? {
  parts = parts_of(brief, style)
  ranks = Set.of(brief.phrases.map(phrase => phrase.rank)).keys().sorted()
  levels = brief.phrases.map(phrase => ranks.count(rank => rank < phrase.rank))

  // All of the levels grow together at first. Then the last is left behind, and so on, so that a
  // long telephone number or a cramped panel doesn't hold down the name.
  var heights = List.filled(parts.size, brief.min_height), top = brief.min_height
  for growing in reverse 1..=ranks.size {
    before = copy heights
    top = try largest(top, brief.outline.height, tried => {
      all_fit(sections, parts, grown(before, levels, growing, tried, style), line_gap)
    })

    heights = grown(before, levels, growing, top, style)
  }

  Layout { blocks: sections.flat_map(section => section.place(brief, parts, heights, line_gap)) }
}

// An empty panel has no section, so it can't be too small.
fn sections_of(brief: Brief) -> List<Section> {
  var sections = List<Section>()
  for run in brief.phrases.chunks_by(phrase => phrase.panel) {
    panel = run[0].panel
    start: Size = sections.last()?.end else 0
    space = room.of(brief, brief.area(panel))
    sections.push(Section { panel, start, end: start + run.size, space })
  }

  sections
}

fn all_fit(sections: [Section], parts: [Part], heights: [Mm], line_gap: Extent) -> Bool {
  sections.all(section => section.pack(parts, heights, line_gap) is not none)
}

// `parts` and `heights` are those of the whole sign, here and in `place`.
fn Section.pack(self, parts: [Part], heights: [Mm], line_gap: Extent) -> List<Strip>? {
  stack.pack(try @space, parts[@start..@end], heights[@start..@end], line_gap)
}

fn Section.place(
  self,
  brief: Brief,
  parts: [Part],
  heights: [Mm],
  line_gap: Extent,
) -> List<Block> {
  strips = @pack(parts, heights, line_gap) else panic("these heights were tried")
  space = @space else panic("lines were packed into it")
  area = brief.area(@panel)
  middle = (area.left + area.right) / 2
  stack.place(space, parts[@start..@end], heights[@start..@end], strips, middle).blocks
}

fn parts_of(brief: Brief, style: Style) -> List<Part> {
  brief.phrases.map(phrase => {
    whole: List<Piece> = [Piece { start: 0, end: phrase.letters.size }]
    Part { phrase, pieces: if style.breaks_phrases { phrase.pieces() } else { whole } }
  })
}

// Raises the first `growing` levels, so that the most important one is `top` high.
fn grown(heights: [Mm], levels: [Int], growing: Int, top: Mm, style: Style) -> List<Mm> {
  List.filled_by(heights.size, i => {
    var share = top
    for _ in 0..levels[i] { share = Mm(share * style.step / 100) }
    if levels[i] < growing { max(heights[i], share) } else { heights[i] }
  })
}

// The largest height that fits, supposing that any smaller one does too. Only a height that has
// been tried is returned.
fn largest(least: Mm, most: Mm, fits: fn(Mm) -> Bool) -> Mm? {
  if not fits(least) { return none }
  var low = least, high = most
  while low < high {
    middle = Mm((low + high + 1) / 2)
    if fits(middle) { low = middle } else { high = Mm(middle - 1) }
  }

  low
}

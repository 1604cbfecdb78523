// Tries letter heights. Phrases of one rank share a height, and each later rank is a step smaller,
// but never too small to read from the road.
import ./alphabet { Extent }
import ./brief { Brief }
import ./layout { Layout }
import ./length { Mm }
import ./phrase { Piece }
import ./room { Room }
import ./stack { Part }

// `step` is a rank's height, as a percentage of the rank before it.
table Style | step: Int | breaks_phrases: Bool {
  balanced  | 70        | true
  bold      | 45        | true
  unbroken  | 60        | false
}

// Returns a layout in each style that fits, without repeats. It's empty if the wording doesn't fit
// even with every phrase at the least readable height.
pub fn propose(brief: Brief, line_gap: Extent) -> List<Layout> {
  space = room.of(brief) else return []
  var layouts = List<Layout>()
  for style in Style.all {
    if in_style(brief, space, line_gap, style) is some(found) { layouts.push_unique(found) }
  }

  layouts
}

// The greatest height, from `least` up, at which all of the wording fits.
pub fn tallest_even_height(brief: Brief, line_gap: Extent, least: Mm) -> Mm? {
  space = try room.of(brief)
  parts = parts_of(brief, :balanced)
  largest(least, brief.outline.height, height => {
    stack.pack(space, parts, List.filled(parts.size, height), line_gap) is not none
  })
}

fn in_style(brief: Brief, space: Room, line_gap: Extent, style: Style) -> Layout? {
  parts = parts_of(brief, style)
  ranks = Set.of(brief.phrases.map(phrase => phrase.rank)).keys().sorted()
  levels = brief.phrases.map(phrase => ranks.count(rank => rank < phrase.rank))

  // All of the levels grow together at first. Then the last is left behind, and so on, so that a
  // long telephone number doesn't hold down the name above it.
  var heights = List.filled(parts.size, brief.min_height), top = brief.min_height
  for growing in reverse 1..=ranks.size {
    before = copy heights
    top = try largest(top, brief.outline.height, tried => {
      stack.pack(space, parts, grown(before, levels, growing, tried, style), line_gap) is not none
    })

    heights = grown(before, levels, growing, top, style)
  }

  strips = stack.pack(space, parts, heights, line_gap) else panic("these heights were tried")
  stack.place(space, parts, heights, strips, brief.outline.width / 2)
}

fn parts_of(brief: Brief, style: Style) -> List<Part> {
  brief.phrases.map(phrase => {
    whole: List<Piece> = [Piece { start: 0, end: phrase.letters.size }]
    Part { phrase, pieces: if style.breaks_phrases { phrase.pieces() } else { whole } }
  })
}

// Raises the first `growing` levels, so that the most important one is `top` high.
fn grown(heights: [Mm], levels: [Int], growing: Int, top: Mm, style: Style) -> List<Mm> {
  List.filled_by(heights.size, i => {
    var share = top
    for _ in 0..levels[i] { share = Mm(share * style.step / 100) }
    if levels[i] < growing { max(heights[i], share) } else { heights[i] }
  })
}

// The largest height that fits, supposing that any smaller one does too. Only a height that has
// been tried is returned.
fn largest(least: Mm, most: Mm, fits: fn(Mm) -> Bool) -> Mm? {
  if not fits(least) { return none }
  var low = least, high = most
  while low < high {
    middle = Mm((low + high + 1) / 2)
    if fits(middle) { low = middle } else { high = Mm(middle - 1) }
  }

  low
}

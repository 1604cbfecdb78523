// What must never happen to an order or its sign, said without the code's own tests.
//
// A promise is something that a customer relies on, and README.md gives it in their words. A step
// is only proved on the way to a promise, and a term is a word that either one is written in.
import ./alphabet { Letter }
import ./brief { Brief, Draft }
import ./geometry { Edge, Rect }
import ./layout { Block, Line, Mark }
import ./outline { Outline }
import ./phrase { Phrase, Rank }
import ./region { Region }
import ./road { Road }

// ## Promises about the answers
// `record`, in dialogue.stet, is proved to keep these. The two that compare an order before and
// after an answer leave out the answers that are meant to change the wording or a height.

// Each obstacle starts within the surface's width and height, once those are known.
pub spec fn strands_no_obstacle(draft: Draft) -> Bool {
  if draft.outline is some(shape) {
    every obstacle in draft.obstacles {
      obstacle.left < shape.width and obstacle.top < shape.height
    }
  }
}

// Each panel is within the surface's width and height, once those are known, and is wholly below
// or to the right of each earlier one. No two have one name.
pub spec fn misplaces_no_panel(draft: Draft) -> Bool {
  every i, panel in draft.panels {
    (if draft.outline is some(shape) {
      panel.left + panel.width <= shape.width and panel.top + panel.height <= shape.height
    })
      and every j in 0..i {
        earlier = draft.panels[j]
        earlier.name != panel.name
          and (earlier.top + earlier.height <= panel.top
            or earlier.left + earlier.width <= panel.left)
      }
  }
}

// If there are panels, each phrase is in one, and none is in an earlier panel than a phrase before
// it.
pub spec fn misplaces_no_phrase(draft: Draft) -> Bool {
  every i, phrase in draft.phrases {
    phrase.panel < max(draft.panels.size, 1)
      and every j in 0..i { draft.phrases[j].panel <= phrase.panel }
  }
}

// The phrases are the same but for their panels.
pub spec fn says_the_same(phrases: [Phrase], before: [Phrase]) -> Bool {
  phrases.size == before.size and every i, phrase in phrases {
    phrase.rank == before[i].rank and phrase.letters == before[i].letters
  }
}

// No height outlives the last phrase of its importance, to surprise a later one.
pub spec fn strands_no_height(draft: Draft) -> Bool {
  every rank: Rank {
    not draft.set_heights.has(rank) or is_in_use(rank, draft.phrases)
  }
}

// Each importance that a phrase has is set as it was before, or is still left to the search.
pub spec fn keeps_heights(draft: Draft, before: Draft) -> Bool {
  every phrase in draft.phrases {
    draft.set_heights.get(phrase.rank) == before.set_heights.get(phrase.rank)
  }
}

// ## A term for the answers

spec fn is_in_use(rank: Rank, phrases: [Phrase]) -> Bool {
  any phrase in phrases { phrase.rank == rank }
}

// ## Promises about a layout
// Whatever passes `rules.hold` is proved to keep these. The proof of `reads_from` also takes the
// order's road, so that one is claimed of an Order.

// Every letter of the phrase is on some line. Only a space may be left out.
pub spec fn loses_no_letter(block: Block, phrase: Phrase) -> Bool {
  every at, letter in phrase.letters {
    letter.text == " "
      or any line in block.lines { line.start <= at < line.start + line.marks.size }
  }
}

// Each line is a stretch of the phrase, and comes after the stretch on the line above.
pub spec fn adds_no_letter(block: Block, phrase: Phrase) -> Bool {
  every n, line in block.lines {
    line.start + line.marks.size <= phrase.letters.size
      and (n == 0 or block.lines[n - 1].start + block.lines[n - 1].marks.size < line.start)
      and every i, mark in line.marks { mark.letter == phrase.letters[line.start + i] }
  }
}

// Each letter begins and ends to the right of all that come before it in its line.
pub spec fn reads_rightward(block: Block) -> Bool {
  every line in block.lines {
    every i, later in line.marks {
      every k in 0..i {
        line.marks[k].rect.left < later.rect.left and line.marks[k].rect.right < later.rect.right
      }
    }
  }
}

// Someone who reads the panels as they're listed, each from top to bottom, meets the lines in the
// order of the wording. With no panels, each line is below all that come before it.
pub spec fn reads_in_order(blocks: [Block], brief: Brief) -> Bool {
  blocks.size == brief.phrases.size and every i, block in blocks {
    panel = brief.phrases[i].panel
    every n, line in block.lines {
      (every k in 0..n { is_above(block.lines[k], line) }) and every j in 0..i {
        every earlier in blocks[j].lines {
          if brief.panels.is_empty() or brief.phrases[j].panel == panel {
            is_above(earlier, line)
          } else {
            brief.phrases[j].panel < panel
              and (is_above(earlier, line) or is_left_of(earlier, line))
          }
        }
      }
    }
  }
}

// No line begins partway through a telephone number.
pub spec fn breaks_no_number(block: Block, phrase: Phrase) -> Bool {
  letters = as_dialed(phrase.letters)
  every line in block.lines {
    every first in 0..line.start {
      every last in line.start..letters.size { not is_number(letters, first, last) }
    }
  }
}

// A phrase with too few digits for two numbers isn't broken at a slash between them either.
pub spec fn breaks_no_lone_number(block: Block, phrase: Phrase) -> Bool {
  letters = as_dialed(phrase.letters)
  digits_in(letters) >= 18 or every line in block.lines {
    every first in 0..line.start {
      every last in line.start..letters.size { not looks_like_number(letters, first, last) }
    }
  }
}

// No letter comes within the margin of an obstacle or an edge.
pub spec fn paints_only_clear_places(block: Block, brief: Brief) -> Bool {
  every line in block.lines {
    every mark in line.marks {
      (every obstacle in brief.obstacles { keeps_off(mark.rect, brief.margin, obstacle) })
        and every edge in brief.outline.edges { keeps_away(mark.rect, brief.margin, edge) }
    }
  }
}

// Every letter is on the surface with its margin, and so isn't beside it or in a notch.
pub spec fn paints_only_the_surface(block: Block, brief: Brief) -> Bool {
  every line in block.lines {
    every mark in line.marks { stays_on(mark.rect, brief.margin, brief.outline) }
  }
}

// If there are panels, every letter is in its phrase's own, and keeps the margin from its edges.
pub spec fn paints_only_its_panel(block: Block, phrase: Phrase, brief: Brief) -> Bool {
  if brief.panels.is_empty() { return true }
  panel = brief.panels.get(phrase.panel) else return false
  every line in block.lines {
    every mark in line.marks {
      mark.rect.left - panel.left >= brief.margin
        and mark.rect.top - panel.top >= brief.margin
        and panel.left + panel.width - mark.rect.right >= brief.margin
        and panel.top + panel.height - mark.rect.bottom >= brief.margin
    }
  }
}

// Each letter stands on its line's baseline at the block's height, with the painter's own width,
// accent, tail and gap. So the heights that are quoted are those that are chalked.
pub spec fn distorts_no_letter(block: Block) -> Bool {
  every line in block.lines {
    every i, mark in line.marks {
      glyph = mark.letter.glyph
      mark.rect.top == line.baseline - block.height - scaled(glyph.rise, block.height)
        and mark.rect.bottom == line.baseline + scaled(glyph.drop, block.height)
        and mark.rect.right == mark.rect.left + scaled(glyph.width, block.height)
        and (i == 0
          or mark.rect.left == line.marks[i - 1].rect.right + scaled(mark.letter.gap, block.height))
    }
  }
}

// Every letter has the painter's height for each meter of the distance that the customer gave. An
// accent or a tail doesn't make a letter easier to read, so it isn't counted.
pub spec fn reads_from(road: Road, blocks: [Block]) -> Bool {
  every block in blocks {
    every line in block.lines {
      every mark in line.marks {
        body_height(mark, block) * 1_000 >= road.distance * road.mm_per_meter
      }
    }
  }
}

// If a height is set for the phrase's importance, it's the one that's quoted and chalked.
pub spec fn changes_no_set_height(block: Block, phrase: Phrase, brief: Brief) -> Bool {
  if brief.set_heights.get(phrase.rank) is some(height) {
    block.height == height and every line in block.lines {
      every mark in line.marks { body_height(mark, block) == height }
    }
  }
}

// No letter is chalked taller than any letter of a more important phrase.
pub spec fn upstages_no_letter(blocks: [Block], phrases: [Phrase]) -> Bool {
  blocks.size == phrases.size and every i, lesser in blocks {
    every j, greater in blocks {
      if phrases[i].rank > phrases[j].rank { is_no_taller(lesser, greater) }
    }
  }
}

// Phrases of equal importance have one height.
pub spec fn favors_no_equal(blocks: [Block], phrases: [Phrase]) -> Bool {
  blocks.size == phrases.size and every i, one in blocks {
    every j, other in blocks {
      if phrases[i].rank == phrases[j].rank { one.height == other.height }
    }
  }
}

// ## Steps toward the promises about a layout

// Toward `reads_in_order`, for one panel: each of its lines is wholly below all that come before it
// there, in any phrase.
pub spec fn reads_downward(blocks: [Block], phrases: [Phrase], panel: Int) -> Bool {
  blocks.size == phrases.size and every i, block in blocks {
    phrases[i].panel != panel or every n, line in block.lines {
      (every k in 0..n { is_above(block.lines[k], line) }) and every j in 0..i {
        phrases[j].panel != panel or every earlier in blocks[j].lines { is_above(earlier, line) }
      }
    }
  }
}

// Toward `paints_only_clear_places`: no square millimeter of this obstacle is in this letter or its
// margin.
pub spec fn keeps_off(letter: Rect, margin: Int, obstacle: Region) -> Bool {
  every x in obstacle.left..obstacle.left + obstacle.width {
    every y in obstacle.top..obstacle.top + obstacle.height {
      not (letter.left - margin <= x < letter.right + margin
        and letter.top - margin <= y < letter.bottom + margin)
    }
  }
}

// Toward `paints_only_clear_places`: no point of this edge is in this letter or its margin.
pub spec fn keeps_away(letter: Rect, margin: Int, edge: Edge) -> Bool {
  every a: Int {
    every b: Int {
      not (a >= 0 and b >= 0 and a + b > 0 and is_within(letter, margin, edge, a, b))
    }
  }
}

// Toward `paints_only_the_surface`: this letter is on it, both by the width and height that the
// customer was told, and by the outline's edges.
pub spec fn stays_on(letter: Rect, margin: Int, shape: Outline) -> Bool {
  letter.left >= margin
    and letter.top >= margin
    and letter.right <= shape.width - margin
    and letter.bottom <= shape.height - margin
    and every x in letter.left - margin..letter.right + margin {
      every y in letter.top - margin..letter.bottom + margin { is_inside(shape.edges, x, y) }
    }
}

// Toward `reads_from`: every letter has the least height that was worked out for the road.
pub spec fn is_readable(block: Block, brief: Brief) -> Bool {
  every line in block.lines {
    every mark in line.marks { body_height(mark, block) >= brief.min_height }
  }
}

// Toward `upstages_no_letter`, by the heights that are quoted and not yet those that are chalked: a
// phrase that's taller than another is at least as important.
pub spec fn upstages_nothing(blocks: [Block], phrases: [Phrase]) -> Bool {
  blocks.size == phrases.size and every i, taller in blocks {
    every j, shorter in blocks {
      if taller.height > shorter.height { phrases[i].rank <= phrases[j].rank }
    }
  }
}

// ## Terms for a layout

pub spec fn is_left_of(first: Line, second: Line) -> Bool {
  every a in first.marks {
    every b in second.marks { a.rect.right <= b.rect.left }
  }
}

pub spec fn is_above(upper: Line, lower: Line) -> Bool {
  every a in upper.marks {
    every b in lower.marks { a.rect.bottom <= b.rect.top }
  }
}

// A square millimeter is inside an outline if a walk to the left from its center crosses an odd
// number of edges. That walk is between two whole millimeters, so it never meets a corner.
pub spec fn is_inside(edges: [Edge], x: Int, y: Int) -> Bool {
  edges.count(edge => is_met(edge, x, y)) % 2 == 1
}

pub spec fn is_met(edge: Edge, x: Int, y: Int) -> Bool {
  // These are how far above or below the walk each end is, in half millimeters.
  a = (2 * y + 1 - 2 * edge.from.y).abs()
  b = (2 * y + 1 - 2 * edge.to.y).abs()
  (edge.from.y <= y) != (edge.to.y <= y)
    and 2 * (b * edge.from.x + a * edge.to.x) < (2 * x + 1) * (a + b)
}

// This is about the point that's `b / (a + b)` of the way along the edge.
pub spec fn is_within(letter: Rect, margin: Int, edge: Edge, a: Int, b: Int) -> Bool {
  (letter.left - margin) * (a + b)
      < a * edge.from.x + b * edge.to.x
      < (letter.right + margin) * (a + b)
    and (letter.top - margin) * (a + b)
      < a * edge.from.y + b * edge.to.y
      < (letter.bottom + margin) * (a + b)
}

// So many thousandths of a height, rounded up to a millimeter.
spec fn scaled(thousandths: Int, height: Int) -> Int {
  (thousandths * height + 999).floor_div(1_000)
}

// The height of the rectangle that's chalked, less any accent or tail.
spec fn body_height(mark: Mark, block: Block) -> Int {
  mark.rect.bottom
    - mark.rect.top
    - scaled(mark.letter.glyph.rise, block.height)
    - scaled(mark.letter.glyph.drop, block.height)
}

spec fn is_no_taller(lesser: Block, greater: Block) -> Bool {
  every line in lesser.lines {
    every other in greater.lines {
      every small in line.marks {
        every large in other.marks { body_height(small, lesser) <= body_height(large, greater) }
      }
    }
  }
}

// ## Terms that define a telephone number
// `breaks_no_number` and `breaks_no_lone_number` are written in these, and phone.stet is proved to
// find every number that they define.

// The letters as someone reads them who's going to dial.
pub spec fn as_dialed(letters: [Letter]) -> [Letter] {
  range_list(0, letters.size).map(at => {
    if stands_for_zero(letters, at) { Letter { ..letters[at], text: "0" } } else { letters[at] }
  })
}

// This letter is an O, and so are any that are between it and some digit.
pub spec fn stands_for_zero(letters: [Letter], at: Int) -> Bool {
  0 <= at < letters.size and letters[at].text is "O" | "o" and any digit in 0..letters.size {
    is_numeral(letters[digit].text)
      and every k in min(at, digit) + 1..max(at, digit) { letters[k].text is "O" | "o" }
  }
}

// The letters from `first` through `last` are written as a telephone number, or a part of one.
pub spec fn is_number(letters: [Letter], first: Int, last: Int) -> Bool {
  looks_like_number(letters, first, last) and every at in first..=last {
    letters[at].text != "/" or not is_between_numbers(letters, at)
  }
}

// These letters are digits and what people write around digits, with any slashes.
pub spec fn looks_like_number(letters: [Letter], first: Int, last: Int) -> Bool {
  0 <= first <= last < letters.size
    and (is_numeral(letters[first].text) or letters[first].text is "+" | "(" | "[" | "\{")
    and (is_numeral(letters[last].text) or letters[last].text is ")" | "]" | "}")
    and every at in first..=last { goes_in_number(letters[at].text) or letters[at].text == "/" }
}

// A whole number ends before `at`, and one that begins with 0 or a plus comes after it.
pub spec fn is_between_numbers(letters: [Letter], at: Int) -> Bool {
  0 <= at < letters.size
    and (any start in 0..at { is_whole_number(letters, start, at) })
    and (any end in at + 1..=letters.size { is_whole_number(letters, at + 1, end) })
    and any lead in at + 1..letters.size {
      letters[lead].text is "0" | "+"
        and every k in at + 1..lead { not is_numeral(letters[k].text) }
    }
}

pub spec fn is_whole_number(letters: [Letter], start: Int, end: Int) -> Bool {
  0 <= start <= end <= letters.size
    and digits_in(letters[start..end]) >= 9
    and every at in start..end { goes_in_number(letters[at].text) }
}

pub spec fn digits_in(letters: [Letter]) -> Int { letters.count(letter => is_numeral(letter.text)) }

spec fn goes_in_number(text: Str) -> Bool {
  is_numeral(text)
    or text is "(" | ")" | "[" | "]" | "\{" | "}"
    or text is " " | "." | "+" | "-" | "–" | "—"
    or text is "\u{2010}" | "\u{2011}" | "\u{2012}" | "\u{2015}" | "\u{2212}"
    or text is ":" | "*" | "★" | "☆" | "•" | "·" | "∙" | "●" | "◦" | "‣" | "⁃"
}

spec fn is_numeral(text: Str) -> Bool { text.size == 1 and '0' <= text[0] <= '9' }

// Says whether an order fits on a rectangle, slowly and in plain millimeters. It has none of the
// search's rows or spans, and tries every choice of line breaks.
import ./customers { Request }
import ./geometry { Rect }
import ./layout
import ./length { Mm }
import ./painter { Painter }
import ./phrase { Phrase, Piece }

// A phrase at its height, and what its lines need above and below.
data Sized { phrase: Phrase, height: Mm, with_accents_and_tails: Int, gap: Int }

// Whether the lines fit, with each phrase as short as the road and the set heights allow. An
// importance that isn't set may also be a millimeter taller.
pub fn fits(request: Request, shop: Painter) -> Bool {
  readable = max(request.meters * shop.mm_per_meter, shop.least_height)
  var choices: List<Map<Int, Int>> = [request.heights]
  for rank in Set.of(request.phrases.map(wording => wording.rank)) {
    if request.heights.has(rank) { continue }
    held_up = request.heights.filter((other, _) => other > rank).values().max() else 0
    least = max(readable, held_up)
    choices = choices.flat_map(chosen => [least, least + 1].map(mm => {
      Map.of_pairs(chosen.map((other, height) => (other, height)) + [(rank, mm)])
    }))
  }

  choices.any(chosen => {
    chosen.all((rank, mm) => chosen.all((other, height) => other >= rank or height >= mm))
      and fits_at(request, shop, chosen)
  })
}

fn fits_at(request: Request, shop: Painter, heights: Map<Int, Int>) -> Bool {
  surface = Rect { left: 0, top: 0, right: request.width, bottom: request.height }
  obstacles = request.obstacles.map(box => box.grown(request.margin))
  var bottom = 0, gap_above = 0
  for i, wording in request.phrases {
    area = match wording.panel {
      some(name) => request.panels.get(name) else panic("there's no panel {name}")
      none => surface
    }

    inner = area.grown(-request.margin)
    typed = "{wording.rank} {wording.parts.join(" ")}"
    height = heights.get(wording.rank) else panic("each importance has a height")
    sized = at_height(phrase.read(typed.words().list(), shop.alphabet), Mm(height), shop)
    is_first = i == 0 or request.phrases[i - 1].panel != wording.panel
    top = if is_first { inner.top } else { bottom + max(gap_above, sized.gap) }
    bottom = highest_bottom(sized, sized.phrase.pieces(), top, inner, obstacles) else return false
    gap_above = sized.gap
  }

  true
}

fn at_height(take phrase: Phrase, height: Mm, shop: Painter) -> Sized {
  rects = layout.set_letters(phrase.letters, height, 0, 0).map(mark => mark.rect)
  above = rects.map(rect => -rect.top).max() else 0
  below = rects.map(rect => rect.bottom).max() else 0
  gap = (shop.line_gap * height + 999) / 1_000
  Sized { phrase, height, with_accents_and_tails: above + below, gap }
}

// How high these pieces can end, if they start no higher than `top`.
fn highest_bottom(sized: Sized, pieces: [Piece], top: Int, inner: Rect, obstacles: [Rect]) -> Int? {
  var bottoms = List<Int>()
  for last, piece in pieces {
    letters = sized.phrase.letters[pieces[0].start..piece.end]
    width = layout.set_letters(letters, sized.height, 0, 0)[letters.size - 1].rect.right
    line = highest_place(width, sized.with_accents_and_tails, top, inner, obstacles) else continue
    rest = pieces[last + 1..]
    bottoms.push(
      if rest.is_empty() {
        line.bottom
      } else {
        highest_bottom(sized, rest, line.bottom + sized.gap, inner, obstacles) else continue
      }
    )
  }

  bottoms.min()
}

// A line that fits anywhere can slide up and to the left until it meets something.
fn highest_place(width: Int, height: Int, from: Int, inner: Rect, obstacles: [Rect]) -> Rect? {
  for top in (obstacles.map(box => box.bottom) + [from]).sorted() {
    for left in obstacles.map(box => box.right) + [inner.left] {
      line = Rect { left, top, right: left + width, bottom: top + height }
      if top >= from and inner.contains(line) and not obstacles.any(box => box.overlaps(line)) {
        return line
      }
    }
  }

  none
}

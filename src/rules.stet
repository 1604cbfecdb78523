// What every layout has to satisfy. The search may propose anything, and these rules decide, so
// they use none of its rows, spans or running widths.
import ./alphabet { at_height }
import ./brief { Brief }
import ./geometry { Rect }
import ./layout { Block, Layout, Line, Mark }
import ./length { Mm }
import ./phrase { Phrase }

pub fn hold(brief: Brief, layout: Layout) -> Bool {
  layout.blocks.size == brief.phrases.size
    and every i, block in layout.blocks {
      spells(block, brief.phrases[i]) and block.height >= brief.min_height and fits(block, brief)
    }
    and respects_ranks(layout.blocks, brief.phrases)
    and runs_downward(layout.blocks.flat_map(block => block.lines))
}

// The lines hold all of the phrase's letters in order, and end only where a line may end.
fn spells(block: Block, phrase: Phrase) -> Bool {
  lines = block.lines
  lines.size > 0
    and lines[0].start == 0
    and lines[lines.size - 1].end() == phrase.letters.size
    and lines.all(line => copies_from(line, phrase))
    and every i in 1..lines.size {
      lines[i].start == lines[i - 1].end() + 1 and phrase.can_break_at(lines[i - 1].end())
    }
}

fn copies_from(line: Line, phrase: Phrase) -> Bool {
  line.end() <= phrase.letters.size
    and every i, mark in line.marks { mark.letter == phrase.letters[line.start + i] }
}

fn fits(block: Block, brief: Brief) -> Bool {
  block.lines.all(line => {
    is_spaced(line, block.height) and line.marks.all(mark => {
      is_true_to_size(mark, line.baseline, block.height) and is_clear(mark.rect, brief)
    })
  })
}

// Each letter is to the right of the one before it, at the painter's gap.
fn is_spaced(line: Line, height: Mm) -> Bool {
  every i in 1..line.marks.size {
    line.marks[i].rect.left > line.marks[i - 1].rect.left
      and line.marks[i].rect.left - line.marks[i - 1].rect.right
        == at_height(line.marks[i].letter.gap, height)
  }
}

fn is_true_to_size(mark: Mark, baseline: Int, height: Mm) -> Bool {
  glyph = mark.letter.glyph
  mark.rect.right - mark.rect.left == at_height(glyph.width, height)
    and baseline - mark.rect.top == height + at_height(glyph.rise, height)
    and mark.rect.bottom - baseline == at_height(glyph.drop, height)
}

fn is_clear(rect: Rect, brief: Brief) -> Bool {
  with_margin = rect.grown(brief.margin)
  geometry.encloses(brief.outline.edges, with_margin)
    and not brief.obstacles.any(obstacle => obstacle.rect().overlaps(with_margin))
}

fn respects_ranks(blocks: [Block], phrases: [Phrase]) -> Bool {
  require blocks.size == phrases.size

  every i in 0..blocks.size {
    every j in 0..blocks.size {
      phrases[i].rank <= phrases[j].rank or blocks[i].height <= blocks[j].height
    }
  }
}

// Each line is wholly below the one before it.
fn runs_downward(lines: [Line]) -> Bool {
  every i in 1..lines.size {
    lines[i - 1].marks.all(upper => {
      lines[i].marks.all(lower => upper.rect.bottom <= lower.rect.top)
    })
  }
}

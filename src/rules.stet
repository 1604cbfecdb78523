// What every layout has to satisfy. The search may propose anything, and these rules decide, so
// they use none of its rows, spans or running widths.
import ./alphabet { at_height }
import ./brief { Brief }
import ./geometry { Rect }
import ./harm
import ./layout { Block, Layout, Line, Mark }
import ./length { Mm }
import ./phrase { Phrase }
import ./region { Region }

pub fn hold(brief: Brief, layout: Layout) -> Bool {
  claim if result { layout.blocks.size == brief.phrases.size }
  claim if result {
    every i, block in layout.blocks {
      harm.loses_no_letter(block, brief.phrases[i])
        and harm.adds_no_letter(block, brief.phrases[i])
        and harm.reads_rightward(block)
        and harm.breaks_no_number(block, brief.phrases[i])
        and harm.breaks_no_lone_number(block, brief.phrases[i])
        and harm.paints_only_clear_places(block, brief)
        and harm.paints_only_the_surface(block, brief)
        and harm.paints_only_its_panel(block, brief.phrases[i], brief)
        and harm.distorts_no_letter(block)
        and harm.is_readable(block, brief)
        and harm.changes_no_set_height(block, brief.phrases[i], brief)
    }
  }

  claim if result { harm.reads_in_order(layout.blocks, brief) }
  claim if result { harm.upstages_nothing(layout.blocks, brief.phrases) }
  claim if result { harm.upstages_no_letter(layout.blocks, brief.phrases) }
  claim if result { harm.favors_no_equal(layout.blocks, brief.phrases) }

  layout.blocks.size == brief.phrases.size
    and every i, block in layout.blocks {
      spells(block, brief.phrases[i])
        and keeps_numbers_whole(block, brief.phrases[i])
        and block.height >= brief.min_height
        and keeps_set_height(block, brief.phrases[i], brief)
        and fits(block, brief)
        and keeps_to_panel(block, brief.phrases[i], brief)
    }
    and respects_ranks(layout.blocks, brief.phrases)
    and is_in_order(layout.blocks, brief)
}

// The lines hold all of the phrase's letters in order, and only a space is left out between two.
fn spells(block: Block, phrase: Phrase) -> Bool {
  claim if result { harm.loses_no_letter(block, phrase) }
  claim if result { harm.adds_no_letter(block, phrase) }

  lines = block.lines
  var next = 0  // where the next line has to start
  for n, line in lines {
    invariant next == if n == 0 { 0 } else { lines[n - 1].start + lines[n - 1].marks.size + 1 }
    invariant every at in 0..min(next - 1, phrase.letters.size) {
      phrase.letters[at].text == " "
        or any k in 0..n { lines[k].start <= at < lines[k].start + lines[k].marks.size }
    }

    if line.start != next or not copies_from(line, phrase) { return false }
    if n > 0 and not phrase.letters[line.start - 1].is_space() { return false }
    next = line.end() + 1
  }

  next == phrase.letters.size + 1
}

// Each line begins at the start of the phrase, or just after a place where a line may end.
fn keeps_numbers_whole(block: Block, phrase: Phrase) -> Bool {
  claim if result { harm.breaks_no_number(block, phrase) }
  claim if result { harm.breaks_no_lone_number(block, phrase) }

  breaks = phrase.breaks()
  block.lines.all(line => line.start == 0 or breaks.get(line.start - 1) == true)
}

fn copies_from(line: Line, phrase: Phrase) -> Bool {
  line.end() <= phrase.letters.size
    and every i, mark in line.marks { mark.letter == phrase.letters[line.start + i] }
}

fn keeps_set_height(block: Block, phrase: Phrase, brief: Brief) -> Bool {
  brief.set_heights.get(phrase.rank) is not some(height) or block.height == height
}

fn fits(block: Block, brief: Brief) -> Bool {
  claim if result { harm.paints_only_clear_places(block, brief) }
  claim if result { harm.paints_only_the_surface(block, brief) }
  claim if result { harm.distorts_no_letter(block) }
  claim if result { harm.reads_rightward(block) }
  claim if result and block.height >= brief.min_height { harm.is_readable(block, brief) }

  block.lines.all(line => {
    is_spaced(line, block.height) and line.marks.all(mark => {
      is_true_to_size(mark, line.baseline, block.height) and is_clear(mark.rect, brief)
    })
  })
}

// Each letter is to the right of the one before it, at the painter's gap.
fn is_spaced(line: Line, height: Mm) -> Bool {
  claim if result {
    every i, later in line.marks {
      every k in 0..i {
        line.marks[k].rect.left < later.rect.left and line.marks[k].rect.right < later.rect.right
      }
    }
  }

  every i in 1..line.marks.size {
    line.marks[i].rect.left > line.marks[i - 1].rect.left
      and line.marks[i].rect.right > line.marks[i - 1].rect.right
      and line.marks[i].rect.left - line.marks[i - 1].rect.right
        == at_height(line.marks[i].letter.gap, height)
  }
}

fn is_true_to_size(mark: Mark, baseline: Int, height: Mm) -> Bool {
  glyph = mark.letter.glyph
  mark.rect.right - mark.rect.left == at_height(glyph.width, height)
    and baseline - mark.rect.top == height + at_height(glyph.rise, height)
    and mark.rect.bottom - baseline == at_height(glyph.drop, height)
}

fn is_clear(rect: Rect, brief: Brief) -> Bool {
  claim if result {
    every obstacle in brief.obstacles { harm.keeps_off(rect, brief.margin, obstacle) }
  }

  claim if result {
    every edge in brief.outline.edges { harm.keeps_away(rect, brief.margin, edge) }
  }

  claim if result { harm.stays_on(rect, brief.margin, brief.outline) }

  with_margin = rect.grown(brief.margin)
  0 <= with_margin.left
    and 0 <= with_margin.top
    and with_margin.right <= brief.outline.width
    and with_margin.bottom <= brief.outline.height
    and geometry.encloses(brief.outline.edges, with_margin)
    and not brief.obstacles.any(obstacle => obstacle.rect().overlaps(with_margin))
}

fn keeps_to_panel(block: Block, phrase: Phrase, brief: Brief) -> Bool {
  claim if result { harm.paints_only_its_panel(block, phrase, brief) }

  if brief.panels.is_empty() { return true }
  panel = brief.panels.get(phrase.panel) else return false
  block.lines.all(
    line => line.marks.all(mark => panel.rect().contains(mark.rect.grown(brief.margin)))
  )
}

fn respects_ranks(blocks: [Block], phrases: [Phrase]) -> Bool {
  require blocks.size == phrases.size
  claim if result { harm.upstages_nothing(blocks, phrases) }
  claim if result { harm.favors_no_equal(blocks, phrases) }

  every i in 0..blocks.size {
    every j in 0..blocks.size {
      if phrases[i].rank == phrases[j].rank {
        blocks[i].height == blocks[j].height
      } else {
        phrases[i].rank < phrases[j].rank or blocks[i].height <= blocks[j].height
      }
    }
  }
}

// Each panel's lines run downward, and the phrases only ever go on to a panel that's read later.
fn is_in_order(blocks: [Block], brief: Brief) -> Bool {
  require blocks.size == brief.phrases.size
  spec are_in_panels = every i, block in blocks {
    harm.paints_only_its_panel(block, brief.phrases[i], brief)
  }

  claim if result and are_in_panels { harm.reads_in_order(blocks, brief) }

  every i in 0..blocks.size {
    runs_downward(blocks, brief.phrases, brief.phrases[i].panel) and every j in 0..i {
      may_precede(brief.phrases[j].panel, brief.phrases[i].panel, brief.panels)
    }
  }
}

fn may_precede(earlier: Size, later: Size, panels: [Region]) -> Bool {
  earlier == later or (earlier < later < panels.size and panels[later].follows(panels[earlier]))
}

// Each of a panel's lines is wholly below those before it.
fn runs_downward(blocks: [Block], phrases: [Phrase], panel: Int) -> Bool {
  require blocks.size == phrases.size
  claim if result { harm.reads_downward(blocks, phrases, panel) }

  var reached = 0  // the lowest that any letter has come so far
  for i, block in blocks {
    invariant every j in 0..i {
      phrases[j].panel != panel or every line in blocks[j].lines { ends_by(line, reached) }
    }

    if phrases[i].panel != panel { continue }
    for line in block.lines {
      if line.marks.any(mark => mark.rect.top < reached) { return false }
      for mark in line.marks { reached = max(reached, mark.rect.bottom) }
    }
  }

  true
}

spec fn ends_by(line: Line, bottom: Int) -> Bool {
  every mark in line.marks { mark.rect.bottom <= bottom }
}

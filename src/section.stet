// The phrases that share a panel, or a surface that has none, with all that it takes to try them
// there at heights that are already chosen. `heights` has one for each phrase, in order.
import ./alphabet { Extent }
import ./brief { Brief }
import ./layout { Block, Layout }
import ./length { Mm }
import ./phrase { Piece, Rank }
import ./room { Grain, Room }
import ./stack { Part, Strip }

pub type Section {
  pub readonly panel: Size,  // 0 for a surface that has none
  start: Size,               // how many of the sign's phrases come before these
  parts: List<Part>,
  breaks_phrases: Bool = true,
  space: Room?,
  middle: Int,
  line_gap: Extent,
}

// An empty panel has no section, so it can't be too small.
pub fn sections_of(brief: Brief, line_gap: Extent, grain: Grain) -> List<Section> {
  var sections = List<Section>(), start: Size = 0
  for run in brief.phrases.chunks_by(phrase => phrase.panel) {
    area = brief.area(run[0].panel)
    sections.push(Section {
      panel: run[0].panel,
      start,
      parts: run.map(phrase => Part { phrase, pieces: phrase.pieces() }),
      space: room.of(brief, area, grain),
      middle: (area.left + area.right) / 2,
      line_gap,
    })

    start += run.size
  }

  sections
}

// ## The whole sign

pub fn all_fit(sections: [Section], heights: [Mm]) -> Bool {
  sections.all(section => section.fits(section.share_of(heights)))
}

// These heights have to fit.
pub fn lay_out(sections: [Section], heights: [Mm]) -> Layout {
  Layout { blocks: sections.flat_map(section => section.place(section.share_of(heights))) }
}

fn Section.share_of(self, heights: [Mm]) -> [Mm] { heights[@start..@start + @parts.size] }

// ## One section

// The rank of each of its phrases.
pub fn Section.ranks(self) -> List<Rank> { @parts.map(part => part.phrase.rank) }

// Sets whether a phrase may be broken across lines, as it may at first.
pub fn Section.allow_breaks(edit self, breaks_phrases: Bool) {
  if breaks_phrases == @breaks_phrases { return }
  @breaks_phrases = breaks_phrases
  for edit part in @parts {
    whole: List<Piece> = [Piece { start: 0, end: part.phrase.letters.size }]
    part.pieces = if breaks_phrases { part.phrase.pieces() } else { whole }
  }
}

pub fn Section.fits(self, heights: [Mm]) -> Bool { @pack(heights) is not none }

fn Section.pack(self, heights: [Mm]) -> List<Strip>? {
  stack.pack(try @space, @parts, heights, @line_gap)
}

fn Section.place(self, heights: [Mm]) -> List<Block> {
  strips = @pack(heights) else panic("these heights were tried")
  space = @space else panic("lines were packed into it")
  stack.place(space, @parts, heights, strips, @middle)
}

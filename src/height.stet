// The height that a customer sets for the capitals of every phrase of one importance, and the rules
// on such heights that hold however much room there is.
import ./brief { Brief }
import ./length { Mm }
import ./phrase { Rank }
import ./refusal { Refusal }

pub data SetHeight { rank: Rank, mm: Mm }

// Reads what follows the word height, as in "2 150". There's no height for "2 auto".
pub fn read(words: [Str]) -> (Rank, Mm?) {
  [importance, size] =
    words else fail Refusal("Give a height as height IMPORTANCE LENGTH, or height IMPORTANCE auto.")
  rank = phrase.rank_of(importance) else fail Refusal("An importance is one digit, from 1 to 9.")
  if size == "auto" { return (rank, none) }

  mm = length.read_measurement(size)
  if mm == 0 {
    fail Refusal("A height can't be 0. Type height {rank} auto to have it chosen.")
  }

  (rank, mm)
}

// The most important comes first.
pub fn in_order(set_heights: Map<Rank, Mm>) -> List<SetHeight> {
  set_heights.map((rank, mm) => SetHeight { rank, mm }).sorted_by(asked => asked.rank)
}

pub fn SetHeight.is_too_small(self, brief: Brief) -> Bool { @mm < brief.min_height }

// The lowest height that's set for a greater importance, if this one is taller than that.
pub fn SetHeight.upstaged(self, brief: Brief) -> SetHeight? {
  in_order(brief.set_heights)
    .filter(other => other.rank < @rank and other.mm < @mm)
    .min_by(other => other.mm)
}

pub fn SetHeight.is_allowed(self, brief: Brief) -> Bool {
  not @is_too_small(brief) and @upstaged(brief) is none
}

// A phrase is no shorter than a height that's set for its own importance or a lesser one.
pub fn SetHeight.holds_up(self, rank: Rank) -> Bool { rank <= @rank }

pub fn least_height(rank: Rank, min_height: Mm, set_heights: [SetHeight]) -> Mm {
  var least = min_height
  for asked in set_heights {
    if asked.holds_up(rank) { least = max(least, asked.mm) }
  }

  least
}

// The height that a customer sets for the capitals of every phrase of one importance.
import ./length { Mm }
import ./phrase { Rank }
import ./refusal { Refusal }

// Reads what follows the word height, as in "2 150". There's no height for "2 auto".
pub fn read(words: [Str]) -> (Rank, Mm?) {
  [importance, size] =
    words else fail Refusal("Give a height as height IMPORTANCE LENGTH, or height IMPORTANCE auto.")
  rank = phrase.rank_of(importance) else fail Refusal("An importance is one digit, from 1 to 9.")
  if size == "auto" { return (rank, none) }

  mm = length.read_measurement(size)
  if mm == 0 {
    fail Refusal("A height can't be 0. Type height {rank} auto to have it chosen.")
  }

  (rank, mm)
}

// One phrase of the wording. It starts on a new line, and all of its letters are one height.
import ./alphabet { Alphabet, Letter }
import ./phone
import ./refusal { Refusal }

pub const max_letters = 200

// 1 is the most important.
pub type Rank = Int where 1 <= it <= 9

// `panel` is an index into the order's panels. It's 0 while there are none.
pub data Phrase { rank: Rank, letters: List<Letter>, panel: Size = 0 }
  where 1 <= letters.size <= max_letters

// The letters from `start` up to `end`, which can't be broken across lines.
pub data Piece { start: Size, end: Size }

// Reads an answer such as "1 God is Able".
pub fn read(words: [Str], known: Alphabet) -> Phrase {
  // All that's kept back from the wording is one digit, and that digit is the importance.
  claim if succeeds {
    words.size > 0 and words[0].size == 1 and words[0][0] - '0' == result.rank
  }

  rank = rank_of(words.first() else "")
    else fail Refusal("Begin with the phrase's importance, from 1 (the most) to 9, or type done.")
  letters = known.spell(words[1..])
  if not (1 <= letters.size <= max_letters) {
    fail Refusal("A phrase has from 1 to {max_letters} letters and spaces.")
  }

  Phrase { rank, letters }
}

// A word such as 02 or +1 is the start of a telephone number, and not an importance.
pub fn rank_of(word: Str) -> Rank? {
  if word.size == 1 { Rank.of(Int(word[0]) - '0') } else { none }
}

pub fn Phrase.text(self) -> Text { alphabet.text_of(@letters) }

// For each letter, whether it's a space at which a line may end. That space is then left out.
pub fn Phrase.breaks(self) -> List<Bool> {
  dialed = phone.as_dialed(@letters)
  List.filled_by(@letters.size, at => {
    @letters[at].is_space() and not phone.is_inside_number(dialed, at)
  })
}

pub fn Phrase.pieces(self) -> List<Piece> {
  var found = List<Piece>(), start = 0
  for at, can_break in @breaks() {
    if can_break and not @is_lone_mark(at + 1) {
      found.push(Piece { start, end: at })
      start = at + 1
    }
  }

  found.push(Piece { start, end: @letters.size })
  found
}

// A line looks wrong if it begins with the slash or the dash that follows something.
fn Phrase.is_lone_mark(self, at: Size) -> Bool {
  @letters.get(at)?.text is some("/" | "-" | "–") and @letters.get(at + 1)?.text is none | some(" ")
}

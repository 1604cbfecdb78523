// The painter's own letters. Their sizes are in thousandths of the height of a capital, so one
// alphabet serves for every height.
import json { Json }
import unicode
import ./length { Mm }
import ./refusal { Refusal }

pub type Extent = Int where 0 <= it <= 5_000
pub type Gap = Int where -5_000 <= it <= 5_000
pub type Percent = Int where 0 <= it <= 100

// The rectangle around one letter, and the share of that rectangle that gets paint.
pub data Glyph is Json {
  width: Extent,
  rise: Extent = 0,  // above the top of the capitals, as for an accent
  drop: Extent = 0,  // below the baseline, as for a tail
  ink: Percent,
} where width > 0, "a letter needs a width"

// `gap` goes between any two letters that aren't in `pairs`. A space is a letter too.
pub data Alphabet is Json { letters: Map<Text, Glyph>, gap: Extent, pairs: Map<Text, Gap> = Map() }
  where letters.has(" "), "`letters` needs a space",
    letters.all((letter, _) => is_one_letter(letter)), "each letter is one character, in NFC",
    pairs.all((pair, between) => is_good_pair(letters, pair, between)),
    "each pair is two of the letters, which overlap by less than the width of either"

// A letter of some wording, with the gap that it keeps from the letter before it.
pub data Letter { text: Text, glyph: Glyph, gap: Gap }

pub fn Letter.is_space(self) -> Bool { @text == " " }

fn is_one_letter(text: Str) -> Bool {
  unicode.grapheme_count(text) == 1 and unicode.nfc(text) == text
}

fn is_good_pair(letters: Map<Text, Glyph>, pair: Str, gap: Gap) -> Bool {
  unicode.grapheme_count(pair) == 2
    and unicode.graphemes(pair).all(text => letters.get(text) is some(glyph) and -gap < glyph.width)
}

// Returns the letters of these words, with a space between each two.
pub fn Alphabet.spell(self, words: [Str]) -> List<Letter> {
  var spelled = List<Letter>()
  for word in words {
    if not spelled.is_empty() { @append(edit spelled, " ") }
    for typed in unicode.graphemes(word) { @append(edit spelled, typed) }
  }

  spelled
}

// A small letter that the painter doesn't have becomes its capital.
fn Alphabet.append(self, edit spelled: List<Letter>, typed: Str) {
  composed = unicode.nfc(typed)
  text = if @letters.has(composed) { composed } else { unicode.nfc(unicode.upper(composed)) }
  glyph = @letters.get(text)
    else fail Refusal("The painter has no {name_of(typed)}. Type letters to see what there is.")
  gap: Gap = if spelled.last() is some(last) { @pairs.get(last.text + text) else @gap } else { 0 }
  spelled.push(Letter { text, glyph, gap })
}

// The code points tell apart letters that look alike, such as a Greek epsilon and a Twi open E.
fn name_of(typed: Str) -> Text {
  codes = typed.char_list().map(c => "U+{Int(c).hex(4).upper_ascii()}").join(" ")
  if typed.chars.all(c => unicode.is_printable(c)) { "\"{typed}\" ({codes})" } else { codes }
}

pub fn text_of(letters: [Letter]) -> Text { letters.map(letter => letter.text).join("") }

// Converts a size to millimeters. Rounding up leaves a letter all the room that it needs.
pub fn at_height(thousandths: Gap, height: Mm) -> Int { (thousandths * height).ceil_div(1_000) }

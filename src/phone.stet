// Finds the spaces that are inside a telephone number. It errs toward finding too many, since
// keeping a date on one line does less harm than breaking a number.
import ./alphabet { Letter }
import ./harm

// A Ghanaian number has one of these prefixes, and then nine digits that don't begin with 0.
const prefixes: [Str] = ["0", "233", "2330", "00233", "002330"]
const digits_in_number = 9

// Returns the letters with a 0 for each O in a run that touches a digit. These are the letters to
// look for numbers in, but they aren't what's painted.
pub fn as_dialed(letters: [Letter]) -> List<Letter> {
  claim result == harm.as_dialed(letters)

  List.filled_by(letters.size, at => {
    if stands_for_zero(letters, at) { Letter { ..letters[at], text: "0" } } else { letters[at] }
  })
}

fn stands_for_zero(letters: [Letter], at: Size) -> Bool {
  require at < letters.size
  claim result == harm.stands_for_zero(letters, at)

  if not is_o(letters[at]) { return false }
  var start = at, end = at + 1
  while start > 0 and is_o(letters[start - 1]) { start -= 1 }
  while end < letters.size and is_o(letters[end]) { end += 1 }

  (start > 0 and is_digit(letters[start - 1])) or (end < letters.size and is_digit(letters[end]))
}

// Whether the space at `at` has part of one number on each side.
pub fn is_inside_number(letters: [Letter], at: Size) -> Bool {
  require at < letters.size
  claim every first in 0..at {
    every last in at..letters.size {
      if harm.is_number(letters, first, last) { result }
    }
  }

  // Wording that has too few digits for two numbers is never parted at a slash.
  claim if harm.digits_in(letters) < 18 {
    every first in 0..at {
      every last in at..letters.size {
        if harm.looks_like_number(letters, first, last) { result }
      }
    }
  }

  var start = at, end = at
  while start > 0 and continues_number(letters, start - 1) { start -= 1 }
  while end < letters.size and continues_number(letters, end) { end += 1 }

  letters[start..at].any(letter => is_digit(letter) or letter.text == "+" or is_opening(letter))
    and letters[at..end].any(letter => is_digit(letter) or is_closing(letter))
}

fn continues_number(letters: [Letter], at: Size) -> Bool {
  is_number_part(letters[at]) or (letters[at].text == "/" and not parts_numbers(letters, at))
}

// A slash separates two whole numbers, but belongs to one such as 024 412 3456 / 7 or
// +233 / 24 412 3456. A plus always begins a number. A 0 may be inside one, as in 054 / 012 3456,
// so it only begins one if the digits before it come out even.
fn parts_numbers(letters: [Letter], slash: Size) -> Bool {
  require slash < letters.size
  claim if result {
    harm.is_between_numbers(letters, slash) and harm.digits_in(letters) >= 18
  }

  var start = slash, end = slash + 1
  while start > 0 and is_number_part(letters[start - 1]) { start -= 1 }
  while end < letters.size and is_number_part(letters[end]) { end += 1 }

  after = letters[slash + 1..end]
  prove if has_enough_digits(letters[start..slash]) { harm.is_whole_number(letters, start, slash) }
  prove if has_enough_digits(after) { harm.is_whole_number(letters, slash + 1, end) }
  has_enough_digits(letters[start..slash])
    and has_enough_digits(after)
    and match after.first_where(letter => is_digit(letter) or letter.text == "+")?.text {
      some("+") => true
      some("0") => are_whole_numbers(last_digits(letters[..slash]))
      else => false
    }
}

// The digits that these letters end with, back to a plus or to something that's in no number.
fn last_digits(letters: [Letter]) -> Text {
  before = letters.find_last_where(letter => {
    letter.text == "+" or not (is_number_part(letter) or letter.text == "/")
  })

  alphabet.text_of(letters[(before else 0)..].filter(letter => is_digit(letter)))
}

// Whether these digits are Ghanaian numbers, one after another, with none left over.
fn are_whole_numbers(digits: Str) -> Bool {
  var at = 0
  while at < digits.size {
    prefix = prefixes.first_where(candidate => {
      digits[at..].strip_prefix(candidate) is some(rest) and not rest.starts_with("0")
    }) else return false

    at += prefix.size + digits_in_number
  }

  at == digits.size
}

fn has_enough_digits(letters: [Letter]) -> Bool {
  claim result == (harm.digits_in(letters) >= 9)

  letters.count(letter => is_digit(letter)) >= digits_in_number
}

fn is_number_part(letter: Letter) -> Bool {
  is_digit(letter)
    or is_dash(letter)
    or is_star_or_bullet(letter)
    or is_opening(letter)
    or is_closing(letter)
    or letter.text is " " | "." | ":" | "+"
}

fn is_opening(letter: Letter) -> Bool { letter.text is "(" | "[" | "\{" }

fn is_closing(letter: Letter) -> Bool { letter.text is ")" | "]" | "}" }

// A painter's file may have any of Unicode's hyphens and dashes, or its minus sign.
fn is_dash(letter: Letter) -> Bool {
  letter.text is "-" | "\u{2010}" | "\u{2011}" | "\u{2012}" | "–" | "—" | "\u{2015}" | "\u{2212}"
}

fn is_star_or_bullet(letter: Letter) -> Bool {
  letter.text is "*" | "★" | "☆" | "•" | "·" | "∙" | "●" | "◦" | "‣" | "⁃"
}

// A small o stays small if the painter has one.
fn is_o(letter: Letter) -> Bool { letter.text is "O" | "o" }

fn is_digit(letter: Letter) -> Bool { letter.text.size == 1 and letter.text[0].is_digit() }

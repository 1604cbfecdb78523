// Finds the spaces that are inside a telephone number. It errs toward finding too many, since
// keeping a date on one line does less harm than breaking a number.
import ./alphabet { Letter }
import ./harm

// A Ghanaian number has this many digits after its 0 or +233.
const digits_in_number = 9

// Whether the space at `at` has part of one number on each side.
pub fn is_inside_number(letters: [Letter], at: Size) -> Bool {
  require at < letters.size
  claim every first in 0..at {
    every last in at..letters.size {
      if harm.is_number(letters, first, last) { result }
    }
  }

  var start = at, end = at
  while start > 0 and continues_number(letters, start - 1) { start -= 1 }
  while end < letters.size and continues_number(letters, end) { end += 1 }

  letters[start..at].any(letter => is_digit(letter) or letter.text is "+" | "(")
    and letters[at..end].any(letter => is_digit(letter) or letter.text == ")")
}

// A slash separates two whole numbers, but belongs to a number such as 024 412 3456 / 7.
fn continues_number(letters: [Letter], at: Size) -> Bool {
  is_number_part(letters[at])
    or (letters[at].text == "/" and not starts_with_whole_number(letters[at + 1..]))
}

fn starts_with_whole_number(letters: [Letter]) -> Bool {
  end = letters.find_where(letter => not is_number_part(letter)) else letters.size
  letters[..end].count(letter => is_digit(letter)) >= digits_in_number
}

fn is_number_part(letter: Letter) -> Bool {
  is_digit(letter) or letter.text is " " | "-" | "–" | "." | "(" | ")" | "+"
}

fn is_digit(letter: Letter) -> Bool { letter.text.size == 1 and letter.text[0].is_digit() }

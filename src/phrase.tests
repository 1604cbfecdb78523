import random { Rng }
import ./samples

fn typed(answer: Str) -> Phrase {
  read(answer.words().list(), samples.shop_with_brackets().alphabet)
}

// Shows each place where a line may end as a bar.
fn breaks_in(wording: Str) -> Text {
  phrase = typed("1 {wording}")
  phrase.pieces().map(piece => alphabet.text_of(phrase.letters[piece.start..piece.end])).join("|")
}

expect typed("2  God is   Able").text() == "GOD IS ABLE" and typed("2 x").rank == 2
expect typed("1 " + "A".repeat(200)).letters.size == 200

test "a phrase needs a rank and some letters" {
  expect typed(each("", "God is Able", "0 A", "10 A", "1", "1 " + "A".repeat(201))) fails Refusal {
    ..,
  }
}

// This tries every first word of up to three of these characters.
test "a phrase is accepted only if it's shown back with all that was typed" {
  characters = ["", "0", "1", "5", "9", "+", "-", ".", "(", "O", "１"]
  var accepted = Set<Text>()
  for a in characters {
    for b in characters {
      for c in characters {
        answer = "{a}{b}{c} 44 123 456"
        phrase = typed(answer) catch _ { continue }
        expect "{phrase.rank} {phrase.text()}" == answer
        _ = accepted.add("{a}{b}{c}")
      }
    }
  }

  expect accepted.keys().sorted() == ["1", "5", "9"]
}

test "a telephone number is one piece, however it's written" {
  number = each(
    "024 412 3456",
    "+233 24 412 3456",
    "+ 233 (0) 24 412 3456",
    "(030) 277 - 1234",
    "( 030 ) 277. 1234",
    "0244 – 123456",
    "024 / 412 3456",
    "0244 123 456 / 7",
    "0 2 4 4 1 2 3 4 5 6",
  )
  expect breaks_in("CALL {number} NOW") == "CALL|{number}|NOW"
  expect breaks_in("TEL:{number}") == "TEL:{number}"
}

test "a line may end between two numbers that are told apart" {
  expect breaks_in("024 412 3456 / 020 811 2233") == "024 412 3456 /|020 811 2233"
  expect breaks_in("24 412 3456 / +233 20 811 2233") == "24 412 3456 /|+233 20 811 2233"
  expect breaks_in("024 412 3456 / (030) 277 1234") == "024 412 3456 /|(030) 277 1234"
  expect breaks_in("024 412 3456, 020 811 2233") == "024 412 3456,|020 811 2233"
  expect breaks_in("024 412 3456 OR 020 811 2233") == "024 412 3456|OR|020 811 2233"
}

expect breaks_in("PSALM 23 CHOP BAR - EST. 1998") == "PSALM|23|CHOP|BAR -|EST.|1998"

test "a slash inside a number doesn't part it, whatever digits come next" {
  number = each(
    "+233 / 24 412 3456",
    "+233 / 024 412 3456",
    "030 / 277 1234 - 024 412 3456",
    "024 / 412 3456 - 020 / 811 2233 - 055 / 123 4567",
    "024 412 3456 - 054 / 012 3456 - 020 811 2233",
    "054 / 012 3456 - 055 / 012 3456 - 059 / 012 3456",
    "+233 24 412 3456 - +233 / (0) 20 811 2233",
  )
  expect breaks_in("CALL {number} NOW") == "CALL|{number}|NOW"
}

expect breaks_in("030 / 277 1234 24 HOURS") == "030 / 277 1234 24|HOURS"

test "any dash that a painter has can be part of a number" {
  dash = each("\u{2010}", "\u{2011}", "\u{2012}", "\u{2014}", "\u{2015}", "\u{2212}")
  var known = samples.shop().alphabet
  known.letters[dash] = alphabet.Glyph { width: 900, ink: 16 }
  expect read(["1", "0244", dash, "123456"], known).pieces().size == 1
}

test "a star, a colon or a bullet holds digits together, and nothing else" {
  mark = each("*", "★", "☆", ":", "•", "·", "∙", "●", "◦", "‣", "⁃")
  var known = samples.shop().alphabet
  known.letters[mark] = alphabet.Glyph { width: 400, ink: 20 }
  expect read(["1", "024", mark, "412{mark}", "34", "{mark}56"], known).pieces().size == 1
  expect read(["1", "FUFU", mark, "024", mark, "BANKU"], known).pieces().size == 5
}

test "an O is only taken for a 0 if its run touches a digit" {
  expect breaks_in("MOMO 024 412 3456 O 7 OO 8") == "MOMO|024 412 3456|O|7|OO|8"
  expect breaks_in("2OO OO2 OO") == "2OO OO2|OO"
  expect breaks_in("5 GO2O 4OOD 6 Õ7") == "5|GO2O 4OOD|6|Õ7"
}

test "a small o is taken for a 0 too, where the painter has one" {
  var known = samples.shop().alphabet
  known.letters["o"] = alphabet.Glyph { width: 500, ink: 40 }
  phrase = read(["1", "o2o", "811", "oO33"], known)
  expect phrase.pieces().size == 1 and phrase.text() == "o2o 811 oO33"
}

// ## Generated numbers
// The wording is built from known numbers, so these tests need no rule for finding them.

fn pick(edit rng: Rng, choices: [Str]) -> Text { choices[rng.below(choices.size)] }

// Half of the digits are 0, since that's what makes part of a number look like the start of one.
fn some_digits(edit rng: Rng, count: Size) -> Text {
  List.filled_by(count, _ => "{rng.below(2) * rng.below(10)}").join("")
}

fn some_number(edit rng: Rng, gaps: [Str]) -> Text {
  country = "{pick(edit rng, ["+233", "00233"])}{pick(edit rng, gaps)}"
  start = pick(edit rng, ["0", "0", country, "{country}0", "{country}(0) "])
  var number = start + pick(edit rng, ["20", "24", "30", "54"])
  first = 1 + rng.below(4)
  for count in [first, 7 - first] {
    number += pick(edit rng, gaps) + some_digits(edit rng, count)
  }

  number
}

// Types an O for some of the zeros, but leaves a real digit in each group.
fn with_some_os(edit rng: Rng, wording: Str) -> Text {
  var written = "", has_digit = false
  for at, c in wording.char_list() {
    is_last = wording.get(at + 1) is not some('0'..='9')
    is_mistyped = c == '0' and (has_digit or not is_last) and rng.below(3) > 0
    written.push_char(if is_mistyped { 'O' } else { c })
    has_digit = c.is_digit() and (has_digit or not is_mistyped)
  }

  written
}

// Returns some numbers, and wording that has them among other words and digits.
fn some_wording(edit rng: Rng) -> (List<Text>, Text) {
  gaps = ["", " ", " - ", " / ", " * ", " : "]
  numbers = List.filled_by(1 + rng.below(4), _ => some_number(edit rng, gaps))
  var wording = pick(edit rng, ["", "TEL. ", "SINCE 1998 - ", "BOX 1234567 ", "24/7 "])
  for i, number in numbers {
    if i > 0 {
      wording += pick(edit rng, [" ", " - ", " * ", " / ", "/", ", ", " OR "])
    }

    wording += number
  }

  (numbers, wording + pick(edit rng, ["", " 24 HOURS", " 24/7", " / 7"]))
}

test "each number is in one piece, whatever is around it" (seed: u64) {
  var rng = random.new(seed)
  (numbers, wording) = some_wording(edit rng)
  pieces = breaks_in(wording)
  for number in numbers { expect pieces.contains(number) }
}

test "typing an O for a 0 doesn't change where a line may end" (seed: u64) {
  var rng = random.new(seed)
  (_, wording) = some_wording(edit rng)
  mistyped = with_some_os(edit rng, wording)
  expect breaks_in(mistyped).replace("O", "0") == breaks_in(wording).replace("O", "0")
  expect breaks_in(mistyped).replace("|", " ") == mistyped
}

test "the kind of bracket doesn't change where a line may end" (seed: u64) {
  var rng = random.new(seed), round = "", mixed = ""
  (_, wording) = some_wording(edit rng)
  for word in wording.words().list().first_items(14) {  // More might be too long for a phrase.
    written = pick(edit rng, ["_", "_", "(_)", "( _ )", "(_", "_ )"]).replace("_", word)
    (open, close) = (pick(edit rng, ["(", "[", "\{"]), pick(edit rng, [")", "]", "}"]))
    round += " {written}"
    mixed += " {written.replace("(", open).replace(")", close)}"
  }

  opened = breaks_in(mixed).replace("[", "(").replace("\{", "(")
  expect opened.replace("]", ")").replace("}", ")") == breaks_in(round)
}

test "a line may end at each slash in a list of numbers" (seed: u64) {
  var rng = random.new(seed)
  groups = List.filled_by(2 + rng.below(2), _ => {
    List
      .filled_by(1 + rng.below(2), _ => some_number(edit rng, ["", " ", "-", " * ", ":"]))
      .join(" - ")
  })

  expect breaks_in("TEL. {groups.join(" / ")}") == "TEL.|{groups.join(" /|")}"
}

import ./samples

fn typed(answer: Str) -> Phrase { read(answer.words().list(), samples.shop().alphabet) }

// Shows each place where a line may end as a bar.
fn breaks_in(wording: Str) -> Text {
  phrase = typed("1 {wording}")
  phrase.pieces().map(piece => alphabet.text_of(phrase.letters[piece.start..piece.end])).join("|")
}

expect typed("2  God is   Able").text() == "GOD IS ABLE" and typed("2 x").rank == 2
expect typed("1 " + "A".repeat(200)).letters.size == 200

test "a phrase needs a rank and some letters" {
  expect typed(each("", "God is Able", "0 A", "10 A", "1", "1 " + "A".repeat(201))) fails Refusal {
    ..,
  }
}

test "a telephone number is one piece, however it's written" {
  number = each(
    "024 412 3456",
    "+233 24 412 3456",
    "+ 233 (0) 24 412 3456",
    "(030) 277 - 1234",
    "( 030 ) 277. 1234",
    "0244 – 123456",
    "024 / 412 3456",
    "0244 123 456 / 7",
    "0 2 4 4 1 2 3 4 5 6",
  )
  expect breaks_in("CALL {number} NOW") == "CALL|{number}|NOW"
  expect breaks_in("TEL:{number}") == "TEL:{number}"
}

test "a line may end between two numbers that are told apart" {
  expect breaks_in("024 412 3456 / 020 811 2233") == "024 412 3456 /|020 811 2233"
  expect breaks_in("24 412 3456 / +233 20 811 2233") == "24 412 3456 /|+233 20 811 2233"
  expect breaks_in("024 412 3456 / (030) 277 1234") == "024 412 3456 /|(030) 277 1234"
  expect breaks_in("024 412 3456, 020 811 2233") == "024 412 3456,|020 811 2233"
  expect breaks_in("024 412 3456 OR 020 811 2233") == "024 412 3456|OR|020 811 2233"
}

expect breaks_in("PSALM 23 CHOP BAR - EST. 1998") == "PSALM|23|CHOP|BAR -|EST.|1998"

test "a slash inside a number doesn't part it, whatever digits come next" {
  number = each(
    "+233 / 24 412 3456",
    "+233 / 024 412 3456",
    "030 / 277 1234 - 024 412 3456",
    "024 / 412 3456 - 020 / 811 2233 - 055 / 123 4567",
    "024 412 3456 - 054 / 012 3456 - 020 811 2233",
    "054 / 012 3456 - 055 / 012 3456 - 059 / 012 3456",
    "+233 24 412 3456 - +233 / (0) 20 811 2233",
  )
  expect breaks_in("CALL {number} NOW") == "CALL|{number}|NOW"
}

expect breaks_in("030 / 277 1234 24 HOURS") == "030 / 277 1234 24|HOURS"

test "any dash that a painter has can be part of a number" {
  dash = each("\u{2010}", "\u{2011}", "\u{2012}", "\u{2014}", "\u{2015}", "\u{2212}")
  var known = samples.shop().alphabet
  known.letters[dash] = alphabet.Glyph { width: 900, ink: 16 }
  expect read(["1", "0244", dash, "123456"], known).pieces().size == 1
}

import ./samples

fn spelled(words: [Str]) -> List<Letter> { samples.shop().alphabet.spell(words) }

fn with_letters(rest: Str) -> Alphabet {
  json.decode<Alphabet>(`{"gap": 100, "letters": {"A": {"width": 700, "ink": 40}, ` + rest + "}")
}

const space: Str = `" ": {"width": 200, "ink": 0}`

expect text_of(spelled(["Onyame", "yɛ"])) == "ONYAME YƐ"
expect spelled(["WAN"]).map(letter => Int(letter.gap)) == [0, -40, 120]
expect at_height(760, 100) == 76 and at_height(761, 100) == 77 and at_height(-45, 100) == -4

test "an accent is part of its letter, however it's typed" {
  expect spelled(["e\u{301}ɔ\u{303}"]).map(letter => letter.text) == ["\u{c9}", "Ɔ\u{303}"]
}

test "a painter who has small letters keeps them" {
  both = with_letters(space + `, "a": {"width": 500, "ink": 30}}`)
  expect text_of(both.spell(["Aa"])) == "Aa"
}

test "a letter that the painter doesn't have is named, and never dropped" {
  expect spelled(["yε"]) fails Refusal {
    reason: "The painter has no \"ε\" (U+03B5). Type letters to see what there is.",
  }

  expect spelled(["a\u{1b}"]) fails Refusal {
    reason: "The painter has no U+001B. Type letters to see what there is.",
  }
}

test "a slip in the alphabet is refused" {
  rest = each(
    `"B": {"width": 600, "ink": 40}}`,
    space + `, "B": {"width": 0, "ink": 40}}`,
    space + `, "BB": {"width": 600, "ink": 40}}`,
    space + `, "E\u0301": {"width": 600, "ink": 40}}`,
    space + `}, "pairs": {"AB": 50}`,
    space + `}, "pairs": {"A": 50}`,
    space + `}, "pairs": {"AA": -700}`,
  )
  expect with_letters(rest) fails json.Error { .. }
}

expect with_letters(space + `}, "pairs": {"AA": -699}`).pairs.size == 1

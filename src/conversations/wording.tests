// Giving the phrases, and keeping their telephone numbers whole.
import /src/samples
import ./helpers { after, board }

// ## Phrases

expect after([]).say(["letters"]).starts_with("The painter has A B C ")

test "phrases are kept in order, and can be corrected" {
  var conversation = after(board)
  expect conversation.say(["done"]).starts_with("! A sign needs a phrase.\n? wording:")
  _ = conversation.say(["2 Gdo is Able", "3 quit", "1 Chop Bar"])
  expect conversation.say(["replace 1 3 God is Able", "remove 2"]).starts_with("""
    Phrase 1, importance 3: GOD IS ABLE
    Phrase 2, importance 1: CHOP BAR
    ? wording:
    """)
  expect conversation.say([each("replace 3 1 A", "replace 1", "remove 3")]).starts_with("! ")
}

test "there's a limit on phrases" {
  var conversation = after(board)
  for _ in 0..20 { expect conversation.say(["1 A"]).starts_with("Phrase 1,") }
  expect conversation.say(["1 A"]).starts_with("! The most is 20 phrases.")
}

// ## Telephone numbers

test "the start of a telephone number isn't taken for an importance" {
  var conversation = after(board)
  refusal = "! Begin with the phrase's importance"
  forgetful = each("02 44 123 456", "+1 202 555 0143", "001 Hello")
  expect conversation.say([forgetful]).starts_with(refusal)

  listed = "Phrase 1, importance 2: +1 202 555 0143\n? wording:"
  expect conversation.say(["2 +1 202 555 0143"]).starts_with(listed)
  expect conversation.say(["replace 1 05 44 12 34 56"]).starts_with(refusal)
  expect conversation.say(["show"]).contains(listed)
}

// The lines of each layout that's offered on a tall, narrow board.
fn lines_on_post(wording: Str) -> List<List<Text>> {
  after(["rectangle 1000 6000", "10", "done", "1", "1 {wording}"])
    .lay_out()
    .map(found => { found.blocks[0].lines.map(line => line.text()) })
}

test "a number that's written with stars or colons stays on one line" {
  number = each("024 * 412 * 3456", "024 : 412 : 3456")
  expect lines_on_post(number) == [[number]]
}

test "a number that has an O for a 0 stays on one line, and is chalked as it was typed" {
  number = each("O2O 811 2233", "024 412 OO56")
  expect lines_on_post(number) == [[number]]

  var conversation = after(["rectangle 1000 6000", "10", "done", "1", "1 {number}", "done", "yes"])
  expect conversation.say(["1"]).lines().count(line => line.starts_with("  O ")) == 2
}

test "a line may still end at a star between words, before a number, and after a comma" {
  expect lines_on_post("FUFU * BANKU * KENKEY").any(lines => lines.size > 1)
  expect lines_on_post("MOMO 024 412 3456").has(["MOMO", "024 412 3456"])
  expect lines_on_post("024 412 3456, 020 811 2233")
    == [["024 412 3456,", "020 811 2233"], ["024 412 3456, 020 811 2233"]]
}

const tall_board: [Str] = ["rectangle 1m 2m", "50", "done", "5"]

test "a number with square or curly brackets stays on one line" {
  number = each("[024] 412 3456", "\{024} 412 3456", "+233 [0] 24 412 3456")
  var conversation = after(tall_board + ["1 {number}"], samples.shop_with_brackets())
  expect conversation.say(["done"]).contains("\nThis stays on one line: {number}\n")
  offer = conversation.say(["yes"])
  expect offer.starts_with("Layout 1\n") and offer.count("\n  {number}  (") == offer.count("Layout")
}

test "a line may still end between words in square brackets" {
  var conversation = after(tall_board + ["1 [Chop] [Bar]"], samples.shop_with_brackets())
  expect conversation.say(["done", "yes"]).contains("\n  [CHOP] | [BAR]  (")
}

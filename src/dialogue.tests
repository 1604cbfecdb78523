// The order of the questions and the confirmations. conversations/ has the tests of each subject.
import ./conversations/helpers { after, asked, board, chop_bar, Conversation, front }

// Lets the tests in other files see the layouts themselves.
pub fn order_in(dialogue: Dialogue) -> read Order { dialogue.order }

// ## The questions

test "the questions come in order, and the answers are shown back" {
  expect asked(Dialogue.new().greeting()) == "surface"
  var conversation = after([])
  expect asked(conversation.say(["Rectangle 4m 3m"])) == "margin"
  expect asked(conversation.say(["5cm"])) == "obstacles"
  expect asked(conversation.say(["roller shutter 600 900 1800 2100"])) == "obstacles"
  expect asked(conversation.say(["done"])) == "distance"
  expect conversation.say(["20", "show"]).starts_with("""
    Surface: rectangle, 4000 mm wide and 3000 mm high
    Margin: 50 mm
    Obstacle 1: roller shutter, 1800 by 2100 mm, 600 from the left and 900 from the top
    Distance: 20 m, so letters are at least 80 mm high
    """)
}

test "after a change, the dialogue goes on from where it was" {
  var conversation = after(["rectangle 900 600", "20", "done"])
  expect conversation.say(["change margin"]).starts_with("Margin: 20 mm\n? margin:")
  expect conversation.say(["30"]).starts_with("Margin: 30 mm\n? distance:")
  expect asked(conversation.say(["new"])) == "surface"
  expect conversation.say(["show"]).starts_with("? surface:")
}

// ## Confirming

// A board with a name and a number to call, at the wording question.
fn call_us() -> Conversation { after(board + ["1 Chop Bar", "2 Call 024 412 3456"]) }

test "the spelling is confirmed first, and then a layout" {
  var conversation = call_us()
  spelling = conversation.say(["done"])
  expect spelling == """
    Please read this slowly. It's exactly what will be painted.
        CHOP BAR
        CALL 024 412 3456
    This stays on one line: 024 412 3456
    ? spelling: Is every letter right? Type yes or no.

    """
  expect conversation.say([""]) == spelling
  expect conversation.say(["1"]).starts_with("! ")

  offer = conversation.say(["YES"])
  expect offer.starts_with("Layout 1\n") and asked(offer) == "layout"
  expect conversation.say([each("yes", "0", "4", "-9223372036854775808")]).starts_with("! ")
  expect conversation.order().stage is :choosing(_)

  :choosing(layouts) = copy conversation.order().stage else panic("it's offering layouts")
  marks = conversation.say(["2"])
  expect marks.starts_with(chalk.sheet(conversation.order().brief(), layouts[1]))
    and asked(marks) == "next"
  expect conversation.say(["show"]).ends_with(marks)
  expect conversation.order().stage == :confirmed(layouts[1])
}

test "a wrong spelling goes back to the wording" {
  var conversation = call_us()
  expect asked(conversation.say(["done", "no"])) == "wording"
  expect conversation.say(["replace 1 1 Spot", "done"]).contains("    SPOT\n")
}

test "after any change, the spelling and the layout are both confirmed again" {
  (order, change) = each(
    (call_us(), "change surface;oval 3m 2m"),
    (call_us(), "change margin;60"),
    (call_us(), "change obstacles;lamp 0 0 9mm 9mm;done"),
    (call_us(), "change distance;10"),
    (call_us(), "change wording;remove 2;done"),
    (front(), "change panels;top 0 0 5000 750;done"),
    (front(), "change panels;put 8 left;done"),
    (front(), "change wording;put 7 right;done"),
    (chop_bar(), "change wording;height 2 150;done"),
  )
  var conversation = copy order
  expect conversation.say(["done", "yes", "1"]).contains("GHS")
  expect asked(conversation.say(change.split(';').list())) == "spelling"
  expect conversation.say(["1"]).starts_with("! ")
  expect asked(conversation.say(["yes"])) == "layout"
}

// ## Any customer

table Move        | line: Str {
  yes             | "yes"
  no              | "no"
  done            | "done"
  choose          | "1"
  look            | "show"
  remove          | "remove 1"
  add_phrase      | "2 Waakye 055 123 4567"
  correct_phrase  | "replace 1 3 Spot"
  add_obstacle    | "vent 900 400 300 300"
  add_panel       | "west 0 0 1m 1m"
  add_other_panel | "east 1m 0 1m 1m"
  move_phrase     | "put 2 east"
  set_height      | "height 2 150"
  give_surface    | "oval 2m 1m"
  give_length     | "30"
  change_surface  | "change surface"
  change_margin   | "change margin"
  change_obstacle | "change obstacles"
  change_distance | "change distance"
  change_wording  | "change wording"
  change_panels   | "change panels"
}

// This judges by the transcript alone.
test "what's chalked is the spelling that was last read out and confirmed" (moves: [Move]) {
  set_time_limit(120s)
  var conversation = call_us(), confirmed: Text? = none, has_chosen = false
  var reply = conversation.say(["done"])
  for move in moves.first_items(20) + [Move.done, Move.yes, Move.choose] {
    question = asked(reply)
    if question == "spelling" and move is :yes { confirmed = words_after("    ", reply) }
    if question == "layout" and move is :choose { has_chosen = true }
    if move.line.starts_with("change") { (confirmed, has_chosen) = (none, false) }

    reply = conversation.say([move.line])
    if reply.contains("Chalk marks") or reply.contains("GHS") {
      expect has_chosen and confirmed == words_after("Line ", reply)
    }
  }
}

// Joins the wording from each line that has this prefix, without any label before or after it.
fn words_after(prefix: Str, reply: Str) -> Text {
  lines = reply.lines().filter(line => line.starts_with(prefix))
  lines.map(line => copy (line.cut(':').1 else line).cut('[').0.trim()).join(" ")
}

test "any line at any question gets a reply that ends with a question" (line: Text, given: u8) {
  answers = board + ["1 Bar", "done", "yes", "1"]
  var conversation = after(answers.first_items(given % 9))
  reply = conversation.say([line])
  expect conversation.is_over() or not asked(reply).is_empty()
}

test "any line at the panels question gets a reply that ends with a question" (line: Text) {
  var conversation = front()
  reply = conversation.say([line])
  expect conversation.is_over() or not asked(reply).is_empty()
}

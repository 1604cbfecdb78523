import ./conversations/helpers {
  after, around, asked, board, chop_bar, Conversation, front, side_by_side,
}
import ./layout { Block, Layout }

// Lets the tests in other files see the layouts themselves.
pub fn order_in(dialogue: Dialogue) -> read Order { dialogue.order }

test "the questions come in order, and the answers are shown back" {
  expect asked(Dialogue.new().greeting()) == "surface"
  var conversation = after([])
  expect asked(conversation.say(["Rectangle 4m 3m"])) == "margin"
  expect asked(conversation.say(["5cm"])) == "obstacles"
  expect asked(conversation.say(["roller shutter 600 900 1800 2100"])) == "obstacles"
  expect asked(conversation.say(["done"])) == "distance"
  expect conversation.say(["20", "show"]).starts_with("""
    Surface: rectangle, 4000 mm wide and 3000 mm high
    Margin: 50 mm
    Obstacle 1: roller shutter, 1800 by 2100 mm, 600 from the left and 900 from the top
    Distance: 20 m, so letters are at least 80 mm high
    """)
}

test "after a change, the dialogue goes on from where it was" {
  var conversation = after(["rectangle 900 600", "20", "done"])
  expect conversation.say(["change margin"]).starts_with("Margin: 20 mm\n? margin:")
  expect conversation.say(["30"]).starts_with("Margin: 30 mm\n? distance:")
  expect asked(conversation.say(["new"])) == "surface"
  expect conversation.say(["show"]).starts_with("? surface:")
}

// ## Confirming

// A board with a name and a number to call, at the wording question.
fn call_us() -> Conversation { after(board + ["1 Chop Bar", "2 Call 024 412 3456"]) }

test "the spelling is confirmed first, and then a layout" {
  var conversation = call_us()
  spelling = conversation.say(["done"])
  expect spelling == """
    Please read this slowly. It's exactly what will be painted.
        CHOP BAR
        CALL 024 412 3456
    This stays on one line: 024 412 3456
    ? spelling: Is every letter right? Type yes or no.

    """
  expect conversation.say([""]) == spelling
  expect conversation.say(["1"]).starts_with("! ")

  offer = conversation.say(["YES"])
  expect offer.starts_with("Layout 1\n") and asked(offer) == "layout"
  expect conversation.say([each("yes", "0", "4", "-9223372036854775808")]).starts_with("! ")
  expect conversation.order().stage is :choosing(_)

  :choosing(layouts) = copy conversation.order().stage else panic("it's offering layouts")
  marks = conversation.say(["2"])
  expect marks.starts_with(chalk.sheet(conversation.order().brief(), layouts[1]))
    and asked(marks) == "next"
  expect conversation.say(["show"]).ends_with(marks)
  expect conversation.order().stage == :confirmed(layouts[1])
}

test "a wrong spelling goes back to the wording" {
  var conversation = call_us()
  expect asked(conversation.say(["done", "no"])) == "wording"
  expect conversation.say(["replace 1 1 Spot", "done"]).contains("    SPOT\n")
}

test "after any change, the spelling and the layout are both confirmed again" {
  (order, change) = each(
    (call_us(), "change surface;oval 3m 2m"),
    (call_us(), "change margin;60"),
    (call_us(), "change obstacles;lamp 0 0 9mm 9mm;done"),
    (call_us(), "change distance;10"),
    (call_us(), "change wording;remove 2;done"),
    (front(), "change panels;top 0 0 5000 750;done"),
    (front(), "change panels;put 8 left;done"),
    (front(), "change wording;put 7 right;done"),
    (chop_bar(), "change wording;height 2 150;done"),
  )
  var conversation = copy order
  expect conversation.say(["done", "yes", "1"]).contains("GHS")
  expect asked(conversation.say(change.split(';').list())) == "spelling"
  expect conversation.say(["1"]).starts_with("! ")
  expect asked(conversation.say(["yes"])) == "layout"
}

// There are 560 mm between the margins. The number takes 559 at a height of 74, and 564 at 75.
test "when the wording doesn't fit, the distance that's suggested works" {
  var conversation = after(["rectangle 600 300", "20", "done", "50", "1 024 412 3456", "done"])
  expect conversation.say(["yes"]).starts_with(
    "! The wording doesn't fit in 200 mm letters. It fits in 74 mm letters, which read from 18 m."
  )
  expect conversation.say(["1"]).starts_with("! No layout has that number.")
  expect asked(conversation.say(["change distance", "18", "yes"])) == "layout"
  expect conversation.say(["change margin", "150", "yes"]).contains("smallest letters")
}

// The number is 1488 mm wide in 200 mm letters, and the pier has 1340.
test "when the wording doesn't fit, the panel that's too full is named" {
  var conversation = front()
  expect conversation.say(["put 2 left", "done", "yes"]).lines() == [
    "! The wording doesn't fit in 200 mm letters. It fits in 178 mm letters, which read from 44 m. Panel left has too little room.",
    "? next: Type change wording, change panels, change distance or change margin to try again.",
  ]
  expect asked(conversation.say(["change distance", "44", "yes"])) == "layout"
}

test "each panel that's too full is named, even if the margin leaves it no room at all" {
  var conversation = front()
  _ = conversation.say([
    "top 0 0 5000 500",
    each("right 3500 800 1500 160", "right 3500 800 100 2200"),
  ])
  expect conversation.say(["done", "yes"]).lines()[0]
    == "! The wording doesn't fit, even in the painter's smallest letters. Panel top has too little room. Panel right has too little room."
}

// ## Set heights

// The height and the width of a phrase's letters, none of which has an accent or a tail.
fn size_of(found: Layout, index: Size) -> (Int, Int) {
  box = around(found.blocks[index..index + 1])
  (box.bottom - box.top, box.right - box.left)
}

fn Conversation.listed_heights(edit self) -> List<Text> {
  @say(["show"]).lines().filter_map(line => copy try line.strip_prefix("Height of importance "))
}

test "the help explains heights" {
  reply = after([]).say(["help"])
  expect reply.contains("height IMPORTANCE LENGTH") and reply.contains("height IMPORTANCE auto")
}

test "a set height is listed and is in every layout, and the name is still made large" {
  var conversation = chop_bar()
  expect conversation.say(["height 2 100"])
    .contains("024 412 3456\nHeight of importance 2: 100 mm\n? wording:")
  for found in conversation.lay_out() {
    expect size_of(found, 1) == (100, 744) and 490 <= found.blocks[0].height <= 500
  }
}

test "a height can be given again, in any case and unit, and is priced" {
  var conversation = chop_bar()
  _ = conversation.say(["height 2 100", "HEIGHT 2 6in", "height 1 40cm"])
  expect conversation.listed_heights() == ["1: 400 mm", "2: 152 mm"]

  [only] = conversation.lay_out() else panic("there's one layout")
  expect size_of(only, 0) == (400, 2_320) and size_of(only, 1) == (152, 1_144)
  sheet = conversation.say(["1"])
  expect sheet.contains("Paint: 89 ml ") and sheet.contains("Total: GHS 124.92\n")
}

test "a bad height is refused with its reason, and changes nothing" {
  var conversation = chop_bar()
  if each(true, false) { _ = conversation.say(["height 2 100"]) }
  before = conversation.say(["show"])
  (answer, reason) = each(
    ("height 2 15", "a unit"),
    ("height 2 1.5", "a unit"),
    ("height 2 0", "can't be 0"),
    ("height 2 0.4mm", "can't be 0"),
    ("height 2 -150", "isn't a length"),
    ("height 2 101m", "more than 100 m"),
    ("height", "IMPORTANCE LENGTH"),
    ("height 2", "IMPORTANCE LENGTH"),
    ("height 2 150 200", "IMPORTANCE LENGTH"),
    ("height 02 150", "one digit"),
    ("height 0 150", "one digit"),
    ("height 3 150", "No phrase has importance 3"),
    ("height 3 auto", "No phrase has importance 3"),
  )
  refusal = conversation.say([answer]).lines()[0]
  expect refusal.starts_with("! ") and refusal.contains(reason)
  expect conversation.say(["show"]) == before
}

test "the word height can still be painted, or name a panel" {
  var conversation = chop_bar()
  expect conversation.say(["2 Height 150"]).contains("Phrase 3, importance 2: HEIGHT 150\n")
  expect conversation.say(["change panels", "height 0 0 3m 1m"]).starts_with("Panel 1: height,")
  expect conversation.say(["height 2 150"]).starts_with("! ")
  expect conversation.listed_heights().is_empty()
}

fn Conversation.is_laid_out_as_usual(edit self) -> Bool {
  var usual = chop_bar()
  layouts = @lay_out()
  layouts == usual.lay_out() and layouts.map(found => found.blocks[1].height) == [327, 225, 295]
}

test "a height belongs to the importance, and is forgotten with its last phrase" {
  var conversation = chop_bar()
  _ = conversation.say(["height 2 150", "2 Fufu"])
  for found in conversation.lay_out() {
    expect size_of(found, 1).0 == 150 and size_of(found, 2).0 == 150
  }

  _ = conversation.say(["change wording", "remove 3"])
  expect conversation.listed_heights() == ["2: 150 mm"]
  _ = conversation.say(["remove 2"])
  expect conversation.listed_heights().is_empty()
  _ = conversation.say(["2 024 412 3456"])
  expect conversation.is_laid_out_as_usual()
}

test "a phrase that's replaced gets the height of its new importance" {
  var conversation = chop_bar()
  _ = conversation.say(["height 1 200", "height 2 150", "replace 2 2 Fufu"])
  expect conversation.listed_heights() == ["1: 200 mm", "2: 150 mm"]
  _ = conversation.say(["replace 2 1 Fufu"])
  expect conversation.listed_heights() == ["1: 200 mm"]
  expect conversation.lay_out().all(found => size_of(found, 1).0 == 200)
}

test "auto hands a height back, whether or not it was set" {
  var conversation = chop_bar()
  if each(true, false) { _ = conversation.say(["height 2 150"]) }
  expect conversation.say(["height 2 Auto"]).starts_with("Phrase 1,")
  expect conversation.is_laid_out_as_usual()
}

test "a set height can fill a roomy panel" {
  var conversation = side_by_side("1 Open", "2 Bar")
  _ = conversation.say(["height 2 280"])
  for found in conversation.lay_out() {
    expect size_of(found, 1) == (280, 643) and 290 <= size_of(found, 0).0 <= 300
  }

  conversation = front()
  _ = conversation.say(["done", "change wording", "height 3 270"])
  expect conversation.lay_out().all(found => found.blocks[2..].all(dish => dish.height == 270))
}

// Gives these answers at the wording question, and returns why no layout is then offered.
fn Conversation.objections(edit self, answers: [Str]) -> List<Text> {
  expect not @say(answers).starts_with("! ")
  reply = @say(["done", "yes"])
  expect asked(reply) == "next" and @order().stage == :choosing([])
  lines = reply.lines()
  lines[..lines.size - 1].map(line => copy line)
}

test "a height that's too tall is named, and stays set until it's changed" {
  var conversation = after(["rectangle 3m 1m", "50", "done", "10", "1 Bar"])
  expect conversation.objections(["height 1 950"])
    == ["! The surface has too little room for its wording with importance 1 at 950 mm."]
  expect conversation.listed_heights() == ["1: 950 mm"]
  _ = conversation.say(["change wording", "height 1 600"])
  expect conversation.lay_out().map(found => size_of(found, 0).0) == [600]
}

test "only the panel that has too little room for a height is named" {
  var conversation = side_by_side("2 Open", "1 Bar")
  expect conversation.objections(["height 2 350"])
    == ["! Panel small has too little room for its wording with importance 2 at 350 mm."]

  conversation = side_by_side("1 Open", "2 Bar")
  held_up = "A more important phrase has to be at least as tall."
  expect conversation.objections(["height 2 350"])
    == ["! Panel small has too little room for its wording with importance 2 at 350 mm. {held_up}"]
  expect conversation.objections(["change wording", "height 2 100m"]) == [
    "! Panel small has too little room for its wording with importance 2 at 100000 mm. {held_up}",
    "! Panel big has too little room for its wording with importance 2 at 100000 mm.",
  ]
}

test "the height that's at fault is named, or both if they only fail together" {
  var conversation = chop_bar()
  (name, number, blamed) = each(
    (950, 100, "importance 1 at 950 mm"),
    (490, 380, "importance 1 at 490 mm and importance 2 at 380 mm"),
  )
  expect conversation.objections(["height 1 {name}", "height 2 {number}"])
    == ["! The surface has too little room for its wording with {blamed}."]
}

test "each height that's too much for a panel by itself is named" {
  var conversation = side_by_side("1 Open", "2 Bar")
  (height, blamed) = each(
    (320, "importance 2 at 350 mm and importance 3 at 320 mm"),
    (280, "importance 2 at 350 mm"),
  )
  held_up = "A more important phrase has to be at least as tall."
  expect conversation.objections(["3 Fufu", "height 2 350", "height 3 {height}"])
    == ["! Panel small has too little room for its wording with {blamed}. {held_up}"]
}

test "a height has to read from the road, even if the distance is changed afterward" {
  var conversation = chop_bar()
  _ = conversation.say(["height 2 80"])
  expect conversation.lay_out().all(found => size_of(found, 1).0 == 80)
  expect conversation.objections(["change wording", "change distance", "21"]) == [
    "! Importance 2 can't be 80 mm high, because that reads from only 20 m. The road needs 84 mm.",
  ]
  expect conversation.objections(["change wording", "height 2 14mm", "change distance", "1"])
    == ["! Importance 2 can't be 14 mm high, because the painter paints no letter under 15 mm."]
  _ = conversation.say(["change wording", "height 2 15mm"])
  expect conversation.lay_out().all(found => size_of(found, 1).0 == 15)
}

test "a lesser phrase can be set as tall as a greater one, but no taller" {
  var conversation = chop_bar()
  expect conversation.objections(["height 2 201", "height 1 200"]) == [
    "! Importance 2 can't be 201 mm high while importance 1 is 200 mm, because a less important phrase is never taller.",
  ]
  _ = conversation.say(["change wording", "height 2 200"])
  expect conversation.lay_out().size == 1
}

// From 100 m the number needs 400 mm letters, and takes 2904 of the 2900 mm at a height of 389.
test "when the wording doesn't fit anyway, a height is only blamed if it's at fault too" {
  var conversation = chop_bar()
  no_fit =
    "! The wording doesn't fit in 400 mm letters. It fits in 388 mm letters, which read from 97 m."
  expect conversation.objections(["change distance", "100", "height 1 500"])
    == ["! The surface has too little room for its wording with importance 1 at 500 mm.", no_fit]
  expect conversation.objections(["change wording", "height 1 410"]) == [no_fit]
  expect asked(conversation.say(["change distance", "97", "yes"])) == "layout"
}

// The number fits in 119 mm letters, but 29 m calls for only 116, which leaves the name 150.
test "no height is blamed if the order gets a layout at the distance that's suggested" {
  var conversation = after(["rectangle 1000 400", "50", "done", "30", "1 Chop Bar"])
  no_fit =
    "! The wording doesn't fit in 120 mm letters. It fits in 119 mm letters, which read from 29 m."
  expect conversation.objections(["2 024 412 3456", "height 1 150"]) == [no_fit]

  var nearer = copy conversation
  _ = nearer.say(["change wording", "change distance", "29"])
  expect nearer.lay_out().all(found => found.blocks[0].height == 150)
  expect conversation.objections(["change wording", "height 1 151"])
    == ["! The surface has too little room for its wording with importance 1 at 151 mm.", no_fit]
}

test "the suggested distance excuses a height at or just under the least for the road" {
  var conversation = after(["rectangle 1000 500", "50", "done", "20", "4 & Waakye"])
  _ = conversation.say(["1 Enterprise Sons Tel: Tel: (030) 222 1234"])
  [refusal] =
    conversation.objections([each("height 1 80", "height 4 76")]) else panic("a height is blamed")
  expect refusal.starts_with("! The wording doesn't fit") and refusal.ends_with(" from 19 m.")
  expect asked(conversation.say(["change distance", "19", "yes"])) == "layout"
}

// ## Set heights that only just fit

// The two lines that are ruled for each line of letters, from the top down.
fn ruled_lines(found: Layout) -> List<(Int, Int)> {
  found.blocks.flat_map(block => {
    block.lines.map(line => (line.baseline - block.height, line.baseline))
  })
}

test "a set height can fill the room above a shutter to the millimeter" {
  var conversation = after(["rectangle 5m 3m", "50", "shutter 0 800 5000 2200", "done", "20"])
  _ = conversation.say(["1 Bar", "height 1 700"])
  expect conversation.lay_out().size == 1
  expect conversation.say(["1"]).contains("Rule lines at 50 and 750,")
  expect conversation.objections(["change wording", "height 1 701"])
    == ["! The surface has too little room for its wording with importance 1 at 701 mm."]
}

// A wall with these phrases and then twelve dishes in six-inch letters, at the wording question.
fn menu(wall_height: Int, phrases: [Str], rank: Int) -> Conversation {
  var conversation = after(["rectangle 2000 {wall_height}", "50", "done", "20"] + phrases)
  for dish in "Fufu Banku Kenkey Waakye Jollof Tilapia Goat Chicken Beans Eggs Rice Yam".words() {
    _ = conversation.say(["{rank} {dish}"])
  }

  _ = conversation.say(["height {rank} 6in"])
  conversation
}

test "twelve lines at a set height can fill a wall to the millimeter" {
  var exact = menu(2_298, [], 1), roomy = menu(2_360, [], 1), short = menu(2_297, [], 1)
  expect exact.lay_out().map(found => ruled_lines(found))
    == [List.filled_by(12, i => (50 + 186 * i, 202 + 186 * i))]
  expect roomy.lay_out().size == 1
  expect short.objections([])
    == ["! The surface has too little room for its wording with importance 1 at 152 mm."]
}

test "twelve lines and the heading that they hold up can fill a wall to the millimeter" {
  var exact = menu(2_484, ["1 Menu"], 2), short = menu(2_483, ["1 Menu"], 2)
  expect exact.lay_out().map(found => ruled_lines(found))
    == [List.filled_by(13, i => (50 + 186 * i, 202 + 186 * i))]
  expect short.objections([])[0]
    .contains("too little room for its wording with importance 2 at 152")
}

// AT is 136 mm wide at a height of 99, but only 135 at 100, where its overlap comes to 5 mm.
test "a set height is given if the phrase that it holds up only fits a millimeter taller" {
  var conversation = after(["rectangle 235 600", "50", "done", "5", "1 At", "2 I", "height 2 99"])
  expect conversation.lay_out().map(found => found.blocks.map(block => block.height)) == [[100, 99]]
}

// ## Any customer

table Move        | line: Str {
  yes             | "yes"
  no              | "no"
  done            | "done"
  choose          | "1"
  look            | "show"
  remove          | "remove 1"
  add_phrase      | "2 Waakye 055 123 4567"
  correct_phrase  | "replace 1 3 Spot"
  add_obstacle    | "vent 900 400 300 300"
  add_panel       | "west 0 0 1m 1m"
  add_other_panel | "east 1m 0 1m 1m"
  move_phrase     | "put 2 east"
  set_height      | "height 2 150"
  give_surface    | "oval 2m 1m"
  give_length     | "30"
  change_surface  | "change surface"
  change_margin   | "change margin"
  change_obstacle | "change obstacles"
  change_distance | "change distance"
  change_wording  | "change wording"
  change_panels   | "change panels"
}

// This judges by the transcript alone.
test "what's chalked is the spelling that was last read out and confirmed" (moves: [Move]) {
  set_time_limit(120s)
  var conversation = call_us(), confirmed: Text? = none, has_chosen = false
  var reply = conversation.say(["done"])
  for move in moves.first_items(20) + [Move.done, Move.yes, Move.choose] {
    question = asked(reply)
    if question == "spelling" and move is :yes { confirmed = words_after("    ", reply) }
    if question == "layout" and move is :choose { has_chosen = true }
    if move.line.starts_with("change") { (confirmed, has_chosen) = (none, false) }

    reply = conversation.say([move.line])
    if reply.contains("Chalk marks") or reply.contains("GHS") {
      expect has_chosen and confirmed == words_after("Line ", reply)
    }
  }
}

// Joins the wording from each line that has this prefix, without any label before or after it.
fn words_after(prefix: Str, reply: Str) -> Text {
  lines = reply.lines().filter(line => line.starts_with(prefix))
  lines.map(line => copy (line.cut(':').1 else line).cut('[').0.trim()).join(" ")
}

test "any line at any question gets a reply that ends with a question" (line: Text, given: u8) {
  answers = board + ["1 Bar", "done", "yes", "1"]
  var conversation = after(answers.first_items(given % 9))
  reply = conversation.say([line])
  expect conversation.is_over() or not asked(reply).is_empty()
}

test "any line at the panels question gets a reply that ends with a question" (line: Text) {
  var conversation = front()
  reply = conversation.say([line])
  expect conversation.is_over() or not asked(reply).is_empty()
}

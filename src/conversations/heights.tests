// Setting letter heights, and the layouts that they get.
import /src/layout { Layout }
import ./helpers { after, chop_bar, Conversation, front, side_by_side, size_of }

// ## Setting them

test "the help explains heights" {
  reply = after([]).say(["help"])
  expect reply.contains("height IMPORTANCE LENGTH") and reply.contains("height IMPORTANCE auto")
}

test "a set height is listed and is in every layout, and the name is still made large" {
  var conversation = chop_bar()
  expect conversation.say(["height 2 100"])
    .contains("024 412 3456\nHeight of importance 2: 100 mm\n? wording:")
  for found in conversation.lay_out() {
    expect size_of(found, 1) == (100, 744) and 490 <= found.blocks[0].height <= 500
  }
}

test "a height can be given again, in any case and unit, and is priced" {
  var conversation = chop_bar()
  _ = conversation.say(["height 2 100", "HEIGHT 2 6in", "height 1 40cm"])
  expect conversation.listed_heights() == ["1: 400 mm", "2: 152 mm"]

  [only] = conversation.lay_out() else panic("there's one layout")
  expect size_of(only, 0) == (400, 2_320) and size_of(only, 1) == (152, 1_144)
  sheet = conversation.say(["1"])
  expect sheet.contains("Paint: 89 ml ") and sheet.contains("Total: GHS 124.92\n")
}

test "a bad height is refused with its reason, and changes nothing" {
  var conversation = chop_bar()
  if each(true, false) { _ = conversation.say(["height 2 100"]) }
  before = conversation.say(["show"])
  (answer, reason) = each(
    ("height 2 15", "a unit"),
    ("height 2 1.5", "a unit"),
    ("height 2 0", "can't be 0"),
    ("height 2 0.4mm", "can't be 0"),
    ("height 2 -150", "isn't a length"),
    ("height 2 101m", "more than 100 m"),
    ("height", "IMPORTANCE LENGTH"),
    ("height 2", "IMPORTANCE LENGTH"),
    ("height 2 150 200", "IMPORTANCE LENGTH"),
    ("height 02 150", "one digit"),
    ("height 0 150", "one digit"),
    ("height 3 150", "No phrase has importance 3"),
    ("height 3 auto", "No phrase has importance 3"),
  )
  refusal = conversation.say([answer]).lines()[0]
  expect refusal.starts_with("! ") and refusal.contains(reason)
  expect conversation.say(["show"]) == before
}

test "the word height can still be painted, or name a panel" {
  var conversation = chop_bar()
  expect conversation.say(["2 Height 150"]).contains("Phrase 3, importance 2: HEIGHT 150\n")
  expect conversation.say(["change panels", "height 0 0 3m 1m"]).starts_with("Panel 1: height,")
  expect conversation.say(["height 2 150"]).starts_with("! ")
  expect conversation.listed_heights().is_empty()
}

fn Conversation.is_laid_out_as_usual(edit self) -> Bool {
  var usual = chop_bar()
  layouts = @lay_out()
  layouts == usual.lay_out() and layouts.map(found => found.blocks[1].height) == [327, 225, 295]
}

test "a height belongs to the importance, and is forgotten with its last phrase" {
  var conversation = chop_bar()
  _ = conversation.say(["height 2 150", "2 Fufu"])
  for found in conversation.lay_out() {
    expect size_of(found, 1).0 == 150 and size_of(found, 2).0 == 150
  }

  _ = conversation.say(["change wording", "remove 3"])
  expect conversation.listed_heights() == ["2: 150 mm"]
  _ = conversation.say(["remove 2"])
  expect conversation.listed_heights().is_empty()
  _ = conversation.say(["2 024 412 3456"])
  expect conversation.is_laid_out_as_usual()
}

test "a phrase that's replaced gets the height of its new importance" {
  var conversation = chop_bar()
  _ = conversation.say(["height 1 200", "height 2 150", "replace 2 2 Fufu"])
  expect conversation.listed_heights() == ["1: 200 mm", "2: 150 mm"]
  _ = conversation.say(["replace 2 1 Fufu"])
  expect conversation.listed_heights() == ["1: 200 mm"]
  expect conversation.lay_out().all(found => size_of(found, 1).0 == 200)
}

test "auto hands a height back, whether or not it was set" {
  var conversation = chop_bar()
  if each(true, false) { _ = conversation.say(["height 2 150"]) }
  expect conversation.say(["height 2 Auto"]).starts_with("Phrase 1,")
  expect conversation.is_laid_out_as_usual()
}

test "a set height can fill a roomy panel" {
  var conversation = side_by_side("1 Open", "2 Bar")
  _ = conversation.say(["height 2 280"])
  for found in conversation.lay_out() {
    expect size_of(found, 1) == (280, 643) and 290 <= size_of(found, 0).0 <= 300
  }

  conversation = front()
  _ = conversation.say(["done", "change wording", "height 3 270"])
  expect conversation.lay_out().all(found => found.blocks[2..].all(dish => dish.height == 270))
}

// ## Heights that only just fit

// The two lines that are ruled for each line of letters, from the top down.
fn ruled_lines(found: Layout) -> List<(Int, Int)> {
  found.blocks.flat_map(block => {
    block.lines.map(line => (line.baseline - block.height, line.baseline))
  })
}

test "a set height can fill the room above a shutter to the millimeter" {
  var conversation = after(["rectangle 5m 3m", "50", "shutter 0 800 5000 2200", "done", "20"])
  _ = conversation.say(["1 Bar", "height 1 700"])
  expect conversation.lay_out().size == 1
  expect conversation.say(["1"]).contains("Rule lines at 50 and 750,")
  expect conversation.objections(["change wording", "height 1 701"])
    == ["! The surface has too little room for its wording with importance 1 at 701 mm."]
}

test "another shape is fitted in rows, even if it has a rectangle's corners" {
  surface = each("corners 0,0 5m,0 5m,3m 0,3m", "gable 5m 3m 0", "arch 5m 3m 0")
  var conversation = after([surface, "50", "shutter 0 800 5000 2200", "done", "20", "1 Bar"])
  expect conversation.objections(["height 1 697"])
    == ["! The surface has too little room for its wording with importance 1 at 697 mm."]
  _ = conversation.say(["change wording", "height 1 696"])
  expect conversation.lay_out().map(found => ruled_lines(found)) == [[(50, 746)]]
}

// A wall with these phrases and then twelve dishes in six-inch letters, at the wording question.
fn menu(wall_height: Int, phrases: [Str], rank: Int) -> Conversation {
  var conversation = after(["rectangle 2000 {wall_height}", "50", "done", "20"] + phrases)
  for dish in "Fufu Banku Kenkey Waakye Jollof Tilapia Goat Chicken Beans Eggs Rice Yam".words() {
    _ = conversation.say(["{rank} {dish}"])
  }

  _ = conversation.say(["height {rank} 6in"])
  conversation
}

test "twelve lines at a set height can fill a wall to the millimeter" {
  var exact = menu(2_298, [], 1), roomy = menu(2_360, [], 1), short = menu(2_297, [], 1)
  expect exact.lay_out().map(found => ruled_lines(found))
    == [List.filled_by(12, i => (50 + 186 * i, 202 + 186 * i))]
  expect roomy.lay_out().size == 1
  expect short.objections([])
    == ["! The surface has too little room for its wording with importance 1 at 152 mm."]
}

test "twelve lines and the heading that they hold up can fill a wall to the millimeter" {
  var exact = menu(2_484, ["1 Menu"], 2), short = menu(2_483, ["1 Menu"], 2)
  expect exact.lay_out().map(found => ruled_lines(found))
    == [List.filled_by(13, i => (50 + 186 * i, 202 + 186 * i))]
  expect short.objections([])[0]
    .contains("too little room for its wording with importance 2 at 152")
}

// AT is 136 mm wide at a height of 99, but only 135 at 100, where its overlap comes to 5 mm.
test "a set height is given if the phrase that it holds up only fits a millimeter taller" {
  var conversation = after(["rectangle 235 600", "50", "done", "5", "1 At", "2 I", "height 2 99"])
  expect conversation.lay_out().map(found => found.blocks.map(block => block.height)) == [[100, 99]]
}

test "a set height is given if two phrases that it holds up both need that millimeter" {
  var conversation = after(["rectangle 235 900", "50", "done", "5", "1 At", "2 At", "3 I"])
  _ = conversation.say(["height 3 99"])
  expect conversation.lay_out().map(found => found.blocks.map(block => block.height))
    == [[100, 100, 99]]
}

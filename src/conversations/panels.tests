// Giving panels, putting phrases in them, and lettering them.
import /src/geometry { Rect }
import /src/samples
import ./helpers { after, around, asked, board, Conversation, front, side_by_side }

// The first letter of each phrase's panel, as `show` lists them.
fn Conversation.placement(edit self) -> Text {
  listed = @say(["show"]).lines().filter(line => line.starts_with("Phrase "))
  listed.map(line => copy (line.cut_text("  [panel ").1 else "-")[..1]).join("")
}

// ## Giving the panels

test "the help explains panels" {
  reply = after([]).say(["help"])
  expect reply.contains("change panels") and reply.contains("put NUMBER NAME")
}

test "a panel that's given again keeps its place, whatever its case" {
  var conversation = front()
  listed = """
    Panel 1: top, 5000 by 750 mm, 0 from the left and 0 from the top
    Panel 2: left, 1500 by 2200 mm, 0 from the left and 800 from the top
    Panel 3: right, 1500 by 2200 mm, 3500 from the left and 800 from the top

    """
  expect conversation.say(["Top 0 0 5m 750"]).starts_with(listed)
  expect conversation.say(["show"]).contains("{listed}Phrase 1,")
  expect conversation.placement() == "ttlllllrrrrr"
  expect conversation.say(["remove 1"]).starts_with("Panel 1: left,")
  expect asked(conversation.say(["done"])) == "spelling"
}

test "a bad panel is refused with its reason, and changes nothing" {
  var conversation = front()
  before = conversation.say(["show"])
  (answer, reason) = each(
    ("right 3500 800 1501 2200", "within the surface"),
    ("right 3500 800 1500 2201", "within the surface"),
    ("right 3500 799 1500 2200", "right is read after panel top"),
    ("top 0 0 5000 801", "left is read after panel top"),
    ("left 0 800 3501 2200", "right is read after panel left"),
    ("door 1500 800 2000 2200", "door is read after panel right"),
    ("right 3500 800 1500 2", "a unit"),
    ("right 3500 800 0 2200", "a width and a height"),
    ("right 3500 800 1500 0", "a width and a height"),
    ("right pier 3500 800 1500 2200", "one-word name"),
    ("right 3500 800 1500", "NAME LEFT TOP WIDTH HEIGHT"),
    ("right2 3500 800 1500 2200", "a to z"),
    ("ɔpon 3500 800 1500 2200", "a to z"),
    ("remove 4", "that number"),
  )
  refusal = conversation.say([answer]).lines()[0]
  expect refusal.starts_with("! ") and refusal.contains(reason)
  expect conversation.say(["show"]) == before
}

test "unlike an obstacle, a panel can't pass the edge or share its name" {
  var conversation = after(["rectangle 3m 1m", "50"])
  expect conversation.say(["door 2500 0 1000 1000"]).starts_with("Obstacle 1: door, 1000 by 1000")
  expect conversation.say(["door 0 0 200 200"]).contains("\nObstacle 2: door, 200 by 200")
  expect conversation.say(["door 0 0 0 200"])
    .starts_with("! An obstacle needs a width and a height.\n")

  expect conversation.say(["done", "change panels", "door 2500 0 1000 1000"])
    .starts_with("! That isn't within the surface")
  expect conversation.say(["door 2500 0 500 1000"]).starts_with("Panel 1: door, 500 by 1000")
  expect conversation.say(["door 0 0 200 200"])
    .starts_with("Panel 1: door, 200 by 200 mm, 0 from the left and 0 from the top\n? panels:")
  expect conversation.say(["door 0 0 0 200"]).starts_with("! A panel needs a width and a height.\n")
}

test "a surface has to hold the panels, even those that were given before it" {
  var conversation = if each(true, false) {
    front()
  } else {
    after(["change panels", "right 3500 800 1500 2200", "done"])
  }

  _ = conversation.say(["change surface"])
  before = conversation.say(["show"])
  expect conversation.say([each("rectangle 4m 3m", "rectangle 5m 2999")]).starts_with("! Panel ")
  expect conversation.say(["show"]) == before
  expect conversation.say(["oval 5m 3m"]).starts_with("Surface:")
}

test "there's a limit on panels, at which one can still be changed" {
  var conversation = after(board + ["change panels"])
  for i, name in "abcdefgh".char_list() {
    expect conversation.say(["{name} {100 * i} 0 100 100"]).starts_with("Panel 1:")
  }

  expect conversation.say(["i 800 0 100 100"]).starts_with("! The most is 8 panels.")
  expect conversation.say(["h 700 0 200 100"]).contains("Panel 8: h, 200 by 100")
}

// ## Putting phrases in them

test "phrases start in the first panel, and are shown with it" {
  panels = ["change panels", "top 0 0 2400 600", "low 0 600 2400 600", "done"]
  var conversation =
    after(board + if each(true, false) { panels + ["1 Bar"] } else { ["1 Bar"] + panels })
  expect conversation.say(["2 Open", "put 2 low"]).starts_with("""
    Phrase 1, importance 1: BAR  [panel top]
    Phrase 2, importance 2: OPEN  [panel low]
    ? wording:
    """)
  expect conversation.say(["done"]).contains("    BAR  [panel top]\n    OPEN  [panel low]\n")
}

test "a phrase isn't put out of order, or where there's no such phrase or panel" {
  var conversation = front()
  _ = conversation.say([each("change panels", "change wording")])
  before = conversation.say(["show"])
  answer = each("put 9 left", "put 13 left", "put 0 top", "put 3 roof", "put 3", "put left 3")
  expect conversation.say([answer]).starts_with("! ")
  expect conversation.say(["show"]) == before
}

expect after(board + ["1 Bar"]).say(["put 1 top"]).starts_with("! No panel")

test "a phrase takes later ones along only to keep them in order, and then stays put" {
  var conversation = front()
  for (answer, placement) in [
    ("put 8 LEFT", "ttllllllrrrr"),
    ("put 7 right", "ttllllrrrrrr"),
    ("change wording", "ttllllrrrrrr"),
    ("3 Fish", "ttllllrrrrrrr"),
    ("replace 3 3 Omo Tuo", "ttllllrrrrrrr"),
    ("remove 3", "ttlllrrrrrrr"),
    ("put 2 left", "tllllrrrrrrr"),
    ("put 1 right", "rrrrrrrrrrrr"),
    ("put 1 top", "trrrrrrrrrrr"),
  ] {
    expect not conversation.say([answer]).starts_with("! ")
    expect conversation.placement() == placement
  }
}

test "a removed panel's phrases go to the one before it, or else to the one after" {
  var conversation = front()
  (answers, placement) = each(
    ("remove 1", "lllllllrrrrr"),
    ("remove 2", "tttttttrrrrr"),
    ("remove 3", "ttllllllllll"),
    ("remove 3;remove 1", "llllllllllll"),
    ("remove 3;remove 1;remove 1", "------------"),
  )
  _ = conversation.say(answers.split(';').list())
  expect conversation.placement() == placement
}

// ## Laying them out

test "a shop front is lettered on its board, and down the middle of both piers" {
  var conversation = front()
  for found in conversation.lay_out() {
    blocks = found.blocks
    expect Rect { left: 80, top: 80, right: 4_920, bottom: 720 }.contains(around(blocks[..2]))
    expect Rect { left: 80, top: 880, right: 1_420, bottom: 2_920 }.contains(around(blocks[2..7]))
    expect Rect { left: 3_580, top: 880, right: 4_920, bottom: 2_920 }.contains(around(blocks[7..]))
    expect blocks[2].height >= 200 and blocks[2..].all(dish => dish.height == blocks[2].height)
    for i, block in blocks {
      middle = if i < 2 { 2_500 } else if i < 7 { 750 } else { 4_250 }
      expect block.lines.all(line => (line.left() + line.right() + 1) / 2 == middle)
    }
  }
}

// The headings on a chalk sheet, each with the line that comes after it.
fn headings(sheet: Str) -> List<Text> {
  lines = sheet.lines()
  var found = List<Text>()
  for i, line in lines {
    if line.starts_with("Panel") { found.push("{line} / {lines[i + 1]}") }
  }

  found
}

test "the summary and the sheet give the panels, and there's one price" {
  var conversation = front()
  offer = conversation.say(["done", "yes"])
  expect offer.contains("\n  JOLLOF  (200 mm, reads from 50 m)  [panel left]\n  TILAPIA  (")

  sheet = conversation.say(["1"])
  expect headings(sheet) == [
    "Panel: top / Line 1: GOD IS ABLE CHOP BAR",
    "Panel: left / Line 3: FUFU",
    "Panel: right / Line 8: TILAPIA",
  ]
  expect sheet.count("Total: ") == 1 and sheet.contains(" for 80 letters: ")
}

test "with its last panel removed, the front is one surface again" {
  var conversation = front()
  expect conversation.say(["done", "yes", "1"]).contains("GHS")
  shown = conversation.say(["change panels", "show"])
  expect not shown.contains("Chalk marks") and not shown.contains("GHS")
  expect asked(conversation.say(["remove 3", "remove 1", "remove 1", "done"])) == "spelling"
  expect conversation.say(["yes"]).starts_with(
    "! The wording doesn't fit in 200 mm letters. It fits in 190 mm letters, which read from 47 m.\n"
  )
}

test "heights are judged across the sign, but a cramped panel holds down no greater phrase" {
  for found in side_by_side("1 Open", "2 Bar").lay_out() {
    expect 290 <= found.blocks[0].height <= 300 and found.blocks[1].height <= found.blocks[0].height
  }

  for found in side_by_side("1 Open", "1 Bar").lay_out() {
    expect 290 <= found.blocks[0].height <= 300 and found.blocks[1].height == found.blocks[0].height
  }

  for found in side_by_side("2 Open", "1 Bar").lay_out() {
    expect found.blocks[0].height <= 300 and found.blocks[1].height > 800
  }
}

// An oval in two halves, at the panels question, with both of its phrases in the west.
fn halved_oval() -> Conversation {
  after([
    "oval 3000 1500",
    "30",
    "done",
    "10",
    "1 Chop",
    "1 Bar",
    "done",
    "change panels",
    "west 0 0 1500 1500",
    "east 1500 0 1500 1500",
  ])
}

test "a panel that passes a curved edge is lettered only inside the curve" {
  var conversation = halved_oval()
  _ = conversation.say(["put 2 east"])
  for found in conversation.lay_out() {
    (chop, bar) = (around(found.blocks[..1]), around(found.blocks[1..]))
    expect chop.right <= 1_470 and bar.left >= 1_530
    for box in [chop.grown(30), bar.grown(30)] {
      for x in [box.left, box.right] {
        expect [box.top, box.bottom].all(y => samples.is_on(:oval, 3_000, 1_500, x, y))
      }
    }
  }
}

test "the sketch shows level words side by side" {
  var conversation = halved_oval()
  offer = conversation.say(["put 2 east", "done", "yes"])
  expect offer.replace(" ", "").replace(".", "").contains("\nCHOPBAR\n")

  conversation = front()
  dishes = conversation.say(["done", "yes"]).replace(" ", "").replace(".", "").replace("#", "")
  expect dishes.contains("\nFUFUTILAPIA\n") and dishes.contains("\nJOLLOFEGGS\n")
}

test "an empty panel stays bare, even if it has no room for a letter" {
  var conversation = halved_oval()
  _ = conversation.say([each("east 1500 0 1500 1500", "east 1500 0 20 20")])
  expect conversation.lay_out().all(found => around(found.blocks).right <= 1_470)
  expect headings(conversation.say(["1"])) == ["Panel: west / Line 1: CHOP"]
}

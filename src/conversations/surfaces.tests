// Giving the surface, its margin and its obstacles, and lettering a curved one.
import /src/geometry { Rect }
import ./helpers { after, asked }

// ## Units

test "a small rise or corner is refused until it has a unit" {
  (bare, with_unit) = each(
    ("gable 3m 2m 1", "gable 3m 2m 1m"),
    ("arch 100m 1m 1", "arch 100m 1m 1mm"),
    ("arch 3m 1m 19", "arch 3m 1m 20"),
    ("corners 0,0 3m,0 3m,2m 2,1m 0,2m", "corners 0,0 3m,0 3m,2m 2m,1m 0,2m"),
    ("corners 0,0 3m,0 3m,2m 2m,19 0,2m", "corners 0,0 3m,0 3m,2m 2m,20 0,2m"),
  )
  var conversation = after([])
  refusal = conversation.say([bare])
  expect refusal.starts_with("! ") and refusal.contains("a unit") and asked(refusal) == "surface"
  expect conversation.say([with_unit]).starts_with("Surface:")
}

test "the margin and the distance need no unit, however small" {
  expect after(["rectangle 3m 1m", "2", "done", "2"])
    .say(["show"])
    .contains("Margin: 2 mm\nDistance: 2 m,")
}

test "an obstacle's small measurement is refused until it has a unit" {
  var conversation = after(["rectangle 3m 1m", "50"])
  answer = each("shutter 2 0 1 1", "shutter 2 0 1m 1m", "pipe 500 0 19 1000", "shutter 6 0 4 4")
  refusal = conversation.say([answer]).lines()[0]
  expect refusal.starts_with("! ") and refusal.contains("a unit")
  expect not conversation.say(["show"]).contains("Obstacle")

  accepted = ["shutter 2m 0 1m 1m", "bolt 500 300 12mm 12mm", "lamp 20 0 20 20"]
  expect conversation.say(accepted).starts_with("""
    Obstacle 1: shutter, 1000 by 1000 mm, 2000 from the left and 0 from the top
    Obstacle 2: bolt, 12 by 12 mm, 500 from the left and 300 from the top
    Obstacle 3: lamp, 20 by 20 mm, 20 from the left and 0 from the top
    """)
}

// ## Obstacles

test "an obstacle can be removed" {
  var conversation = after(["rectangle 900 600", "20", "lamp 0 0 9mm 9mm", "vent 50 50 9mm 9mm"])
  reply = conversation.say(["remove 1"])
  expect reply.starts_with("Obstacle 1: vent") and not reply.contains("lamp")
}

test "a bad obstacle is refused, and changes nothing" {
  var conversation = after(["rectangle 900 600", "20", "lamp 0 0 9mm 9mm"])
  before = conversation.say(["show"])
  answer = each(
    "door 0 0 9mm",
    "door 0 0 0 9mm",
    "door 900 0 9mm 9mm",
    "door 0 6m 9mm 9mm",
    "do\u{1b}or 0 0 9mm 9mm",
    "remove 0",
    "remove 2",
    "change color",
  )
  expect conversation.say([answer]).starts_with("! ")
  expect conversation.say(["show"]) == before
}

test "an obstacle with more than four measurements is refused" {
  var conversation = after(["rectangle 10ft 3ft", "50"])
  answer = each(
    "shutter 7ft 3in 1ft 2ft 2ft",
    "shutter 2 200 300 800 600",
    "door 0 300 800 600, window 2200 300 800 600",
    "replace 1 shutter 2200 300 800 600",
  )
  expect conversation.say([answer]).starts_with("! ")
}

test "a surface that would leave an obstacle off it is refused" {
  answers = each(
    "change obstacles;shutter 22m 3m 8m 7m;done",
    "rectangle 30m 10m;50;shutter 22m 3m 8m 7m;change surface",
  )
  var conversation = after(answers.split(';').list())
  reply = conversation.say(["rectangle 3m 1m"])
  expect reply.starts_with("! Obstacle 1 ") and asked(reply) == "surface"
  expect conversation.say(["rectangle 23m 4m"]).starts_with("Surface:")
  expect conversation.say(["change obstacles", "remove 1", "done", "change surface", "oval 3m 1m"])
    .starts_with("Surface:")
}

test "there's a limit on obstacles" {
  var conversation = after(["rectangle 900 600", "20"])
  for _ in 0..50 {
    expect conversation.say(["nail 0 0 9mm 9mm"]).starts_with("Obstacle 1:")
  }

  expect conversation.say(["nail 0 0 9mm 9mm"]).starts_with("! The most is 50 obstacles.")
}

// ## Arches

// The rectangles that are chalked for CHOP BAR, in each layout.
fn chop_bar_on(surface: Str) -> List<List<Rect>> {
  after([surface, "25", "done", "10", "1 Chop Bar"]).lay_out().map(found => {
    marks = found.blocks[0].lines.flat_map(line => line.marks)
    marks.filter(mark => not mark.letter.is_space()).map(mark => mark.rect)
  })
}

test "letters and their margin stay under an arch that's struck with a nail and a string" {
  layouts = chop_bar_on("arch 2400 1200 600")
  expect not layouts.is_empty()
  for rect in layouts.flat_map(rects => rects.map(letter => letter.grown(25))) {
    for x in [rect.left, rect.right] {
      expect F64((x - 1_200).pow(2) + (rect.top - 1_500).pow(2)).sqrt() <= 1_500.5
    }
  }
}

fn row(top: Int, bottom: Int, spans: [(Int, Int)]) -> List<Rect> {
  spans.map(((left, right)) => Rect { left, top, right, bottom })
}

test "an arch that rises by half its width or more is laid out under half an oval" {
  expect chop_bar_on("arch 2000 1500 1000") == [
    row(387, 873, [(257, 588), (647, 968), (1027, 1387), (1446, 1743)])
      + row(985, 1471, [(442, 754), (813, 1183), (1242, 1558)]),
    row(1072, 1406, [(26, 254), (295, 516), (557, 805), (846, 1050)])
      + row(1072, 1406, [(1206, 1420), (1461, 1715), (1756, 1974)]),
  ]
  expect chop_bar_on("arch 1000 2000 900") == [
    row(1102, 1412, [(25, 236), (274, 479), (517, 747), (785, 975)])
      + row(1487, 1797, [(143, 342), (380, 616), (654, 856)]),
    row(1346, 1508, [(26, 137), (157, 264), (284, 404), (424, 523)])
      + row(1346, 1508, [(599, 703), (723, 847), (867, 973)]),
  ]
}

test "an arch that hardly rises gets a layout" {
  expect not chop_bar_on(each("arch 100m 1m 1mm", "arch 100m 1m 0")).is_empty()
}

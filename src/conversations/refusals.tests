// What the customer is told when there's no layout.
import ./helpers { after, asked, chop_bar, front, side_by_side, size_of }

// ## Wording that doesn't fit

// There are 560 mm between the margins. The number takes 559 at a height of 74, and 564 at 75.
test "when the wording doesn't fit, the distance that's suggested works" {
  var conversation = after(["rectangle 600 300", "20", "done", "50", "1 024 412 3456", "done"])
  expect conversation.say(["yes"]).starts_with(
    "! The wording doesn't fit in 200 mm letters. It fits in 74 mm letters, which read from 18 m."
  )
  expect conversation.say(["1"]).starts_with("! No layout has that number.")
  expect asked(conversation.say(["change distance", "18", "yes"])) == "layout"
  expect conversation.say(["change margin", "150", "yes"]).contains("smallest letters")
}

// The number is 1488 mm wide in 200 mm letters, and the pier has 1340.
test "when the wording doesn't fit, the panel that's too full is named" {
  var conversation = front()
  expect conversation.say(["put 2 left", "done", "yes"]).lines() == [
    "! The wording doesn't fit in 200 mm letters. It fits in 178 mm letters, which read from 44 m. Panel left has too little room.",
    "? next: Type change wording, change panels, change distance or change margin to try again.",
  ]
  expect asked(conversation.say(["change distance", "44", "yes"])) == "layout"
}

test "each panel that's too full is named, even if the margin leaves it no room at all" {
  var conversation = front()
  _ = conversation.say([
    "top 0 0 5000 500",
    each("right 3500 800 1500 160", "right 3500 800 100 2200"),
  ])
  expect conversation.say(["done", "yes"]).lines()[0]
    == "! The wording doesn't fit, even in the painter's smallest letters. Panel top has too little room. Panel right has too little room."
}

// ## Heights that no amount of room would allow

test "a height has to read from the road, even if the distance is changed afterward" {
  var conversation = chop_bar()
  _ = conversation.say(["height 2 80"])
  expect conversation.lay_out().all(found => size_of(found, 1).0 == 80)
  expect conversation.objections(["change wording", "change distance", "21"]) == [
    "! Importance 2 can't be 80 mm high, because that reads from only 20 m. The road needs 84 mm.",
  ]
  expect conversation.objections(["change wording", "height 2 14mm", "change distance", "1"])
    == ["! Importance 2 can't be 14 mm high, because the painter paints no letter under 15 mm."]
  _ = conversation.say(["change wording", "height 2 15mm"])
  expect conversation.lay_out().all(found => size_of(found, 1).0 == 15)
}

test "a lesser phrase can be set as tall as a greater one, but no taller" {
  var conversation = chop_bar()
  expect conversation.objections(["height 2 201", "height 1 200"]) == [
    "! Importance 2 can't be 201 mm high while importance 1 is 200 mm, because a less important phrase is never taller.",
  ]
  _ = conversation.say(["change wording", "height 2 200"])
  expect conversation.lay_out().size == 1
}

// ## Heights that leave too little room

test "a height that's too tall is named, and stays set until it's changed" {
  var conversation = after(["rectangle 3m 1m", "50", "done", "10", "1 Bar"])
  expect conversation.objections(["height 1 950"])
    == ["! The surface has too little room for its wording with importance 1 at 950 mm."]
  expect conversation.listed_heights() == ["1: 950 mm"]
  _ = conversation.say(["change wording", "height 1 600"])
  expect conversation.lay_out().map(found => size_of(found, 0).0) == [600]
}

test "only the panel that has too little room for a height is named" {
  var conversation = side_by_side("2 Open", "1 Bar")
  expect conversation.objections(["height 2 350"])
    == ["! Panel small has too little room for its wording with importance 2 at 350 mm."]

  conversation = side_by_side("1 Open", "2 Bar")
  held_up = "A more important phrase has to be at least as tall."
  expect conversation.objections(["height 2 350"])
    == ["! Panel small has too little room for its wording with importance 2 at 350 mm. {held_up}"]
  expect conversation.objections(["change wording", "height 2 100m"]) == [
    "! Panel small has too little room for its wording with importance 2 at 100000 mm. {held_up}",
    "! Panel big has too little room for its wording with importance 2 at 100000 mm.",
  ]
}

test "the height that's at fault is named, or both if they only fail together" {
  var conversation = chop_bar()
  (name, number, blamed) = each(
    (950, 100, "importance 1 at 950 mm"),
    (490, 380, "importance 1 at 490 mm and importance 2 at 380 mm"),
  )
  expect conversation.objections(["height 1 {name}", "height 2 {number}"])
    == ["! The surface has too little room for its wording with {blamed}."]
}

test "each height that's too much for a panel by itself is named" {
  var conversation = side_by_side("1 Open", "2 Bar")
  (height, blamed) = each(
    (320, "importance 2 at 350 mm and importance 3 at 320 mm"),
    (280, "importance 2 at 350 mm"),
  )
  held_up = "A more important phrase has to be at least as tall."
  expect conversation.objections(["3 Fufu", "height 2 350", "height 3 {height}"])
    == ["! Panel small has too little room for its wording with {blamed}. {held_up}"]
}

test "heights that only fail together go unnamed while another fails alone" {
  var conversation = after(["rectangle 3m 1m", "50", "done", "5", "1 Bar", "2 Open", "3 Fufu"])
  expect conversation.objections(["height 1 950", "height 2 300", "height 3 250"])
    == ["! The surface has too little room for its wording with importance 1 at 950 mm."]
  expect conversation.objections(["change wording", "height 1 auto"]) == [
    "! The surface has too little room for its wording with importance 2 at 300 mm and importance 3 at 250 mm. A more important phrase has to be at least as tall.",
  ]
}

// AT fits here at a height of 100, but not at the 99 that it's held up to.
test "blame doesn't try a millimeter taller, so it can name one height too many" {
  var conversation = after(["rectangle 235 600", "50", "done", "5", "1 At", "2 I", "3 I"])
  expect conversation.objections(["height 2 99", "height 3 10mm"]) == [
    "! Importance 3 can't be 10 mm high, because the painter paints no letter under 15 mm.",
    "! The surface has too little room for its wording with importance 2 at 99 mm. A more important phrase has to be at least as tall.",
  ]
  _ = conversation.say(["change wording", "height 3 auto"])
  expect conversation.lay_out().all(found => size_of(found, 1).0 == 99)
}

// ## Set heights, where the wording doesn't fit anyway

// From 100 m the number needs 400 mm letters, and takes 2904 of the 2900 mm at a height of 389.
test "when the wording doesn't fit anyway, a height is only blamed if it's at fault too" {
  var conversation = chop_bar()
  no_fit =
    "! The wording doesn't fit in 400 mm letters. It fits in 388 mm letters, which read from 97 m."
  expect conversation.objections(["change distance", "100", "height 1 500"])
    == ["! The surface has too little room for its wording with importance 1 at 500 mm.", no_fit]
  expect conversation.objections(["change wording", "height 1 410"]) == [no_fit]
  expect asked(conversation.say(["change distance", "97", "yes"])) == "layout"
}

// The number fits in 119 mm letters, but 29 m calls for only 116, which leaves the name 150.
test "no height is blamed if the order gets a layout at the distance that's suggested" {
  var conversation = after(["rectangle 1000 400", "50", "done", "30", "1 Chop Bar"])
  no_fit =
    "! The wording doesn't fit in 120 mm letters. It fits in 119 mm letters, which read from 29 m."
  expect conversation.objections(["2 024 412 3456", "height 1 150"]) == [no_fit]

  var nearer = copy conversation
  _ = nearer.say(["change wording", "change distance", "29"])
  expect nearer.lay_out().all(found => found.blocks[0].height == 150)
  expect conversation.objections(["change wording", "height 1 151"])
    == ["! The surface has too little room for its wording with importance 1 at 151 mm.", no_fit]
}

test "the suggested distance excuses a height at or just under the least for the road" {
  var conversation = after(["rectangle 1000 500", "50", "done", "20", "4 & Waakye"])
  _ = conversation.say(["1 Enterprise Sons Tel: Tel: (030) 222 1234"])
  [refusal] =
    conversation.objections([each("height 1 80", "height 4 76")]) else panic("a height is blamed")
  expect refusal.starts_with("! The wording doesn't fit") and refusal.ends_with(" from 19 m.")
  expect asked(conversation.say(["change distance", "19", "yes"])) == "layout"
}

test "the reasons come in order: each height's own, then the room, and then the advice" {
  var conversation = after(["rectangle 1000 400", "50", "done", "30", "1 Chop Bar"])
  expect conversation.objections(["2 024 412 3456", "height 1 100", "height 2 160"]) == [
    "! Importance 1 can't be 100 mm high, because that reads from only 25 m. The road needs 120 mm.",
    "! Importance 2 can't be 160 mm high while importance 1 is 100 mm, because a less important phrase is never taller.",
    "! The surface has too little room for its wording with importance 2 at 160 mm.",
    "! The wording doesn't fit in 120 mm letters. It fits in 119 mm letters, which read from 29 m.",
  ]
}

test "a height is blamed even if the wording fits at no distance" {
  var conversation = after(["rectangle 200 200", "50", "done", "5", "1 024 412 3456"])
  expect conversation.objections(["height 1 30"]) == [
    "! The surface has too little room for its wording with importance 1 at 30 mm.",
    "! The wording doesn't fit, even in the painter's smallest letters.",
  ]
}

test "one panel can be too small for a height, and another for its wording" {
  var conversation = after(["rectangle 3m 1m", "50", "done", "20", "1 Open", "2 024 412 3456"])
  _ = conversation.say(["height 1 350", "done", "change panels"])
  no_fit = "! The wording doesn't fit in 80 mm letters. It fits in 66 mm letters, which read from 16 m. Panel b has too little room."
  expect conversation.objections(["a 0 0 2000 400", "b 2000 0 600 1000", "put 2 b"])
    == ["! Panel a has too little room for its wording with importance 1 at 350 mm.", no_fit]
  expect conversation.objections(["change wording", "height 1 300"]) == [no_fit]

  offer = conversation.say(["change distance", "16", "yes"])
  expect offer.contains("\n  OPEN  (300 mm,") and offer.contains("\n  024 412 3456  (66 mm,")
}

test "the advice is worked out in rows, even on a rectangle with a set height" {
  var conversation = after(["rectangle 5m 3m", "50", "shutter 0 800 5000 2200", "done", "175"])
  no_fit =
    "! The wording doesn't fit in 700 mm letters. It fits in 696 mm letters, which read from 174 m."
  expect conversation.objections(["1 Bar"]) == [no_fit]
  expect conversation.objections(["change wording", "height 1 701"]).last() == no_fit
  expect conversation.say(["change wording", "height 1 700", "done", "yes"])
    .contains("\n  BAR  (700 mm,")
}

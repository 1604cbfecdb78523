// What the customer is told when there's no layout.
import ./helpers { after, asked, chop_bar, front, side_by_side, size_of }

// ## Wording that doesn't fit

// There are 560 mm between the margins. The number takes 559 at a height of 74, and 564 at 75.
test "when the wording doesn't fit, the distance that's suggested works" {
  var conversation = after(["rectangle 600 300", "20", "done", "50", "1 024 412 3456", "done"])
  expect conversation.say(["yes"]).starts_with(
    "! The wording doesn't fit in 200 mm letters. It fits in 74 mm letters, which read from 18 m."
  )
  expect conversation.say(["1"]).starts_with("! No layout has that number.")
  expect asked(conversation.say(["change distance", "18", "yes"])) == "layout"
  expect conversation.say(["change margin", "150", "yes"]).contains("smallest letters")
}

// The number is 1488 mm wide in 200 mm letters, and the pier has 1340.
test "when the wording doesn't fit, the panel that's too full is named" {
  var conversation = front()
  expect conversation.say(["put 2 left", "done", "yes"]).lines() == [
    "! The wording doesn't fit in 200 mm letters. It fits in 178 mm letters, which read from 44 m. Panel left has too little room.",
    "? next: Type change wording, change panels, change distance or change margin to try again.",
  ]
  expect asked(conversation.say(["change distance", "44", "yes"])) == "layout"
}

test "each panel that's too full is named, even if the margin leaves it no room at all" {
  var conversation = front()
  _ = conversation.say([
    "top 0 0 5000 500",
    each("right 3500 800 1500 160", "right 3500 800 100 2200"),
  ])
  expect conversation.say(["done", "yes"]).lines()[0]
    == "! The wording doesn't fit, even in the painter's smallest letters. Panel top has too little room. Panel right has too little room."
}

// ## Heights that no amount of room would allow

test "a height has to read from the road, even if the distance is changed afterward" {
  var conversation = chop_bar()
  _ = conversation.say(["height 2 80"])
  expect conversation.lay_out().all(found => size_of(found, 1).0 == 80)
  expect conversation.objections(["change wording", "change distance", "21"]) == [
    "! Importance 2 can't be 80 mm high, because that reads from only 20 m. The road needs 84 mm.",
  ]
  expect conversation.objections(["change wording", "height 2 14mm", "change distance", "1"])
    == ["! Importance 2 can't be 14 mm high, because the painter paints no letter under 15 mm."]
  _ = conversation.say(["change wording", "height 2 15mm"])
  expect conversation.lay_out().all(found => size_of(found, 1).0 == 15)
}

test "a lesser phrase can be set as tall as a greater one, but no taller" {
  var conversation = chop_bar()
  expect conversation.objections(["height 2 201", "height 1 200"]) == [
    "! Importance 2 can't be 201 mm high while importance 1 is 200 mm, because a less important phrase is never taller.",
  ]
  _ = conversation.say(["change wording", "height 2 200"])
  expect conversation.lay_out().size == 1
}

// ## Heights that leave too little room

test "a height that's too tall is named, and stays set until it's changed" {
  var conversation = after(["rectangle 3m 1m", "50", "done", "10", "1 Bar"])
  expect conversation.objections(["height 1 950"])
    == ["! The surface has too little room for its wording with importance 1 at 950 mm."]
  expect conversation.listed_heights() == ["1: 950 mm"]
  _ = conversation.say(["change wording", "height 1 600"])
  expect conversation.lay_out().map(found => size_of(found, 0).0) == [600]
}

test "only the panel that has too little room for a height is named" {
  var conversation = side_by_side("2 Open", "1 Bar")
  expect conversation.objections(["height 2 350"])
    == ["! Panel small has too little room for its wording with importance 2 at 350 mm."]

  conversation = side_by_side("1 Open", "2 Bar")
  held_up = "A more important phrase has to be at least as tall."
  expect conversation.objections(["height 2 350"])
    == ["! Panel small has too little room for its wording with importance 2 at 350 mm. {held_up}"]
  expect conversation.objections(["change wording", "height 2 100m"]) == [
    "! Panel small has too little room for its wording with importance 2 at 100000 mm. {held_up}",
    "! Panel big has too little room for its wording with importance 2 at 100000 mm.",
  ]
}

test "the height that's at fault is named, or both if they only fail together" {
  var conversation = chop_bar()
  (name, number, blamed) = each(
    (950, 100, "importance 1 at 950 mm"),
    (490, 380, "importance 1 at 490 mm and importance 2 at 380 mm"),
  )
  expect conversation.objections(["height 1 {name}", "height 2 {number}"])
    == ["! The surface has too little room for its wording with {blamed}."]
}

test "each height that's too much for a panel by itself is named" {
  var conversation = side_by_side("1 Open", "2 Bar")
  (height, blamed) = each(
    (320, "importance 2 at 350 mm and importance 3 at 320 mm"),
    (280, "importance 2 at 350 mm"),
  )
  held_up = "A more important phrase has to be at least as tall."
  expect conversation.objections(["3 Fufu", "height 2 350", "height 3 {height}"])
    == ["! Panel small has too little room for its wording with {blamed}. {held_up}"]
}

// ## Set heights, where the wording doesn't fit anyway

// From 100 m the number needs 400 mm letters, and takes 2904 of the 2900 mm at a height of 389.
test "when the wording doesn't fit anyway, a height is only blamed if it's at fault too" {
  var conversation = chop_bar()
  no_fit =
    "! The wording doesn't fit in 400 mm letters. It fits in 388 mm letters, which read from 97 m."
  expect conversation.objections(["change distance", "100", "height 1 500"])
    == ["! The surface has too little room for its wording with importance 1 at 500 mm.", no_fit]
  expect conversation.objections(["change wording", "height 1 410"]) == [no_fit]
  expect asked(conversation.say(["change distance", "97", "yes"])) == "layout"
}

// The number fits in 119 mm letters, but 29 m calls for only 116, which leaves the name 150.
test "no height is blamed if the order gets a layout at the distance that's suggested" {
  var conversation = after(["rectangle 1000 400", "50", "done", "30", "1 Chop Bar"])
  no_fit =
    "! The wording doesn't fit in 120 mm letters. It fits in 119 mm letters, which read from 29 m."
  expect conversation.objections(["2 024 412 3456", "height 1 150"]) == [no_fit]

  var nearer = copy conversation
  _ = nearer.say(["change wording", "change distance", "29"])
  expect nearer.lay_out().all(found => found.blocks[0].height == 150)
  expect conversation.objections(["change wording", "height 1 151"])
    == ["! The surface has too little room for its wording with importance 1 at 151 mm.", no_fit]
}

test "the suggested distance excuses a height at or just under the least for the road" {
  var conversation = after(["rectangle 1000 500", "50", "done", "20", "4 & Waakye"])
  _ = conversation.say(["1 Enterprise Sons Tel: Tel: (030) 222 1234"])
  [refusal] =
    conversation.objections([each("height 1 80", "height 4 76")]) else panic("a height is blamed")
  expect refusal.starts_with("! The wording doesn't fit") and refusal.ends_with(" from 19 m.")
  expect asked(conversation.say(["change distance", "19", "yes"])) == "layout"
}

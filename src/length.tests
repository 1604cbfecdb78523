expect ["2400", "2400mm", "240CM", "2.4m"].all(word => read(word) == 2_400)
expect read("8ft") == 2_438 and read("0.5in") == 13
expect read("0") == 0 and read("100m") == max_mm
expect read_distance("15") == 15_000 and read_distance("50ft") == 15_240
expect read_distance("1.5") == 1_500
expect read_distance("0.9") fails Refusal { .. }
expect in_meters(20_000) == "20 m" and in_meters(15_240) == "15.24 m"

test "what isn't a length on a surface is refused" {
  word = each(
    "",
    "m",
    "-5",
    "1,200",
    "2.4",
    "1.2.3",
    "5km",
    "1e3",
    "½",
    "100001",
    "99999999999999999999ft",
  )
  expect read(word) fails Refusal { .. }
}

test "any word is read or refused" (word: Text) {
  _ = read(word) catch _ { 0 }
}

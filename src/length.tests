expect ["2400", "2400mm", "240CM", "2.4m"].all(word => read(word) == 2_400)
expect read("8ft") == 2_438 and read("0.5in") == 13
expect read("0") == 0 and read("100m") == max_mm

test "what isn't a length on a surface is refused" {
  word =
    each("", "m", "-5", "1,200", "1.2.3", "5km", "1e3", "½", "100001", "99999999999999999999ft")
  expect read(word) fails Refusal { .. }
}

test "any word is read or refused" (word: Text) {
  _ = read(word) catch _ { 0 }
}

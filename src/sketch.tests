import ./samples
import ./search

fn drawn(surface: Str, obstacles: [Str], phrases: [Str]) -> Text {
  brief = samples.brief_of(surface, 0, obstacles, phrases)
  draw(brief, search.propose(brief, 200)[0])
}

test "the sketch shows the outline, the obstacles and the letters" {
  expect drawn("gable 6400 800 400", ["door 0 400 3200 400"], ["1 BAR"]).lines() == [
    "                          ................",
    "          ................................................",
    "  ################################B      A      R.................",
    "  ################################................................",
  ]
}

test "every line is shown, however small" {
  picture =
    drawn("rectangle 20m 300", [], List.filled(5, "1 " + "I".repeat(70)).map(text => text[..]))
  expect picture.lines().count(row => row.contains("=") and row.ends_with("I".repeat(70))) == 5
}

test "a very long or very tall surface still makes a small sketch" {
  picture =
    drawn(each("rectangle 100m 50", "rectangle 50 100m", "rectangle 100m 100m"), [], ["1 I"])
  expect picture.contains("I") and picture.lines().size <= max_rows
  expect picture.lines().all(row => row.size <= max_columns + 2)
}

// Each phrase is in a panel of its own. Returns the rows that have any letters.
fn side_by_side(surface: Str, panels: [Str], phrases: [Str]) -> List<Text> {
  plain = samples.brief_of(surface, 0, [], phrases)
  brief = samples.in_panels(plain, panels, List.filled_by(panels.size, i => Size(i)))
  picture = draw(brief, search.propose(brief, 200)[0])
  picture.lines()
    .filter_map(row => if row.trim_chars(ascii_set(" .")).is_empty() { none } else { copy row })
}

test "lines that are level are drawn side by side, with a column between them" {
  expect side_by_side(
    "rectangle 6400 800",
    ["a 0 0 1650 800", "b 1650 0 1650 800"],
    ["1 BAR", "1 BAR"],
  ) == ["  B       A       R.B      A      R..............................."]
}

test "nearly level lines are drawn side by side, even on either side of where two rows meet" {
  [row] = side_by_side("rectangle 6400 800", ["a 0 0 900 790", "b 900 0 900 800"], ["1 I", "1 O"])
    else panic("they're in different rows")
  expect row.contains("I") and row.contains("O")
}

test "small lines that share a row are only side by side if they're level" {
  panels = ["a 0 0 20m 100", "b 30m 100 20m 100", "c 60m 100 20m 100"]
  rows = side_by_side("rectangle 100m 20m", panels, ["1 TOP", "1 LEFT", "1 RIGHT"])
  expect rows.map(row => copy row.trim_chars(ascii_set(" .="))) == ["TOP", "LEFT  RIGHT"]
}

test "level lines aren't hidden, even if they all fall in one column" {
  names = "abcdefgh".char_list()
  panels = List.filled_by(8, i => "{names[i]} {99_200 + 100 * i} 0 100 100")
  phrases = names.map(name => "1 {name}")
  rows =
    side_by_side("rectangle 100m 1m", panels.map(text => text[..]), phrases.map(text => text[..]))
  expect rows == ["  {".".repeat(63)}A  B  C  D  E  F  G  H"]
}

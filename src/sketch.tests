import ./samples
import ./search

fn drawn(surface: Str, obstacles: [Str], phrases: [Str]) -> Text {
  brief = samples.brief_of(surface, 0, obstacles, phrases)
  draw(brief, search.propose(brief, 200)[0])
}

test "the sketch shows the outline, the obstacles and the letters" {
  expect drawn("gable 6400 800 400", ["door 0 400 3200 400"], ["1 BAR"]).lines() == [
    "                          ................",
    "          ................................................",
    "  ################################B      A      R.................",
    "  ################################................................",
  ]
}

test "every line is shown, however small" {
  picture =
    drawn("rectangle 20m 300", [], List.filled(5, "1 " + "I".repeat(70)).map(text => text[..]))
  expect picture.lines().count(row => row.contains("=") and row.ends_with("I".repeat(70))) == 5
}

test "a very long or very tall surface still makes a small sketch" {
  picture =
    drawn(each("rectangle 100m 50", "rectangle 50 100m", "rectangle 100m 100m"), [], ["1 I"])
  expect picture.contains("I") and picture.lines().size <= max_rows
  expect picture.lines().all(row => row.size <= max_columns + 2)
}

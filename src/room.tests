import ./length { Mm }
import ./samples

fn whole(brief: Brief) -> Room? { of(brief, brief.area(0), grain_for(brief)) }

// These surfaces are short enough that a row is one millimeter.
fn spans_in(surface: Str, margin: Mm, obstacles: [Str], top: Int, bottom: Int) -> List<(Int, Int)> {
  space = whole(samples.brief_of(surface, margin, obstacles, [])) else panic("there's no room")
  space.spans(top - margin, bottom - top).map(span => (span.left, span.right))
}

expect spans_in("rectangle 900 300", 20, [], 20, 280) == [(20, 880)]
expect spans_in("rectangle 900 300", 0, [], 0, 300) == [(0, 900)]
expect spans_in("gable 400 300 200", 10, [], 110, 200) == [(110, 290)]
expect whole(samples.brief_of("rectangle 900 300", 150, [], [])) is none

test "an obstacle and its margin split only the rows beside it" {
  door = ["door 300 100 200 200"]
  expect spans_in("rectangle 900 300", 20, door, 20, 80) == [(20, 880)]
  expect spans_in("rectangle 900 300", 20, door, 20, 81) == [(20, 280), (520, 880)]
}

test "a panel's room is a margin inside its own edges, and clear of any obstacle that it covers" {
  brief = samples.brief_of("rectangle 900 300", 20, ["door 300 100 200 200"], [])
  space =
    of(brief, Rect { left: 100, top: 30, right: 600, bottom: 250 }, :rows) else panic("no room")
  expect space.top_of(0) == 50 and space.top_of(space.row_count()) == 230
  expect space.spans(0, 30) == [Span { left: 120, right: 580 }]
  expect space.spans(0, 31) == [Span { left: 120, right: 280 }, Span { left: 520, right: 580 }]
}

test "a notch isn't room" {
  notched = "corners 0,0 100,0 100,150 300,150 300,0 400,0 400,300 0,300"
  expect spans_in(notched, 0, [], 100, 200) == [(0, 100), (300, 400)]
  expect spans_in(notched, 0, [], 150, 200) == [(0, 400)]
}

test "a run of rows covers what it was asked to, wherever it starts" (
  height: Mm,
  mm: u16,
  row: u8,
) {
  space =
    whole(samples.brief_of("rectangle 100 {max(height, 50)}", 7, [], [])) else panic("no room")
  expect space.top_of(row + space.rows_for(mm)) - space.top_of(row) >= mm
  expect space.top_of(space.row_count()) == max(height, 50) - 7
}

test "the table of widths agrees with the spans" {
  space =
    whole(samples.brief_of("oval 300 80", 5, ["lamp 100 30 20 10mm"], [])) else panic("no room")
  for row in 0..space.row_count() {
    for count in 1..=space.row_count() - row {
      width = space.spans(row, count).map(span => span.width()).max() else 0
      expect space.fits(row, count, width) and not space.fits(row, count, width + 1)
    }
  }

  expect not space.fits(69, 2, 1) and not space.fits(-1, 2, 1)
}

// A lamp and a vent, one level with part of the other, and a post that goes past the bottom.
test "with a set height, a rectangle's few bands give what a band for each row would" {
  obstacles = ["lamp 100 20 20 10mm", "vent 180 25 60 20", "post 30 60 20 90"]
  plain = samples.brief_of("rectangle 300 80", 5, obstacles, [])
  by_row = whole(plain) else panic("no room")
  space = whole(Brief { ..plain, set_heights: Map.of_pairs([(1, 40)]) }) else panic("no room")
  expect space.bands.size == 6 and by_row.bands.size == 70

  (count, width) = (each(1, 5, 10, 11, 40, 70), each(85, 170, 171, 240, 241, 290))
  rows = List.filled_by(71 - count, row => Int(row))
  fitting = rows.filter(row => by_row.fits(row, count, width))
  for row in rows {
    expect space.spans(row, count) == by_row.spans(row, count)
    expect space.first_fit(row, count, width) == fitting.filter(other => other >= row).min()
    expect space.last_fit(row, count, width) == fitting.filter(other => other <= row).max()
  }
}

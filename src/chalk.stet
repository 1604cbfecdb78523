// The measurements that the painter takes to the surface.
import unicode
import ./brief { Brief }
import ./layout { Layout, Line }

pub fn sheet(brief: Brief, confirmed: Layout) -> Text {
  var out = "Chalk marks, in mm from the left and from the top of the surface\n", number = 0
  for i, block in confirmed.blocks {
    panel = brief.phrases[i].panel
    if not brief.panels.is_empty() and (i == 0 or brief.phrases[i - 1].panel != panel) {
      out.add("Panel: {brief.panels[panel].name}\n")
    }

    for line in block.lines {
      number += 1
      out.add("Line {number}: {line.text()}\n")
      out.add("  Rule lines at {line.baseline - block.height} and {line.baseline}")
      out.add(", for letters {block.height} high.\n{letter_table(line)}")
    }
  }

  out
}

// A letter's top and bottom differ from the ruled lines only for an accent or a tail.
fn letter_table(line: Line) -> Text {
  var rows: List<List<Text>> = [["  letter", "left", "right", "top", "bottom"]]
  for mark in line.marks {
    if mark.letter.is_space() { continue }
    rect = mark.rect
    rows.push([
      "  {mark.letter.text}",
      "{rect.left}",
      "{rect.right}",
      "{rect.top}",
      "{rect.bottom}",
    ])
  }

  unicode.format_table(rows, [:left, :right, :right, :right, :right])
}

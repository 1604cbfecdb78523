import ./layout { Block }
import ./samples

test "each letter gets its own measurements, and a space gets none" {
  brief = samples.brief_of("rectangle 900 600", 50, [], ["1 WÃ Q"])
  letters = brief.phrases[0].letters
  line = Line { start: 0, baseline: 300, marks: layout.set_letters(letters, 100, 50, 300) }
  expect sheet(brief, Layout { blocks: [Block { height: 100, lines: [line] }] }) == """
    Chalk marks, in mm from the left and from the top of the surface
    Line 1: WÃ Q
      Rule lines at 200 and 300, for letters 100 high.
      letter  left  right  top  bottom
      W         50    154  200     300
      Ã        166    242  174     300
      Q        288    362  200     312

    """
}

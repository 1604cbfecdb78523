// Each test spoils a good layout in one way, since a check that accepted anything would let every
// other test pass.
import ./samples

fn sample() -> Brief {
  samples.brief_of("rectangle 2000 1000", 50, ["vent 1800 0 200 200"], ["1 JOY BAR", "2 024 412"])
}

fn line(phrase: Phrase, start: Size, end: Size, height: Mm, left: Int, baseline: Int) -> Line {
  marks = layout.set_letters(phrase.letters[start..end], height, left, baseline)
  Line { start, baseline, marks }
}

// JOY is 432 mm wide at this height, so it has from 50 to 1318 to start in, beside the vent.
fn placed(left: Int = 50, baseline: Int = 250, number_height: Mm = 100) -> Layout {
  phrases = sample().phrases
  name = [line(phrases[0], 0, 3, 200, left, baseline), line(phrases[0], 4, 7, 200, 50, 600)]
  number = [line(phrases[1], 0, 7, number_height, 50, 950)]
  Layout {
    blocks: [Block { height: 200, lines: name }, Block { height: number_height, lines: number }],
  }
}

test "a letter may reach the margin, but not cross it" {
  expect placed().blocks[0].lines[0].right() == 50 + 432
  expect hold(sample(), placed()) and hold(sample(), placed(left: 1_318))
  expect not hold(sample(), placed(left: 49)) and not hold(sample(), placed(baseline: 249))
  expect not hold(sample(), placed(left: 1_319)) and not hold(sample(), placed(left: 5_000))
}

test "a letter isn't chalked in a notch, though it's far from every edge" {
  notched = "corners 0,0 500,0 500,700 1500,700 1500,0 2000,0 2000,1000 0,1000"
  brief = samples.brief_of(notched, 20, [], ["1 I"])
  (left, is_on_surface) = each((250, true), (1_000, false), (1_750, true), (2_250, false))
  block = Block { height: 100, lines: [line(brief.phrases[0], 0, 1, 100, left, 400)] }
  expect hold(brief, Layout { blocks: [block] }) == is_on_surface
}

test "a phrase is readable, and no taller than a more important one" {
  expect hold(sample(), placed(number_height: 200)) and hold(sample(), placed(number_height: 40))
  expect not hold(sample(), placed(number_height: 201))
  expect not hold(sample(), placed(number_height: 39))
}

test "a phrase has exactly the height that's set for its importance" {
  brief = Brief { ..sample(), set_heights: Map.of_pairs([(2, 100)]) }
  expect hold(brief, placed(number_height: 100))
  expect not hold(brief, placed(number_height: each(99, 101)))
}

test "lines don't overlap or change places" {
  expect hold(sample(), placed(baseline: 400))
  expect not hold(sample(), placed(baseline: each(401, 800)))
}

test "a phrase isn't above the one before it" {
  var spoiled = placed()
  spoiled.blocks[1].lines = [line(sample().phrases[1], 0, 7, 100, 700, each(150, 699))]
  expect not hold(sample(), spoiled)
  spoiled.blocks[1].lines = [line(sample().phrases[1], 0, 7, 100, 700, 700)]
  expect hold(sample(), spoiled)
}

// J is 480 wide and Y is 700, and the painter's file can't overlap two letters by that much.
test "no gap puts a letter at or behind the one before it" {
  (at, gap, is_good) = each((1, -475, true), (1, -480, false), (2, -695, true), (2, -700, false))
  var brief = sample(), tight = placed()
  brief.phrases[0].letters[at].gap = alphabet.Gap(gap)
  tight.blocks[0].lines[0] = line(brief.phrases[0], 0, 3, 200, 50, 250)
  expect hold(brief, tight) == is_good
}

test "a line doesn't end inside a word or a number" {
  phrases = sample().phrases
  var spoiled = placed()
  if each(true, false) {
    spoiled.blocks[0].lines = [
      line(phrases[0], 0, 2, 200, 50, 250),
      line(phrases[0], 3, 7, 200, 50, 600),
    ]
  } else {
    spoiled.blocks[1].lines = [
      line(phrases[1], 0, 3, 100, 50, 800),
      line(phrases[1], 4, 7, 100, 50, 950),
    ]
  }

  expect not hold(sample(), spoiled)
}

test "no letter is lost, changed, moved or squeezed" {
  var spoiled = placed()
  match each(0..9) {
    0 => _ = spoiled.blocks.pop()
    1 => _ = spoiled.blocks[0].lines.pop()
    2 => _ = spoiled.blocks[0].lines.remove(0)
    3 => spoiled.blocks[0].lines[0] = line(sample().phrases[0], 0, 2, 200, 50, 250)
    4 => spoiled.blocks[0].lines[0].marks[1].letter.text = "Q"
    5 => spoiled.blocks[0].lines[0].marks[2].rect.right -= 1
    6 => spoiled.blocks[0].lines[0].marks[2].rect.top += 1
    7 => spoiled.blocks[0].lines[0].marks[2].rect.bottom -= 1
    else => {
      spoiled.blocks[0].lines[0].marks[2].rect.left += 1
      spoiled.blocks[0].lines[0].marks[2].rect.right += 1
    }
  }

  expect not hold(sample(), spoiled)
}

// ## Panels

const piers: [Str] = ["west 100 100 900 800", "east 1000 100 900 800"]

// Whether two Is may stand at these lefts and baselines. One that's 100 mm high is 17 wide.
fn allows(panels: [Str], chosen: [Size], places: [(Int, Int)], heights: [Mm] = [100, 100]) -> Bool {
  plain = samples.brief_of("rectangle 2000 1000", 50, [], ["1 I", "1 I"])
  brief = samples.in_panels(plain, panels, chosen)
  blocks = List.filled_by(2, i => {
    (left, baseline) = places[i]
    Block { height: heights[i], lines: [line(brief.phrases[i], 0, 1, heights[i], left, baseline)] }
  })

  hold(brief, Layout { blocks })
}

test "a letter may reach its own panel's margin, but not cross it" {
  (good, bad) = each(
    ((150, 500), (149, 500)),
    ((933, 500), (934, 500)),
    ((500, 250), (500, 249)),
    ((500, 850), (500, 851)),
    ((500, 500), (1_500, 250)),
  )
  expect allows(piers, [0, 1], [good, (1_500, 500)])
  expect not allows(piers, [0, 1], [bad, (1_500, 500)])
}

test "lines run downward within a panel, and the panels are taken in order" {
  expect allows(piers, [0, 1], [(500, 800), (1_500, 300)])
  expect allows(piers, [1, 1], [(1_200, 300), (1_500, 400)])
  expect not allows(piers, [1, 1], [(1_200, 300), (1_500, 399)])
  expect not allows(piers, [1, 0], [(1_500, 300), (500, 800)])
  expect not allows([piers[1], piers[0]], [0, 1], [(1_500, 300), (500, 800)])
  expect not allows(piers, [0, 2], [(500, 300), (1_500, 800)])
  expect not allows([], [0, 1], [(500, 800), (1_500, 300)])
}

expect not allows(piers, [0, 1], [(500, 500), (1_500, 500)], heights: [100, 99])

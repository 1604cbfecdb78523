// What the customer asks for.
import ./geometry { Rect }
import ./harm
import ./length { Mm }
import ./outline { Outline }
import ./phrase { Phrase, Rank }
import ./refusal { Refusal }
import ./region { Region }
import ./road { Road }

const max_obstacles = 50
const max_panels = 8
const max_phrases = 20

// All that a layout depends on.
pub data Brief {
  outline: Outline,
  margin: Mm,
  obstacles: List<Region>,
  min_height: Mm,
  panels: List<Region>,
  phrases: List<Phrase>,
  set_heights: Map<Rank, Mm> = Map(),  // by importance
}

// The rectangle that's lettered with a panel's phrases. With no panels, it's the whole surface.
pub fn Brief.area(self, panel: Size) -> Rect {
  if @panels.is_empty() {
    Rect { left: 0, top: 0, right: @outline.width, bottom: @outline.height }
  } else {
    @panels[panel].rect()
  }
}

// The answers so far.
pub data Draft {
  outline: Outline? = none,
  margin: Mm? = none,
  obstacles: List<Region> = [],
  road: Road? = none,
  panels: List<Region> = [],
  phrases: List<Phrase> = [],
  set_heights: Map<Rank, Mm> = Map(),
}

// Returns none until every question has an answer.
pub fn Draft.brief(self) -> Brief? {
  // The rules are checked against the customer's own answers.
  claim (result is none) == (@outline is none or @margin is none or @road is none)
  claim if result is some(made) {
    @outline == made.outline
      and @margin == made.margin
      and @obstacles == made.obstacles
      and @road?.min_height == made.min_height
      and @panels == made.panels
      and @phrases == made.phrases
      and @set_heights == made.set_heights
  }

  Brief {
    outline: try @outline,
    margin: try @margin,
    obstacles: @obstacles,
    min_height: try @road?.min_height,
    panels: @panels,
    phrases: @phrases,
    set_heights: @set_heights,
  }
}

pub fn Draft.set_outline(edit self, take shape: Outline) {
  claim if old harm.misplaces_no_panel(self) { harm.misplaces_no_panel(self) }

  if @obstacles.find_where(obstacle => obstacle.starts_beyond(shape)) is some(i) {
    fail Refusal(
      "Obstacle {i + 1} would be off that surface. Correct the size, or type change obstacles."
    )
  }

  if @panels.first_where(panel => not panel.is_within(shape)) is some(panel) {
    fail Refusal(
      "Panel {panel.name} wouldn't be within that surface. Correct the size, or type change panels."
    )
  }

  @outline = shape
}

pub fn Draft.add_obstacle(edit self, take obstacle: Region) {
  if @obstacles.size >= max_obstacles { fail Refusal("The most is {max_obstacles} obstacles.") }

  // This is likely a slip of units, and would leave the real obstacle to be painted over.
  if @outline is some(shape) and obstacle.starts_beyond(shape) {
    fail Refusal("That's off the surface, which is {shape.width} by {shape.height} mm.")
  }

  @obstacles.push(obstacle)
}

// Adds a panel, or changes the measurements of the one that has its name.
pub fn Draft.set_panel(edit self, take panel: Region) {
  claim if old harm.misplaces_no_panel(self) { harm.misplaces_no_panel(self) }
  claim if succeeds { @panels.has(old panel) }

  // Every panel keeps its place, and so its phrases, and only the one that's named changes.
  claim @panels.size >= old @panels.size and every i, before in old @panels {
    @panels[i].name == before.name and (before.name == old panel.name or @panels[i] == before)
  }

  at = @find_panel(panel.name) else @panels.size
  if at >= max_panels { fail Refusal("The most is {max_panels} panels.") }
  if @outline is some(shape) and not panel.is_within(shape) {
    fail Refusal("That isn't within the surface, which is {shape.width} by {shape.height} mm.")
  }

  for i, other in @panels {
    if i < at { check_order(other, panel) }
    if i > at { check_order(panel, other) }
  }

  if at < @panels.size { @panels[at] = panel } else { @panels.push(panel) }
}

fn Draft.find_panel(self, name: Str) -> Size? { @panels.find_where(panel => panel.name == name) }

fn check_order(earlier: Region, later: Region) {
  if not later.follows(earlier) {
    fail Refusal(
      "Panel {later.name} is read after panel {earlier.name}, so it has to be wholly below it or wholly to its right."
    )
  }
}

pub fn Draft.add_phrase(edit self, take phrase: Phrase) {
  if @phrases.size >= max_phrases { fail Refusal("The most is {max_phrases} phrases.") }
  phrase.panel = @phrases.last()?.panel else 0
  @phrases.push(phrase)
}

pub fn Draft.replace_phrase(edit self, number: Str, take phrase: Phrase) {
  at = index_of(number, @phrases.size)
  phrase.panel = @phrases[at].panel
  @phrases[at] = phrase
  @forget_unused_heights()
}

// With no height, the search chooses one again. Whether a height can be given depends on the other
// answers, which may still change, so that's left until the sign is laid out.
pub fn Draft.set_height(edit self, rank: Rank, height: Mm?) {
  claim succeeds == @phrases.any(phrase => phrase.rank == rank)
  claim every other: Rank {
    @set_heights.get(other)
      == if succeeds and other == rank { height } else { (old @set_heights).get(other) }
  }

  if not has_rank(@phrases, rank) { fail Refusal("No phrase has importance {rank}.") }
  if height is some(mm) { @set_heights[rank] = mm } else { _ = @set_heights.swap_remove(rank) }
}

fn Draft.forget_unused_heights(edit self) {
  @set_heights.retain((rank, _) => has_rank(@phrases, rank))
}

fn has_rank(phrases: [Phrase], rank: Rank) -> Bool { phrases.any(phrase => phrase.rank == rank) }

// Moves a phrase, along with any later one that would otherwise be read before it.
pub fn Draft.put_phrase(edit self, number: Str, name: Str) {
  // The phrase goes where the customer said. Any other that moves was to be read after it, but was
  // in an earlier panel.
  claim if succeeds {
    number.to_int() is some(n)
      and @panels[@phrases[n - 1].panel].name == name
      and every i, before in old @phrases {
        chosen = @phrases[n - 1].panel
        @phrases[i].panel
          == if i == n - 1 or (i >= n and before.panel < chosen) { chosen } else { before.panel }
      }
  }

  at = index_of(number, @phrases.size)
  panel = @find_panel(name) else fail Refusal("No panel has that name.")
  if at > 0 and @phrases[at - 1].panel > panel {
    fail Refusal("Phrase {at} comes before that one, and is in a later panel. Move it first.")
  }

  @phrases[at].panel = panel
  for edit later in @phrases[at + 1..] { later.panel = max(later.panel, panel) }
}

pub fn Draft.remove_obstacle(edit self, number: Str) {
  _ = @obstacles.remove(index_of(number, @obstacles.size))
}

// Its phrases go to the panel before it, or else to the one that takes its place.
pub fn Draft.remove_panel(edit self, number: Str) {
  claim if old harm.misplaces_no_panel(self) { harm.misplaces_no_panel(self) }

  // The other panels keep their phrases, though their places in the list may change.
  claim if succeeds {
    number.to_int() is some(n) and every i, before in old @phrases {
      before.panel == n - 1 or @panels.get(@phrases[i].panel) == (old @panels).get(before.panel)
    }
  }

  at = index_of(number, @panels.size)
  _ = @panels.remove(at)
  for edit phrase in @phrases {
    if phrase.panel >= at and phrase.panel > 0 { phrase.panel -= 1 }
  }
}

pub fn Draft.remove_phrase(edit self, number: Str) {
  _ = @phrases.remove(index_of(number, @phrases.size))
  @forget_unused_heights()
}

// Finds an item of a list by the number that the customer sees beside it.
fn index_of(word: Str, size: Size) -> Size {
  if word.to_int() is some(number) and 1 <= number <= size { return number - 1 }
  fail Refusal("Nothing in the list has that number.")
}

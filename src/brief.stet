// What the customer asks for.
import ./length { Mm }
import ./obstacle { Obstacle }
import ./outline { Outline }
import ./phrase { Phrase }
import ./refusal { Refusal }
import ./road { Road }

const max_obstacles = 50
const max_phrases = 20

// All that a layout depends on.
pub data Brief {
  outline: Outline,
  margin: Mm,
  obstacles: List<Obstacle>,
  min_height: Mm,
  phrases: List<Phrase>,
}

// The answers so far.
pub data Draft {
  outline: Outline? = none,
  margin: Mm? = none,
  obstacles: List<Obstacle> = [],
  road: Road? = none,
  phrases: List<Phrase> = [],
}

// Returns none until every question has an answer.
pub fn Draft.brief(self) -> Brief? {
  // The rules are checked against the customer's own answers.
  claim (result is none) == (@outline is none or @margin is none or @road is none)
  claim if result is some(made) {
    @outline == made.outline
      and @margin == made.margin
      and @obstacles == made.obstacles
      and @road?.min_height == made.min_height
      and @phrases == made.phrases
  }

  Brief {
    outline: try @outline,
    margin: try @margin,
    obstacles: @obstacles,
    min_height: try @road?.min_height,
    phrases: @phrases,
  }
}

pub fn Draft.set_outline(edit self, take shape: Outline) {
  if @obstacles.find_where(obstacle => obstacle.is_beyond(shape)) is some(i) {
    fail Refusal(
      "Obstacle {i + 1} would be off that surface. Correct the size, or type change obstacles."
    )
  }

  @outline = shape
}

pub fn Draft.add_obstacle(edit self, take obstacle: Obstacle) {
  if @obstacles.size >= max_obstacles { fail Refusal("The most is {max_obstacles} obstacles.") }

  // This is likely a slip of units, and would leave the real obstacle to be painted over.
  if @outline is some(shape) and obstacle.is_beyond(shape) {
    fail Refusal("That's off the surface, which is {shape.width} by {shape.height} mm.")
  }

  @obstacles.push(obstacle)
}

pub fn Draft.add_phrase(edit self, take phrase: Phrase) {
  if @phrases.size >= max_phrases { fail Refusal("The most is {max_phrases} phrases.") }
  @phrases.push(phrase)
}

pub fn Draft.replace_phrase(edit self, number: Str, take phrase: Phrase) {
  @phrases[index_of(number, @phrases.size)] = phrase
}

pub fn Draft.remove_obstacle(edit self, number: Str) {
  _ = @obstacles.remove(index_of(number, @obstacles.size))
}

pub fn Draft.remove_phrase(edit self, number: Str) {
  _ = @phrases.remove(index_of(number, @phrases.size))
}

// Finds an item of a list by the number that the customer sees beside it.
fn index_of(word: Str, size: Size) -> Size {
  if word.to_int() is some(number) and 1 <= number <= size { return number - 1 }
  fail Refusal("Nothing in the list has that number.")
}

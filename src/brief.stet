// What the customer asks for.
import ./length { Distance, Mm }
import ./obstacle { Obstacle }
import ./outline { Outline }
import ./refusal { Refusal }

pub const max_obstacles = 50

// The answers so far.
pub data Draft {
  outline: Outline? = none,
  margin: Mm? = none,
  obstacles: List<Obstacle> = [],
  distance: Distance? = none,
}

pub fn Draft.add_obstacle(edit self, take obstacle: Obstacle) {
  if @obstacles.size >= max_obstacles { fail Refusal("The most is {max_obstacles} obstacles.") }

  // This is likely a slip of units, and would leave the real obstacle to be painted over.
  if @outline is some(shape) and obstacle.is_beyond(shape) {
    fail Refusal("That's off the surface, which is {shape.width} by {shape.height} mm.")
  }

  @obstacles.push(obstacle)
}

// Removes an item by the number that the customer sees beside it.
pub fn remove_numbered<T: Owned>(edit items: List<T>, word: Str) {
  if word.to_int() is some(number) and 1 <= number <= items.size {
    _ = items.remove(number - 1)
  } else {
    fail Refusal("Nothing in the list has that number.")
  }
}

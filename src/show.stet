// What the customer reads. Each function returns whole lines.
import ./alphabet { Alphabet }
import ./brief { Draft }
import ./length

pub fn surface(draft: Draft) -> Text {
  if draft.outline is some(shape) { "Surface: {shape.describe()}\n" } else { "" }
}

pub fn margin(draft: Draft) -> Text {
  if draft.margin is some(mm) { "Margin: {mm} mm\n" } else { "" }
}

pub fn obstacles(draft: Draft) -> Text {
  var out = ""
  for i, obstacle in draft.obstacles { out.add("Obstacle {i + 1}: {obstacle.describe()}\n") }
  out
}

pub fn distance(draft: Draft) -> Text {
  if draft.distance is some(mm) { "Distance: {length.in_meters(mm)}\n" } else { "" }
}

pub fn wording(draft: Draft) -> Text {
  var out = ""
  for i, phrase in draft.phrases {
    out.add("Phrase {i + 1}, importance {phrase.rank}: {phrase.text()}\n")
  }

  out
}

pub fn answers(draft: Draft) -> Text {
  "{surface(draft)}{margin(draft)}{obstacles(draft)}{distance(draft)}{wording(draft)}"
}

pub fn letters(known: Alphabet) -> Text {
  "The painter has {known.letters.keys().filter(letter => letter != " ").join(" ")}\n"
}

// The questions, and what each answer does. Every reply but the last ends with a line that begins
// with "? " and asks the next question, and a refusal is a line that begins with "! ".
import unicode
import ./outline

pub type Dialogue { pub readonly is_over: Bool = false }

pub fn Dialogue.new() -> Dialogue { Dialogue {} }

pub fn Dialogue.greeting(self) -> Text {
  "Akwaaba! Let's lay out your sign. Type help or quit at any time.\n{@question()}"
}

pub fn Dialogue.refuse(self, reason: Str) -> Text { "! {reason}\n{@question()}" }

pub fn Dialogue.reply_to(edit self, line: Str) -> Text {
  lowered = line.lower_ascii()
  words = unicode.words(lowered)
  if words is ["quit"] {
    @is_over = true
    return "Goodbye.\n"
  }

  surface = outline.read(words) catch refusal { return @refuse(refusal.reason) }
  "Surface: {surface.describe()}\n{@question()}"
}

fn Dialogue.question(self) -> Text {
  "? surface: What shape and size is it? For example: rectangle 2400 1200\n"
}

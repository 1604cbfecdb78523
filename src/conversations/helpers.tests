// For tests that talk to the dialogue as a customer would.
import /src/customers { Request }
import /src/dialogue { Dialogue }
import /src/geometry { Rect }
import /src/layout { Block, Layout }
import /src/order { Order }
import /src/painter { Painter }
import /src/samples

// A customer's dialogue with one painter.
pub type Conversation { dialogue: Dialogue, shop: Painter, pub readonly last_reply: Text = "" }

pub fn after(answers: [Str], take shop: Painter = samples.shop()) -> Conversation {
  var conversation = Conversation { dialogue: Dialogue.new(), shop }
  _ = conversation.say(answers)
  conversation
}

// Types out a made-up order, up to the question about the spelling, and expects no refusal.
pub fn after_request(request: Request, shop: Painter) -> Conversation {
  var conversation = after([], shop)
  for answer in customers.answers(request) {
    expect not conversation.say([answer]).starts_with("! ")
  }

  conversation
}

// Gives the answers in turn, and returns the reply to the last one.
pub fn Conversation.say(edit self, answers: [Str]) -> Text {
  for answer in answers { @last_reply = @dialogue.reply_to(answer, @shop) }
  @last_reply
}

pub fn Conversation.order(self) -> read Order { dialogue.order_in(@dialogue) }

pub fn Conversation.is_over(self) -> Bool { @dialogue.is_over }

// Ends the list that's open and confirms the spelling. Returns the layouts, and expects some.
pub fn Conversation.lay_out(edit self) -> List<Layout> {
  expect @say(["done", "yes"]).starts_with("Layout 1\n")
  :choosing(layouts) = copy @order().stage else panic("none is offered")
  layouts
}

// Gives these answers at the wording question, and returns why no layout is then offered.
pub fn Conversation.objections(edit self, answers: [Str]) -> List<Text> {
  expect not @say(answers).starts_with("! ")
  reply = @say(["done", "yes"])
  expect asked(reply) == "next" and @order().stage == :choosing([])
  lines = reply.lines()
  lines[..lines.size - 1].map(line => copy line)
}

pub fn Conversation.listed_heights(edit self) -> List<Text> {
  @say(["show"]).lines().filter_map(line => copy try line.strip_prefix("Height of importance "))
}

// The word that names the question at the end of a reply.
pub fn asked(reply: Str) -> Text {
  question = reply.lines().last()?.strip_prefix("? ") else panic("the reply asks nothing")
  question.cut(':').0
}

// The smallest rectangle around all of these phrases' letters.
pub fn around(blocks: [Block]) -> Rect {
  var box = blocks[0].lines[0].marks[0].rect
  for mark in blocks.flat_map(block => block.lines.flat_map(line => line.marks)) {
    (box.left, box.right) = (min(box.left, mark.rect.left), max(box.right, mark.rect.right))
    (box.top, box.bottom) = (min(box.top, mark.rect.top), max(box.bottom, mark.rect.bottom))
  }

  box
}

// The height and the width of a phrase's letters, none of which has an accent or a tail.
pub fn size_of(found: Layout, index: Size) -> (Int, Int) {
  box = around(found.blocks[index..index + 1])
  (box.bottom - box.top, box.right - box.left)
}

// ## Orders that several files start from

// The answers up to the wording question.
pub const board: [Str] = ["rectangle 2400 1200", "50", "done", "20"]

// A board with a name and a number, at the wording question.
pub fn chop_bar() -> Conversation {
  after(["rectangle 3m 1m", "50", "done", "20", "1 Chop Bar", "2 024 412 3456"])
}

// A shop front with a board over its shutter and a pier on each side, at the panels question.
pub fn front() -> Conversation {
  var conversation = after(["rectangle 5m 3m", "80", "shutter 1500 800 2000 2200", "done", "50"])
  _ = conversation.say(["1 God is Able Chop Bar", "2 024 412 3456"])
  for dish in "Fufu Banku Kenkey Waakye Jollof Tilapia Goat Chicken Beans Eggs".words() {
    _ = conversation.say(["3 {dish}"])
  }

  _ = conversation.say(["done", "change panels"])
  _ = conversation.say(["top 0 0 5000 800", "left 0 800 1500 2200", "right 3500 800 1500 2200"])
  _ = conversation.say(["put 3 left", "put 8 right"])
  conversation
}

// Two phrases, in a small panel and a big one, at the wording question.
pub fn side_by_side(first: Str, second: Str) -> Conversation {
  panels = ["change panels", "small 0 0 1000 400", "big 1000 0 2000 1000", "done"]
  after(["rectangle 3m 1m", "50", "done", "10"] + panels + [first, second, "put 2 big"])
}

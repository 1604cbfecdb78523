// For tests that talk to the dialogue as a customer would.
import /src/customers { Request }
import /src/dialogue { Dialogue }
import /src/layout { Layout }
import /src/order { Order }
import /src/painter { Painter }
import /src/samples

// A customer's dialogue with one painter.
pub type Conversation { dialogue: Dialogue, shop: Painter, pub readonly last_reply: Text = "" }

pub fn after(answers: [Str], take shop: Painter = samples.shop()) -> Conversation {
  var conversation = Conversation { dialogue: Dialogue.new(), shop }
  _ = conversation.say(answers)
  conversation
}

// Types out a made-up order, up to the question about the spelling, and expects no refusal.
pub fn after_request(request: Request, shop: Painter) -> Conversation {
  var conversation = after([], shop)
  for answer in customers.answers(request) {
    expect not conversation.say([answer]).starts_with("! ")
  }

  conversation
}

// Gives the answers in turn, and returns the reply to the last one.
pub fn Conversation.say(edit self, answers: [Str]) -> Text {
  for answer in answers { @last_reply = @dialogue.reply_to(answer, @shop) }
  @last_reply
}

pub fn Conversation.order(self) -> read Order { dialogue.order_in(@dialogue) }

pub fn Conversation.is_over(self) -> Bool { @dialogue.is_over }

// Ends the list that's open and confirms the spelling. Returns the layouts, and expects some.
pub fn Conversation.lay_out(edit self) -> List<Layout> {
  expect @say(["done", "yes"]).starts_with("Layout 1\n")
  :choosing(layouts) = copy @order().stage else panic("none is offered")
  layouts
}

// The word that names the question at the end of a reply.
pub fn asked(reply: Str) -> Text {
  question = reply.lines().last()?.strip_prefix("? ") else panic("the reply asks nothing")
  question.cut(':').0
}

// ## Orders that several files start from

// The answers up to the wording question.
pub const board: [Str] = ["rectangle 2400 1200", "50", "done", "20"]

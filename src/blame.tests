// Judges which set heights a refusal names, by what the same customer is told for other orders.
import random { Rng }
import ./customers { Request }
import ./dialogue { Dialogue }
import ./painter { Painter }

// The reply to `yes`, without its question.
fn verdict(request: Request, shop: Painter) -> List<Text> {
  var conversation = Dialogue.new()
  for answer in customers.answers(request) { _ = conversation.reply_to(answer, shop) }
  conversation.reply_to("yes", shop)
    .lines()
    .filter(line => not line.starts_with("? "))
    .map(line => copy line)
}

fn is_offer(reply: [Text]) -> Bool { reply[0] == "Layout 1" }

fn number_after(label: Str, line: Str) -> Int? { (try line.cut_text(label).1).cut(' ').0.to_int() }

fn suggested_meters(reply: [Text]) -> Int? {
  number_after("which read from ", reply[reply.size - 1])
}

// The heights are at or near those of a layout for the suggested distance, so they only just fit
// there or only just don't.
test "a height is blamed exactly when the distance that's suggested isn't enough" (
  seed: u64,
  has_panels: Bool,
) {
  set_time_limit(120s)
  var rng = random.new(seed)
  shop = customers.some_painter(edit rng)
  var far = Request { ..customers.some_request(edit rng, has_panels), meters: 1_000 }
  far.meters = 1 + rng.below(3) + (suggested_meters(verdict(far, shop)) else return)
  advice = verdict(far, shop)
  near = Request { ..far, meters: suggested_meters(advice) else return }

  usual = verdict(near, shop).filter_map(line => number_after("  (", line))
  for i, phrase in far.phrases {
    if i == 0 or rng.below(2) == 0 {
      far.heights[phrase.rank] = usual[i] + [0, 0, 0, 1, 20][rng.below(5)]
    }
  }

  reply = verdict(far, shop)
  if is_offer(reply) { return }
  expect reply.last_items(1) == advice
  expect (reply == advice) == is_offer(verdict(Request { ..near, heights: far.heights }, shop))
}

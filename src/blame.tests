import random
import ./conversations/helpers { after_request }
import ./customers { Request }
import ./samples

test "wording that can't be read from the road gets no layout" {
  brief = samples.brief_of("rectangle 400 300", 50, [], ["1 +233 24 412 3456"])
  expect search.propose(brief, 200).is_empty()
  tallest = advise(brief, 200, 10).tallest else panic("it fits at some height")
  expect not search.propose(Brief { ..brief, min_height: tallest }, 200).is_empty()
  expect search.propose(Brief { ..brief, min_height: tallest + 1 }, 200).is_empty()
  expect advise(brief, 200, tallest + 1).tallest is none
}

// ## Generated refusals
// Which set heights they name is judged by what the same customer is told for other orders.

// The reply to `yes`, without its question.
fn verdict(request: Request, shop: Painter) -> List<Text> {
  after_request(request, shop)
    .say(["yes"])
    .lines()
    .filter(line => not line.starts_with("? "))
    .map(line => copy line)
}

fn is_offer(reply: [Text]) -> Bool { reply[0] == "Layout 1" }

fn number_after(label: Str, line: Str) -> Int? { (try line.cut_text(label).1).cut(' ').0.to_int() }

fn suggested_meters(reply: [Text]) -> Int? {
  number_after("which read from ", reply[reply.size - 1])
}

// The heights are at or near those of a layout for the suggested distance, so they only just fit
// there or only just don't.
test "a height is blamed exactly when the distance that's suggested isn't enough" (
  seed: u64,
  has_panels: Bool,
) {
  set_time_limit(120s)
  var rng = random.new(seed)
  shop = customers.some_painter(edit rng)
  var far = Request { ..customers.some_request(edit rng, has_panels), meters: 1_000 }
  far.meters = 1 + rng.below(3) + (suggested_meters(verdict(far, shop)) else return)
  advice = verdict(far, shop)
  near = Request { ..far, meters: suggested_meters(advice) else return }

  usual = verdict(near, shop).filter_map(line => number_after("  (", line))
  for i, phrase in far.phrases {
    if i == 0 or rng.below(2) == 0 {
      far.heights[phrase.rank] = usual[i] + [0, 0, 0, 1, 20][rng.below(5)]
    }
  }

  reply = verdict(far, shop)
  if is_offer(reply) { return }
  expect reply.last_items(1) == advice
  expect (reply == advice) == is_offer(verdict(Request { ..near, heights: far.heights }, shop))
}

// The importances that are named for too little room, by panel or surface.
fn short_of_room(reply: [Text]) -> Map<Text, List<Int>> {
  var named = Map<Text, List<Int>>()
  for line in reply {
    (place, rest) = line.cut_text(" has too little room for its wording with ")
    heights = (rest else continue).split_text(" and ")
    named[place] = heights.filter_map(height => number_after("importance ", height))
  }

  named
}

test "each place is refused the heights that it's refused one at a time" (
  seed: u64,
  has_panels: Bool,
) {
  set_time_limit(120s)
  var rng = random.new(seed)
  shop = customers.some_painter(edit rng)
  plain = customers.some_request(edit rng, has_panels)
  var request = copy plain, alone = Map<Text, List<Int>>()
  for rank in Set.of(plain.phrases.map(phrase => phrase.rank)).keys().sorted() {
    mm = 1 + rng.below(min(plain.width, plain.height) / [2, 8][rng.below(2)])
    request.heights[rank] = mm
    only = Request { ..plain, heights: Map.of_pairs([(rank, mm)]) }
    for place, _ in short_of_room(verdict(only, shop)) { alone.get_or_insert(place, []).push(rank) }
  }

  named = short_of_room(verdict(request, shop))
  for place, ranks in alone {
    expect ranks.all(rank => named.get(place)?.has(rank) == true)
  }

  // Where a distance is suggested, it may have excused a height that was set alone.
  if not is_offer(verdict(plain, shop)) { return }
  for place, ranks in named {
    expect if alone.get(place) is some(singly) { ranks == singly } else { ranks.size > 1 }
  }
}

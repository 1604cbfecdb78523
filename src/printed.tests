// The painter works from what's printed. These tests take made-up orders through the dialogue, read
// the replies back, and judge them by the customer's answers and the painter's figures alone.
import random
import unicode
import ./conversations/helpers { after_request }
import ./customers { Request, Wording }
import ./model
import ./painter { Painter }
import ./samples

// One row of the table of marks, and one line of the sign.
data Row { letter: Text, left: Int, right: Int, top: Int, bottom: Int }
data Ruled { panel: Text?, text: Text, top: Int, baseline: Int, height: Int, rows: List<Row> }

test "the printed marks keep the rules, and are what was offered and priced" (seed: u64) {
  set_time_limit(120s)
  _ = check_order(seed)
}

test "in panels, the printed marks keep the rules, and are what was offered and priced" (
  seed: u64,
) {
  set_time_limit(120s)
  _ = check_order(seed, has_panels: true)
}

test "with set heights, the printed marks keep the rules, or the customer is told why not" (
  seed: u64,
  has_panels: Bool,
) {
  set_time_limit(120s)
  _ = check_order(seed, has_panels, has_heights: true)
}

test "the made-up orders are varied enough to show something" {
  set_time_limit(120s)
  var orders = List<List<List<Ruled>>>()
  for seed in 0..20 { orders.push(check_order(u64(seed))) }
  expect orders.count(signs => not signs.is_empty()) >= 15
  expect orders.count(signs => signs.size == 3) >= 3
  expect orders.any(signs => signs.any(sign => sign.size > 6))
}

test "the made-up orders in panels are varied enough to show something" {
  set_time_limit(120s)
  signs = List
    .filled_by(20, seed => check_order(u64(seed), has_panels: true))
    .filter_map(found => copy try found.first())
  expect signs.size >= 12
  expect signs.count(sign => sign.any(line => line.panel != sign[0].panel)) >= 5
}

test "the made-up orders with set heights are varied enough to show something" {
  set_time_limit(120s)
  orders = List.filled_by(30, seed => check_order(u64(seed), seed % 2 == 0, has_heights: true))
  expect 10 <= orders.count(signs => not signs.is_empty()) <= 25
  expect orders.count(signs => signs.size > 1) >= 5
}

test "a customer who takes the distance that's suggested is offered a layout" (
  seed: u64,
  has_panels: Bool,
) {
  set_time_limit(120s)
  var rng = random.new(seed)
  shop = customers.some_painter(edit rng)
  request = Request { ..customers.some_request(edit rng, has_panels), meters: 1_000 }
  var conversation = after_request(request, shop)
  advice = conversation.say(["yes"]).cut_text("which read from ").1 else return
  expect conversation.say(["change distance", advice.cut(' ').0, "yes"]).starts_with("Layout 1")
}

test "on a rectangle, the tallest height that fits is given, and a millimeter more isn't" (
  seed: u64,
  has_panels: Bool,
) {
  set_time_limit(120s)
  var rng = random.new(seed)
  shop = customers.some_painter(edit rng)
  var request = Request { ..customers.some_request(edit rng, has_panels), shape: :rectangle }
  request.meters = 1 + rng.below(5)
  rank = request.phrases[rng.below(request.phrases.size)].rank
  var low = max(request.meters * shop.mm_per_meter, shop.least_height), high = request.height + 1
  request.heights[rank] = low
  if not model.fits(request, shop) { return }

  while high - low > 1 {
    middle = (low + high) / 2
    request.heights[rank] = middle
    if model.fits(request, shop) { low = middle } else { high = middle }
  }

  request.heights[rank] = low
  expect not check_request(request, shop).is_empty()
  request.heights[rank] = high
  expect check_request(request, shop).is_empty()
}

fn check_order(
  seed: u64,
  has_panels: Bool = false,
  has_heights: Bool = false,
) -> List<List<Ruled>> {
  var rng = random.new(seed)
  shop = customers.some_painter(edit rng)
  var request = customers.some_request(edit rng, has_panels)
  if has_heights { request = customers.with_some_heights(edit rng, request) }
  check_request(request, shop)
}

// Confirms each layout that's offered in turn, and returns what was chalked for it.
fn check_request(request: Request, shop: Painter) -> List<List<Ruled>> {
  var conversation = after_request(request, shop)
  spelling = conversation.last_reply
  expect spelling.lines().filter_map(line => line.strip_prefix("    ")?.trim()).join("\n")
    == request.phrases.map(phrase => painted(phrase.parts.join(" ")) + tag(phrase)).join("\n")

  offer = conversation.say(["yes"])
  count = offer.lines().count(line => line.starts_with("Layout "))
  if count == 0 and not offer.starts_with("! The wording doesn't fit") {
    check_objection(offer, request, shop)
  }

  expect (count == 0) == offer.starts_with("! ")
  List.filled_by(count, i => {
    var chosen = copy conversation
    reply = chosen.say(["{i + 1}"])
    sign = read_marks(reply)
    check_rules(sign, request, shop)
    check_offer(shown_under(i + 1, offer), sign, request, shop)
    check_price(reply, sign, shop)
    expect chosen.say(["show"]).ends_with(reply)
    sign
  })
}

// A set height is named, along with each that's unreadable or above a more important one.
fn check_objection(reply: Str, request: Request, shop: Painter) {
  expect request.heights.any((rank, mm) => {
    reply.contains("! Importance {rank} can't be {mm} mm")
      or reply.contains("importance {rank} at {mm} mm")
  })

  for rank, mm in request.heights {
    is_unreadable = mm < max(request.meters * shop.mm_per_meter, shop.least_height)
    upstages = request.heights.any((other, height) => other < rank and height < mm)
    expect reply.contains("! Importance {rank} can't be {mm} mm") == (is_unreadable or upstages)
  }
}

fn painted(typed: Str) -> Text { unicode.nfc(unicode.upper(typed)) }

fn tag(phrase: Wording) -> Text {
  if phrase.panel is some(name) { "  [panel {name}]" } else { "" }
}

fn number(word: Str) -> Int {
  word.trim_suffix(",").to_int() else panic("{word} isn't a number")
}

// Every line up to the price has to be one that a painter would expect.
fn read_marks(reply: Str) -> List<Ruled> {
  var sign = List<Ruled>(), panel: Text? = none
  for line in reply.cut_text("Paint: ").0.lines()[1..] {
    if line.strip_prefix("Panel: ") is some(name) {
      expect panel != name and panel == sign.last()?.panel
      panel = name
      continue
    }

    if line.strip_prefix("Line {sign.size + 1}: ") is some(text) {
      sign.push(Ruled { panel, text, top: 0, baseline: 0, height: 0, rows: [] })
      continue
    }

    edit ruled = sign[sign.size - 1]
    match line.words().list() {
      ["Rule", "lines", "at", top, "and", baseline, "for", "letters", height, "high."] => {
        (ruled.top, ruled.baseline, ruled.height) = (number(top), number(baseline), number(height))
      }
      ["letter", "left", "right", "top", "bottom"] => {}
      [letter, left, right, top, bottom] => ruled.rows.push(Row {
        letter,
        left: number(left),
        right: number(right),
        top: number(top),
        bottom: number(bottom),
      })
      else => panic("the painter can't read {line}")
    }
  }

  sign
}

// ## The rules

fn check_rules(sign: [Ruled], request: Request, shop: Painter) {
  blocks = lines_by_phrase(sign, request)
  for i, block in blocks {
    expect block.all(line => line.height == block[0].height)
    expect block.all(line => line.panel == request.phrases[i].panel)
    expect block[0].height >= max(request.meters * shop.mm_per_meter, shop.least_height)
    if request.heights.get(request.phrases[i].rank) is some(mm) { expect block[0].height == mm }
    for j, other in blocks {
      if request.phrases[i].rank >= request.phrases[j].rank {
        expect block[0].height <= other[0].height
      }
    }
  }

  for n, line in sign {
    check_letters(line, shop)
    for row in line.rows { check_place(row, request) }
    if line.panel is some(name) { check_panel(line, name, request) }
    if n > 0 and sign[n - 1].panel == line.panel {
      above = sign[n - 1]
      gap = scaled(shop.line_gap, max(above.height, line.height))
      expect above.rows.all(upper => line.rows.all(lower => lower.top - upper.bottom >= gap))
    }
  }
}

// The lines have to hold each word and telephone number whole and in order, and nothing else.
fn lines_by_phrase(sign: [Ruled], request: Request) -> List<List<Ruled>> {
  var blocks = List<List<Ruled>>(), next = 0
  for phrase in request.phrases {
    first = next
    var pending = ""
    for part in phrase.parts {
      pending += painted(part)
      if sign[next].text == pending { (next, pending) = (next + 1, "") } else { pending += " " }
    }

    expect pending == ""
    blocks.push(copy sign[first..next])
  }

  expect next == sign.size
  blocks
}

fn scaled(thousandths: Int, height: Int) -> Int { (thousandths * height + 999).floor_div(1_000) }

// Sets the line again from its first mark, as a painter with a rule and the alphabet would.
fn check_letters(line: Ruled, shop: Painter) {
  expect line.baseline - line.top == line.height

  var expected = List<Row>(), x = line.rows[0].left, before = ""
  for letter in unicode.graphemes(line.text) {
    glyph = shop.alphabet.letters.get(letter) else panic("the painter has no {letter}")
    if before != "" {
      gap = shop.alphabet.pairs.get("{before}{letter}") else shop.alphabet.gap
      x += scaled(gap, line.height)
    }

    right = x + scaled(glyph.width, line.height)
    top = line.top - scaled(glyph.rise, line.height)
    bottom = line.baseline + scaled(glyph.drop, line.height)
    if letter != " " { expected.push(Row { letter, left: x, right, top, bottom }) }
    (x, before) = (right, letter)
  }

  expect line.rows == expected
  expect every i in 1..line.rows.size { line.rows[i - 1].left < line.rows[i].left }
}

// The only dent in these shapes is at the middle of the width, so three points across will do.
fn check_place(row: Row, request: Request) {
  (left, right) = (row.left - request.margin, row.right + request.margin)
  (top, bottom) = (row.top - request.margin, row.bottom + request.margin)
  for x in [left, (request.width / 2).clamp(left, right), right] {
    for y in [top, bottom] {
      expect samples.is_on(request.shape, request.width, request.height, x, y)
    }
  }

  for box in request.obstacles {
    expect right <= box.left or box.right <= left or bottom <= box.top or box.bottom <= top
  }
}

fn check_panel(line: Ruled, name: Str, request: Request) {
  box = request.panels.get(name) else panic("there's no panel {name}")
  for row in line.rows {
    expect min(row.left - box.left, box.right - row.right) >= request.margin
    expect min(row.top - box.top, box.bottom - row.bottom) >= request.margin
  }
}

// ## The offer

// The sketch and the summary that have this number.
fn shown_under(wanted: Int, offer: Str) -> List<Text> {
  rest = offer.cut_text("Layout {wanted}\n").1 else panic("no layout has the number {wanted}")
  var shown = List<Text>()
  for line in rest.lines() { shown.push(line.strip_prefix("  ") else break) }
  shown
}

fn check_offer(shown: [Text], sign: [Ruled], request: Request, shop: Painter) {
  blocks = lines_by_phrase(sign, request)
  summary = List.filled_by(blocks.size, i => {
    block = blocks[i]
    size = "{block[0].height} mm, reads from {block[0].height / shop.mm_per_meter} m"
    "{block.map(line => line.text).join(" | ")}  ({size}){tag(request.phrases[i])}"
  })

  expect shown.last_items(summary.size) == summary
  picture = shown[..shown.size - summary.size]
  if request.panels.is_empty() {
    check_sketch(picture, sign, request)
  } else {
    check_shared_rows(picture, sign)
  }
}

// Each line is drawn once, in the row and the columns that stand for where it's chalked.
fn check_sketch(picture: [Text], sign: [Ruled], request: Request) {
  columns = (48 * request.width).ceil_div(request.height).clamp(8, 64)
  rows = (columns * request.height).ceil_div(2 * request.width).clamp(3, 24)
  levels = sign.map(line => (line.baseline - line.height / 2) * rows / request.height)
  expect picture.count(row => not row.trim_chars(background).is_empty()) == sign.size
  for n, line in sign {
    // Lines that share a level each get a copy of its row.
    copies = (n + 1) - Set.of(levels[..n + 1]).size
    cells = unicode.graphemes(picture[levels[n] + copies]).list()
    first = line.rows[0].left * columns / request.width
    end = (line.rows[line.rows.size - 1].right * columns).ceil_div(request.width)
    expect cells[..first].join("").trim_chars(background).is_empty()

    drawn = cells[first..min(end, cells.size)].join("")
    after = cells[min(end, cells.size)..].join("")
    if drawn == "=".repeat(end - first) {
      expect after.ends_with("  {line.text}")
    } else {
      expect drawn.replace(" ", "") == line.text.replace(" ", "")
      expect after.trim_chars(background).is_empty()
    }
  }
}

// Every letter is shown once, and two lines that have the same middle are in the same row.
fn check_shared_rows(picture: [Text], sign: [Ruled]) {
  rows = picture.map(row => only_letters(row))
  texts = sign.map(line => only_letters(line.text))
  expect rows.join("").char_list().sorted() == texts.join("").char_list().sorted()
  for n, line in sign {
    for k, other in sign {
      if line.baseline - line.height / 2 == other.baseline - other.height / 2 {
        expect rows.any(row => row.contains(texts[n]) and row.contains(texts[k]))
      }
    }
  }
}

fn only_letters(text: Str) -> Text { text.split_in(ascii_set(" .#=")).list().join("") }

const background = ascii_set(" .#")

// ## The price

fn check_price(reply: Str, sign: [Ruled], shop: Painter) {
  rates = shop.rates
  rows = sign.flat_map(line => line.rows)
  square_mm = rates.coats * rows.sum(row => {
    glyph = shop.alphabet.letters.get(row.letter) else panic("the painter has no {row.letter}")
    ((row.right - row.left) * (row.bottom - row.top) * glyph.ink + 99) / 100
  })

  ml = square_mm.ceil_div(1_000 * rates.square_meters_per_liter)
  tins = ml.ceil_div(rates.tin_ml)
  filling = (square_mm * rates.minutes_per_square_meter).ceil_div(1_000_000)
  minutes = rates.setup_minutes + rows.size * rates.minutes_per_letter + filling
  paint = tins * rates.tin_price.units
  labor = (minutes * rates.price_per_hour.units).ceil_div(60)

  [.., paint_line, labor_line, total_line, _] = reply.lines() else panic("there's no price")
  expect numbers_in(paint_line) == [ml, rates.coats, tins, rates.tin_ml, paint]
  expect numbers_in(labor_line) == [minutes / 60, minutes % 60, rows.size, labor]
  expect numbers_in(total_line) == [paint + labor]
}

// A price comes out in pesewas.
fn numbers_in(line: Str) -> List<Int> {
  line.replace(".", "").replace(",", "").words().filter_map(word => word.to_int())
}

// The questions, and what each answer does. Every reply but the last ends with a line that begins
// with "? " and asks the next question, and a refusal begins with "! ".
import cores
import unicode
import ./blame
import ./brief { Draft }
import ./chalk
import ./harm
import ./height
import ./length
import ./order { Order }
import ./outline
import ./painter { Painter }
import ./phrase
import ./refusal { Refusal }
import ./region
import ./road { Road }
import ./search
import ./show

table Topic | question: Str {
  surface   | "What shape and size is it? For example: rectangle 2400 1200"
  margin    | "How far must letters stay from the edges and from obstacles? For example: 50"
  obstacles | "Add one as NAME LEFT TOP WIDTH HEIGHT, such as a shutter, or type done."
  distance  | "From how many meters must it be read? For example: 20"
  wording   | "Add a phrase after its importance (1 is the most), as in 1 God is Able, or type done."
  panels    | "Add one as NAME LEFT TOP WIDTH HEIGHT, move a phrase with put NUMBER NAME, or type done."
}

const help: Text = """
  Lengths are in mm, unless you add cm, m, in or ft. A surface is one of these:
  {outline.usage}
  While you're giving a list, remove NUMBER takes an item out, and
  replace NUMBER IMPORTANCE WORDS corrects a phrase. At any time you can type:
    change TOPIC    to go back to one of {Topic.all.map(topic => topic.name).join(", ")}
    show            to see your order again
    letters         to see which letters the painter has
    new             to start another sign
    quit
  Letter heights are chosen for you. To set one yourself, at the wording question type:
    height IMPORTANCE LENGTH    for the capitals of every phrase of that importance: height 2 6in
    height IMPORTANCE auto      to have it chosen for you again
  To say which words go where, as on a shop front's board and piers, type change panels. Then:
    NAME LEFT TOP WIDTH HEIGHT    adds a panel, or changes the one that has that name
    put NUMBER NAME               moves a phrase there, with any later ones in earlier panels
  Panels are read as they're listed, so each is wholly below or to the right of each earlier one.

  """

pub type Dialogue {
  order: Order = Order.new(),

  // What's left to ask before the confirmations. Panels are only asked about on request.
  topics: List<Topic> = [:surface, :margin, :obstacles, :distance, :wording],
  pub readonly is_over: Bool = false,
}

pub fn Dialogue.new() -> Dialogue { Dialogue {} }

pub fn Dialogue.greeting(self) -> Text {
  "Akwaaba! Let's lay out your sign. Type help or quit at any time.\n{@question()}"
}

pub fn Dialogue.refuse(self, reason: Str) -> Text { "! {reason}\n{@question()}" }

pub fn Dialogue.reply_to(edit self, line: Str, shop: Painter) -> Text {
  reply = @act_on(line, shop) catch refusal { return @refuse(refusal.reason) }
  if @is_over { reply } else { reply + @question() }
}

fn Dialogue.question(self) -> Text {
  if @topics.first() is some(topic) { return "? {topic.name}: {topic.question}\n" }
  match @order.stage {
    :drafting => "{show.spelling(@order.draft)}? spelling: Is every letter right? Type yes or no.\n"
    :choosing([]) if not @order.draft.panels.is_empty() =>
      "? next: Type change wording, change panels, change distance or change margin to try again.\n"
    :choosing([]) => "? next: Type change wording, change distance or change margin to try again.\n"
    :choosing(_) => "? layout: Type a layout's number to confirm it, or change and a topic.\n"
    :confirmed(_) => "? next: Type new for another sign, change and a topic, or quit.\n"
  }
}

fn Dialogue.act_on(edit self, line: Str, shop: Painter) -> Text {
  lowered = line.lower_ascii()
  words = unicode.words(lowered)
  match words {
    [] => ""
    ["help"] => help
    ["letters"] => show.letters(shop.alphabet)
    ["show"] => show.answers(@order.draft) + @outcome(shop)
    ["change", name] =>
      @return_to(Topic.from_name(name) else fail Refusal("Type help to see the topics."))
    ["new"] => {
      self = Dialogue.new()
      "Let's start another sign.\n"
    }
    ["quit"] => {
      @is_over = true
      "Goodbye.\n"
    }
    else => if @topics.first() is some(topic) {
      @answer(topic, line, shop)
    } else {
      @confirm(words, shop)
    }
  }
}

fn Dialogue.return_to(edit self, topic: Topic) -> Text {
  @order.revise(@order.draft)
  @topics.retain(other => other != topic)
  @topics.insert(0, topic)
  show_topic(@order.draft, topic)
}

fn Dialogue.answer(edit self, topic: Topic, line: Str, shop: Painter) -> Text {
  is_list = topic is :obstacles | :wording | :panels
  if is_list and unicode.trim(line).equals_no_case_ascii("done") {
    if topic is :wording and @order.draft.phrases.is_empty() {
      fail Refusal("A sign needs a phrase.")
    }

    _ = @topics.remove(0)
    return ""
  }

  var draft = copy @order.draft
  record(edit draft, topic, line, shop)
  @order.revise(draft)
  if not is_list { _ = @topics.remove(0) }
  show_topic(@order.draft, topic)
}

fn record(edit draft: Draft, topic: Topic, line: Str, shop: Painter) {
  // The road is as far away as the customer said, and is judged by this painter's rule.
  claim if succeeds and topic is :distance {
    draft.road is some(road)
      and road.mm_per_meter == shop.mm_per_meter
      and any length.read_distance(_) returned distance { road.distance == distance }
  }

  // An answer changes only what it was asked about.
  claim topic is :surface or draft.outline == old draft.outline
  claim topic is :margin or draft.margin == old draft.margin
  claim topic is :obstacles or draft.obstacles == old draft.obstacles
  claim topic is :distance or draft.road == old draft.road
  claim topic is :panels or draft.panels == old draft.panels
  claim topic is :wording | :panels or draft.phrases == old draft.phrases
  claim topic is :wording or harm.says_the_same(draft.phrases, old draft.phrases)

  // No answer leaves an obstacle where it can't be, and so the real one unguarded.
  claim if old harm.strands_no_obstacle(draft) { harm.strands_no_obstacle(draft) }

  // Nor does one leave the panels or their phrases so that the sign would be read out of order.
  claim if old harm.misplaces_no_panel(draft) { harm.misplaces_no_panel(draft) }
  claim if old harm.misplaces_no_phrase(draft) { harm.misplaces_no_phrase(draft) }

  // Only `height` changes the height of an importance that's in use, and no other is kept.
  claim topic is :wording or draft.set_heights == old draft.set_heights
  claim if Draft.set_height never called { harm.keeps_heights(draft, old draft) }
  claim if old harm.strands_no_height(draft) { harm.strands_no_height(draft) }

  lowered = line.lower_ascii()
  words = unicode.words(lowered)
  as_typed = unicode.words(line)
  match (topic, words) {
    (:surface, _) => draft.set_outline(outline.read(words))
    (:margin, [word]) => draft.margin = length.read(word)
    (:distance, [word]) => draft.road = Road(length.read_distance(word), shop)
    (:margin | :distance, _) => fail Refusal("Give one length, with no space before its unit.")
    (:obstacles, ["remove", number]) => draft.remove_obstacle(number)
    (:obstacles, _) => draft.add_obstacle(region.read_obstacle(words))
    (:wording | :panels, ["put", number, name]) => draft.put_phrase(number, name)
    (:wording, ["height", ..]) => {
      (rank, mm) = height.read(words[1..])
      draft.set_height(rank, mm)
    }
    (:wording, ["remove", number]) => draft.remove_phrase(number)
    (:wording, ["replace", number, ..]) =>
      draft.replace_phrase(number, phrase.read(as_typed[2..], shop.alphabet))
    (:wording, _) => draft.add_phrase(phrase.read(as_typed, shop.alphabet))
    (:panels, ["remove", number]) => draft.remove_panel(number)
    (:panels, _) => draft.set_panel(region.read_panel(words))
  }
}

fn show_topic(draft: Draft, topic: Topic) -> Text {
  match topic {
    :surface => show.surface(draft)
    :margin => show.margin(draft)
    :obstacles => show.obstacles(draft)
    :distance => show.distance(draft)
    :wording => show.wording(draft)
    :panels => show.panels(draft) + show.wording(draft)
  }
}

// ## Confirming

fn Dialogue.confirm(edit self, words: [Str], shop: Painter) -> Text {
  // Only a yes confirms the spelling, and only its own number confirms a layout.
  claim before Order.confirm_spelling(_, _) { words is ["yes"] }
  claim before Order.confirm_layout(_, index) {
    words is [word] and word.to_int() is some(number) and number == index + 1
  }

  match (@order.stage, words) {
    (:drafting, ["yes"]) => @confirm_spelling(shop)
    (:drafting, ["no"]) => @return_to(:wording)
    (:choosing(_), [word]) if word.to_int() is some(number) and number >= 1 => {
      if not @order.confirm_layout(number - 1) { fail Refusal("No layout has that number.") }
      @outcome(shop)
    }
    else => fail Refusal("That isn't one of the choices.")
  }
}

fn Dialogue.confirm_spelling(edit self, shop: Painter) -> Text {
  brief = @order.brief()
  line_gap = shop.line_gap
  layouts = cores.compute(() => search.propose(brief, line_gap)) else fail busy()
  if not layouts.is_empty() {
    @order.confirm_spelling(layouts)
    return @outcome(shop)
  }

  reasons = cores.compute(() => blame.why_no_layout(brief, shop)) else fail busy()
  @order.confirm_spelling([])
  reasons.map(reason => show.reason(reason, brief, shop)).join("")
}

fn busy() -> Refusal {
  Refusal("The shop is too busy to lay that out. Please try again.")
}

// What the customer's confirmations have earned so far.
fn Dialogue.outcome(self, shop: Painter) -> Text {
  claim before show.offer(_, layouts, _) { @order.stage is :choosing(held) and held == layouts }
  claim before chalk.sheet(_, layout) { @order.stage == :confirmed(layout) }
  claim before show.price(layout, _) { @order.stage == :confirmed(layout) }

  match @order.stage {
    :drafting => ""
    :choosing(layouts) => show.offer(@order.brief(), layouts, shop)
    :confirmed(chosen) => chalk.sheet(@order.brief(), chosen) + show.price(chosen, shop.rates)
  }
}

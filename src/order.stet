// An order, and how much of it the customer has confirmed. Other modules can't write its fields.
import ./brief { Brief, Draft }
import ./layout { Layout }
import ./rules

// `choosing` means that the spelling is confirmed. It has no layouts if the wording doesn't fit.
pub type Stage = drafting | choosing(List<Layout>) | confirmed(Layout)

pub type Order { pub readonly draft: Draft = Draft {}, pub readonly stage: Stage = :drafting }

pub fn Order.new() -> Order { Order {} }

pub fn Order.brief(self) -> Brief {
  @draft.brief() else panic("the spelling is only asked about after the other questions")
}

// Any change takes back both confirmations.
pub fn Order.revise(edit self, take draft: Draft) { self = Order { draft, stage: :drafting } }

// Confirms the spelling, and offers the layouts that the search proposed for it.
pub fn Order.confirm_spelling(edit self, take layouts: List<Layout>) {
  brief = @brief()
  if not layouts.all(layout => rules.hold(brief, layout)) { panic("a layout breaks a rule") }
  @stage = :choosing(layouts)
}

// Returns false if no layout with that index is on offer.
pub fn Order.confirm_layout(edit self, index: Int) -> Bool {
  :choosing(layouts) = @stage else return false
  @stage = :confirmed(copy layouts.get(index) else return false)
  true
}

// An order, and how much of it the customer has confirmed. Other modules can't write its fields.
import ./brief { Brief, Draft }
import ./harm
import ./layout { Layout }
import ./rules

// `choosing` means that the spelling is confirmed. It has no layouts if the wording doesn't fit.
pub type Stage = drafting | choosing(List<Layout>) | confirmed(Layout)

pub type Order { pub readonly draft: Draft = Draft {}, pub readonly stage: Stage = :drafting }
  // Whatever is on offer or confirmed keeps the rules for the answers as they are now.
  claim match @stage {
    :drafting => true
    :choosing(layouts) => every layout in layouts { suits(@draft, layout) }
    :confirmed(layout) => suits(@draft, layout)
  }

  // A change of answers takes back both confirmations.
  claim every method { @draft == old @draft or @stage is :drafting }

  // Nothing is confirmed unless it was on offer.
  claim every method {
    if @stage is :confirmed(layout) {
      old @stage == @stage or (old @stage is :choosing(layouts) and layouts.has(layout))
    }
  }

spec fn suits(draft: Draft, layout: Layout) -> Bool {
  draft.brief() is some(brief)
    and rules.hold(brief, layout)
    and draft.road is some(road)
    and harm.reads_from(road, layout.blocks)
}

pub fn Order.new() -> Order { Order {} }

pub fn Order.brief(self) -> Brief {
  @draft.brief() else panic("the spelling is only asked about after the other questions")
}

pub fn Order.revise(edit self, take draft: Draft) { self = Order { draft, stage: :drafting } }

// Confirms the spelling, and offers the layouts that the search proposed for it.
pub fn Order.confirm_spelling(edit self, take layouts: List<Layout>) {
  brief = @brief()
  if not layouts.all(layout => rules.hold(brief, layout)) { panic("a layout breaks a rule") }
  @stage = :choosing(layouts)
}

// Returns false if no layout with that index is on offer.
pub fn Order.confirm_layout(edit self, index: Int) -> Bool {
  claim result == (old @stage is :choosing(offered) and 0 <= index < offered.size)
  claim if result and old @stage is :choosing(offered) { @stage == :confirmed(offered[index]) }

  :choosing(layouts) = @stage else return false
  @stage = :confirmed(copy layouts.get(index) else return false)
  true
}

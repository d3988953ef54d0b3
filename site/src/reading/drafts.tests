import ../example { example }
import ../rules/corrections { is_settled, price, proposal }
import ../rules/helpers { item }
import ../rules/tender { Policy, SlipRule }

test "an item comes back from its form unchanged" {
  for listed in example().items { expect read_item(draft_of(listed), listed) == listed }
}

fn revised(was: Item, quantity: Estimate) -> Item {
  read_item(ItemDraft { ..draft_of(was), quantity: format.quantity(quantity) }, was)
}

test "through any revisions, each bid keeps its price and the quantity that it priced" (
  first: Estimate,
  quotes: Pair<Quote>,
  revisions: List<Estimate>,
  policy: Policy,
) {
  original = item(first, quotes.a, quotes.b)
  var now = copy original
  for quantity in revisions {
    draft = ItemDraft { ..draft_of(now), quantity: format.quantity(quantity) }
    shown = Side.all.map(side => quantity_priced(draft, now, side))
    now = read_item(draft, now)
    expect shown
      == Side.all.map(side => now.quotes.of(side).quantity.map(it => format.quantity(it)) else "")
    expect now.quantity == quantity
    for side in Side.all {
      quote = quotes.of(side)
      is_empty = quote.rate is none and quote.amount is none
      expect quoted_quantity(now, side)
        == (quote.quantity else if is_empty { quantity } else { first })
      expect if quote.quantity is not none { now.quotes.of(side) == quote } else { true }
      expect price(now, side, policy) == price(original, side, policy)
    }
  }
}

test "a revision reopens what was settled, and changing the quantity back restores it" (
  quantities: (Estimate, Estimate),
  drawn: Pair<Quote>,
  slips: SlipRule,
) {
  (first, second) = quantities
  policy = Policy { slips, blanks: :included }
  a = if each(false, true) { Quote { ..drawn.a, quantity: first } } else { drawn.a }
  var settled = item(first, a, drawn.b)
  for side in Side.all { settled.agreed.of(side) = proposal(settled, side, policy) }

  changed = revised(settled, second)
  for side in Side.all {
    expect is_settled(changed, side, policy) == (second == first)
    expect is_settled(revised(changed, first), side, policy)
  }
}

test "a blank that's deemed included stays settled through new words, unit and rival's rate" {
  policy = Policy { blanks: :included }
  var settled = item(10, Quote {}, Quote { rate: 5 })
  settled.agreed.a = proposal(settled, :a, policy)
  var draft = ItemDraft { ..draft_of(settled), description: "Rock", unit: "t" }
  draft.quotes.b.rate = "9"
  expect is_settled(read_item(draft, settled), :a, policy)
}

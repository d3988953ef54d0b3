import ../rules/helpers { dig_and_rock, discount, markup, percentage }
import ../rules/markups { foot_rows }
import ../rules/tender { Offer }

test "a markup or a discount that's saved unchanged is unchanged" (was: Markup, offer: Offer) {
  named = Markup { ..was, name: Name { description: "Stage 2 % of subtotal" } }
  var tender = dig_and_rock()
  expect read_markup(markup_draft(named), named, tender) == named

  tender.items[0].quotes.a.amount = 100_000_000_000
  tender.bidders.a.discount = discount(3, offer)
  expect read_discount(discount_draft(discount(3, offer)), tender, :a) == discount(3, offer)
}

test "a new markup goes last in each bid, and has no percentage in its name" {
  var tender = Tender { ..dig_and_rock(), markups: [markup(4, percentage(1), none)] }
  tender.bidders.b.discount = discount(7, :fixed(5))
  added = read_markup(MarkupDraft { name: Name { description: "Bond 2%" } }, none, tender)
  tender.markups.push(added)
  expect added.name.description == "Bond"
  expect foot_rows(tender, :a) == [:markup(0), :markup(1)]
  expect foot_rows(tender, :b) == [:markup(0), :discount, :markup(1)]
}

test "the forms refuse a figure or a name that an import would" {
  tender = dig_and_rock()
  (description, figures) = each(
    ("Bond", Figures { amount: "5" }),
    ("Bond", Figures { percent: "100" }),
    ("VAT", Figures { percent: "20" }),
    ("", Figures { percent: "20" }),
  )
  draft = MarkupDraft { name: Name { description }, quotes: Pair { a: figures, b: Figures {} } }
  expect read_markup(draft, none, tender) fails Unreadable { .. }
  for amount in ["", "1,300.01"] {
    expect read_discount(
      DiscountDraft { figures: Figures { amount } },
      tender,
      :a,
    ) fails Unreadable { .. }
  }
}

test "the markup form refuses a name that says it comes off" {
  name = Name { description: each("Less 10%", "Rebate", "Adjustment (-10%)", "HST") }
  draft = MarkupDraft { name, quotes: Pair { a: Figures { percent: "10" }, b: Figures {} } }
  expect read_markup(draft, none, dig_and_rock()) fails Unreadable { .. }
}

test "the discount form refuses a name that could be a sum's" {
  name = Name { description: each("Tender sum after discount", "Total discount") }
  draft = DiscountDraft { name, figures: Figures { amount: "140" } }
  expect read_discount(draft, dig_and_rock(), :a) fails Unreadable { .. }
}

test "a discount that an import knew by its sign can be edited under the same name" {
  var tender = dig_and_rock()
  was = Discount { ..discount(0, :fixed(50)), name: Name { description: "Discount on total" } }
  tender.bidders.a.discount = was
  draft = DiscountDraft { ..discount_draft(was), figures: Figures { amount: "60" } }
  expect read_discount(draft, tender, :a) == Discount { ..was, offer: :fixed(60) }
}

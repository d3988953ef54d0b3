import ./corrections { price }
import ./helpers { dig_and_rock, discount, item, markup, percentage, quote, tender_of }
import ./tender { Quote }

fn settled_marks(tender: Tender) -> List<Bool> { findings(tender).map(it => it.is_settled) }

test "settling one blank doesn't settle another" {
  var tender = tender_of([item(10, Quote {}, quote(5, 50)), item(10, quote(5, 50), Quote {})])
  tender.policy.blanks = :included
  settle(edit tender, findings(tender)[0])
  expect settled_marks(tender) == [true, false]
  expect price(tender.items[1], :b, tender.policy) is none
  reopen(edit tender, findings(tender)[0])
  expect price(tender.items[0], :a, tender.policy) is none
}

test "a blank can't be settled before there's a rule for blanks" {
  var tender = tender_of([item(10, Quote {}, quote(5, 50))])
  settle(edit tender, findings(tender)[0])
  expect settled_marks(tender) == [false]
}

test "a new rule or a new figure reopens just what it affects" {
  var tender = tender_of([item(10, Quote {}, quote(5, 50)), item(10, quote(5, 55), quote(5, 50))])
  tender.policy.blanks = :rival
  for finding in findings(tender) { settle(edit tender, finding) }
  expect settled_marks(tender) == [true, true]
  tender.policy.slips = :amount
  expect settled_marks(tender) == [true, false]
  tender.items[0].quotes.b = quote(6, 60)
  expect settled_marks(tender) == [false, false]
}

test "a stated total is checked against the amounts as they were written" {
  var tender = tender_of([item(10, quote(5, 55), quote(5, 50))])
  (tender.bidders.a.stated_total, tender.bidders.b.stated_total) = (some(55), some(49.99))
  expect findings(tender).map(it => it.place)
    == [:line(0, :slip), :total(Addition { stated: 49.99, sum: 50_00 })]
  settle(edit tender, findings(tender)[1])
  expect settled_marks(tender) == [false, true]
}

test "a percentage is checked on the amounts written above it, in that bid's order" {
  var tender = dig_and_rock()
  tender.items[1].quotes.a.amount = 250
  tender.markups = [markup(1, percentage(10, 120), percentage(5, 60))]
  tender.bidders.a.discount = discount(0, :fixed(50))
  tender.bidders.b.discount = discount(2, :percentage(percentage(10)))
  (tender.bidders.a.stated_total, tender.bidders.b.stated_total) = (some(1320), some(1460))
  expect findings(tender).map(it => (it.side, it.place)) == [
    (:a, :line(1, :slip)),
    (:b, :percentage(:markup(0), Check { written: percentage(5, 60), base: 1400_00 })),
    (:b, :percentage(:discount, Check { written: percentage(10), base: 1460_00 })),
  ]
}

test "a percentage's slip stays settled under either rule, until a figure above it changes" {
  var tender = Tender {
    ..dig_and_rock(),
    markups: [markup(0, percentage(10, 1), percentage(0, 0))],
  }

  tender.bidders.b.discount = discount(1, :percentage(percentage(10, 1)))
  settle_all_but_blanks(edit tender)
  tender.policy.slips = :amount
  expect settled_marks(tender) == [true, true]
  expect compare(tender)?.estimated == some(Totals { a: 1430_00, b: 1260_00 })
  tender.items[0].quotes.a = quote(11, 1100)
  expect settled_marks(tender) == [false, true]
  reopen(edit tender, findings(tender)[1])
  expect settled_marks(tender) == [false, false]
}

test "a blank markup is settled only by itself" {
  var tender = Tender { ..dig_and_rock(), markups: [markup(0, percentage(10), none)] }
  tender.policy.blanks = :rival
  settle_all_but_blanks(edit tender)
  expect settled_marks(tender) == [true, false] and compare(tender) is none
  expect totals_under(tender, Policy { blanks: :included })
    == some(Totals { a: 1430_00, b: 1400_00 })
  settle(edit tender, findings(tender)[1])
  expect compare(tender)?.estimated == some(Totals { a: 1430_00, b: 1540_00 })
  reopen(edit tender, findings(tender)[1])
  expect compare(tender) is none
}

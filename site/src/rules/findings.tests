import ./corrections { price }
import ./helpers { item, quote, tender_of }
import ./tender { Quote }

fn settled_marks(tender: Tender) -> List<Bool> { findings(tender).map(it => it.is_settled) }

test "settling one blank doesn't settle another" {
  var tender = tender_of([item(10, Quote {}, quote(5, 50)), item(10, quote(5, 50), Quote {})])
  tender.policy.blanks = :included
  settle(edit tender, findings(tender)[0])
  expect settled_marks(tender) == [true, false]
  expect price(tender.items[1], :b, tender.policy) is none
  reopen(edit tender, findings(tender)[0])
  expect price(tender.items[0], :a, tender.policy) is none
}

test "a blank can't be settled before there's a rule for blanks" {
  var tender = tender_of([item(10, Quote {}, quote(5, 50))])
  settle(edit tender, findings(tender)[0])
  expect settled_marks(tender) == [false]
}

test "a new rule or a new figure reopens just what it affects" {
  var tender = tender_of([item(10, Quote {}, quote(5, 50)), item(10, quote(5, 55), quote(5, 50))])
  tender.policy.blanks = :rival
  for finding in findings(tender) { settle(edit tender, finding) }
  expect settled_marks(tender) == [true, true]
  tender.policy.slips = :amount
  expect settled_marks(tender) == [true, false]
  tender.items[0].quotes.b = quote(6, 60)
  expect settled_marks(tender) == [false, false]
}

test "a stated total is checked against the amounts as they were written" {
  var tender = tender_of([item(10, quote(5, 55), quote(5, 50))])
  (tender.bidders.a.stated_total, tender.bidders.b.stated_total) = (some(55), some(49.99))
  expect findings(tender).map(it => it.place)
    == [:line(0, :slip), :total(Addition { stated: 49.99, sum: 50_00 })]
  settle(edit tender, findings(tender)[1])
  expect settled_marks(tender) == [false, true]
}

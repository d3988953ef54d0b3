import ../example { example }
import ../rules/helpers { item, quote, tender_of }
import ../rules/tender { Quote }

test "a letter gives away nothing of the other bid or the engineer's rates" {
  tender = example()
  side = each(Side.a, Side.b)
  text = letter(tender, side)
  expect not text.contains(tender.name(side.other()))
  for item in tender.items {
    rival = item.quotes.of(side.other())
    for secret in [rival.rate, rival.amount, item.engineer_rate].filter_map(it => it) {
      expect not text.contains(format.written(secret, :dollar))
    }
  }
}

test "a missing figure and a rate of zero each get a question" {
  tender = tender_of([
    item(10, Quote { amount: 50 }, Quote { rate: 5 }),
    item(10, quote(5, 50), quote(0, 0)),
  ])
  expect questions(tender, :a).map(it => it.text) == [
    "The amount is $50.00, but no rate is given. What rate would apply if the quantity changed?",
  ]
  expect questions(tender, :b).map(it => it.text) == [
    "The rate is $5.00, but no amount is given. Was this item counted in your total?",
    "The rate is zero. Will you do this work at no charge, whatever its final quantity?",
  ]
}

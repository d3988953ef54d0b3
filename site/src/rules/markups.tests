import ./helpers { dig_and_rock, discount, markup, percentage }
import ./tender { Pair }

test "each bid's charges are in its own order" {
  var tender = dig_and_rock()
  tender.markups = [
    Markup { ..markup(0, percentage(20), percentage(5)), places: Pair { a: 0, b: 2 } },
    markup(1, percentage(10), percentage(8)),
  ]
  tender.bidders.b.discount = discount(0, :fixed(50))
  expect charges_of(tender, :a) == some([:markup(20), :markup(10)])
  expect charges_of(tender, :b) == some([:fixed_discount(50), :markup(8), :markup(5)])
}

test "a blank markup has no percentage until the panel agrees to the one that the rule gives" {
  var blank = Markup { ..markup(0, percentage(10), none), engineer_percent: 5 }
  (rule, expected) = each((BlankRule.rival, Percent(10)), (:engineer, 5), (:included, 0))
  policy = Policy { blanks: rule }
  expect markup_percent(blank, :b, policy) is none
  blank.agreed.b = filling(blank, :b, policy)
  expect markup_percent(blank, :b, policy) == some(expected)
  for other in BlankRule.all.filter(it => it != rule) {
    expect markup_percent(blank, :b, Policy { blanks: other }) is none
  }

  blank.quotes.a = percentage(11)
  expect (markup_percent(blank, :b, policy) is none) == (rule == :rival)
}

test "a rule with nothing to go on fills no markup" {
  blanks: BlankRule? = each(none, some(BlankRule.rival), some(BlankRule.engineer))
  expect filling(markup(0, none, none), :a, Policy { blanks }) is none
}

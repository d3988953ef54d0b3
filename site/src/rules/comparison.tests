import ./drawn { Drawn, Few, hundredths }
import ./helpers {
  compared, comparison_of, dig_and_rock, discount, markup, percentage, item, quote, rated,
  tender_of,
}
import ./tender { Policy, Quote }

test "both bids are totalled on the schedule's quantity, whatever a bidder wrote" {
  short = Quote { rate: 10, amount: 900, quantity: 90 }
  comparison = compared([item(100, short, quote(9.50, 950))])
  expect comparison.estimated == Totals { a: 1000_00, b: 950_00 }
  expect comparison.estimated.low() == some(:b)
}

test "each line is rounded before it's added" {
  expect compared([rated(0.5, 0.01, 0.02), rated(0.5, 0.01, 0)]).estimated == Totals { a: 2, b: 1 }
}

test "a scenario changes a quantity for both bidders, and a tie isn't a reversal" {
  comparison = compared([rated(100, 10, 12), rated(10, 30, 20)])
  tied = comparison.totals(Map.of([1], at => (at, Quantity(20))))
  expect tied == Totals { a: 1600_00, b: 1600_00 }
  expect not comparison.is_reversed(tied)
  expect comparison.is_reversed(comparison.totals(Map.of([1], at => (at, Quantity(20.01)))))
}

test "a blank stops the comparison, even once there's a rule for blanks" {
  var tender = tender_of([rated(100, 10, 12), item(5, quote(1, 5), Quote {})])
  tender.policy.blanks = :included
  expect compare(tender) is none
}

test "so does a blank markup" {
  tender = Tender { ..dig_and_rock(), markups: [markup(0, percentage(10), none)] }
  expect compare(Tender { ..tender, policy: Policy { blanks: :included } }) is none
}

test "a total in any scenario agrees with a plain model" (
  drawn: Drawn,
  tried: [Few; 2],
  side: Side,
) {
  quantities = tried.map(it => hundredths(it))
  scenario = Map.of([0, 1], at => (at, quantities[at]))
  expect comparison_of(drawn.tender()).totals(scenario).of(side) == drawn.total(side, quantities)
}

// README.md gives these figures.
test "rounding blurs a break-even by a few cents, and by 93 with the largest percentages" {
  var tender = dig_and_rock()
  tender.bidders.b.discount = discount(0, :fixed(140))
  expect comparison_of(tender).blur(1) == 1
  tender.bidders.b.discount = discount(0, :percentage(percentage(10)))
  expect comparison_of(tender).blur(1) == 2

  tender.bidders.b.discount = none
  tender.markups = [
    markup(1, percentage(20), percentage(5)),
    markup(2, percentage(10), percentage(10)),
  ]
  expect comparison_of(tender).blur(1) == 6

  tender.markups = List.filled(4, markup(1, percentage(99.99), percentage(99.99)))
  tender.bidders.a.discount = discount(0, :percentage(percentage(0.01)))
  tender.bidders.b.discount = discount(0, :percentage(percentage(0.02)))
  expect comparison_of(tender).blur(1) == 93
}

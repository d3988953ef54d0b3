import ./helpers { compared, item, quote, rated, tender_of }
import ./tender { Quote }

test "both bids are totalled on the schedule's quantity, whatever a bidder wrote" {
  short = Quote { rate: 10, amount: 900, quantity: 90 }
  comparison = compared([item(100, short, quote(9.50, 950))])
  expect comparison.estimated == Totals { a: 1000_00, b: 950_00 }
  expect comparison.estimated.low() == some(:b)
}

test "each line is rounded before it's added" {
  expect compared([rated(0.5, 0.01, 0.02), rated(0.5, 0.01, 0)]).estimated == Totals { a: 2, b: 1 }
}

test "a scenario changes a quantity for both bidders, and a tie isn't a reversal" {
  comparison = compared([rated(100, 10, 12), rated(10, 30, 20)])
  tied = comparison.totals(Map.of([1], at => (at, Quantity(20))))
  expect tied == Totals { a: 1600_00, b: 1600_00 }
  expect not comparison.is_reversed(tied)
  expect comparison.is_reversed(comparison.totals(Map.of([1], at => (at, Quantity(20.01)))))
}

test "a blank stops the comparison, even once there's a rule for blanks" {
  var tender = tender_of([rated(100, 10, 12), item(5, quote(1, 5), Quote {})])
  tender.policy.blanks = :included
  expect compare(tender) is none
}

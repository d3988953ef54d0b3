import ./drawn { Drawn, hundredths }
import ./helpers { compared, comparison_of, tender_of, markup, percentage, rated }
import ./figures { Money }
import ./tender { Item, Tender }

fn quantities(items: List<Item>) -> List<(Int, Quantity)> {
  break_evens(compared(items)).map(found => (found.at, found.quantity))
}

test "the low bid loses one step past the tie, and the smallest change is listed first" {
  // A leads by 100. It loses 10 on each extra unit of the first, and 2 on each lost of the second.
  expect quantities([rated(10, 30, 20), rated(100, 10, 12)]) == [(1, 49.99), (0, 20.01)]
  expect quantities([rated(10, 20, 30), rated(100, 12, 10)]) == [(1, 49.99), (0, 20.01)]
}

test "changes that are too close for floating point are still in order" {
  // A leads by a cent, so 0.01 more of either item is enough. That's a smaller share of the second.
  lump = Item { ..rated(1, 0, 1_000_000_003.01), unit: "LS" }
  expect quantities([rated(5_000_000.01, 100, 0), rated(5_000_000.02, 100, 0), lump])
    == [(1, 5_000_000.03), (0, 5_000_000.02)]
}

test "equal changes keep the schedule's order" {
  // A leads by 0.59, so each item has to grow by a tenth.
  lump = Item { ..rated(1, 0, 12.59), unit: "LS" }
  items = [rated(0.3, 20, 0), rated(0.1, 60, 0)]
  expect quantities([items[0], items[1], lump]) == [(0, 0.33), (1, 0.11)]
  expect quantities([items[1], items[0], lump]) == [(0, 0.11), (1, 0.33)]
}

test "things that are counted break even at a whole number" {
  manholes = Item { ..rated(6, 1300, 1000), unit: "each" }
  expect quantities([manholes, rated(100, 10, 38)])[1] == (0, 10)
  expect quantities([manholes, rated(100, 10, 37)])[1] == (0, 10)
}

test "a lump sum, equal rates, or a saving that's too small has no break-even" {
  lump = Item { ..rated(1, 100, 900), unit: "LS" }
  expect quantities([lump, rated(10, 5, 5), rated(10, 5, 6)]).is_empty()
}

test "an item that can only bring the bids level has none, and nor has a tie" {
  expect quantities([rated(10, 5, 6)]).is_empty()
  expect quantities([rated(10, 5, 6), rated(10, 6, 5)]).is_empty()
}

type Small = Int where 1 <= it <= 30

// With whole quantities and rates nothing is rounded, so the model can just count outward.
test "matches trying each quantity in turn" (first: (Small, Small, Small), rest: (Small, Small)) {
  (estimate, rate_a, rate_b) = first
  counted = Item { ..rated(Estimate(estimate), Money(rate_a), Money(rate_b)), unit: "each" }
  comparison = compared([counted, rated(7, Money(rest.0), Money(rest.1))])
  base = (rate_b - rate_a) * estimate + (rest.1 - rest.0) * 7
  var expected: Quantity? = none
  for distance in reverse 1..=2000 {
    for quantity in [estimate - distance, estimate + distance] {
      gap = base + (rate_b - rate_a) * (quantity - estimate)
      if quantity >= 0 and gap * base < 0 { expected = Quantity(quantity) }
    }
  }

  expect break_even(comparison, 0)?.quantity == expected
}

test "markups can turn the lower rate into the dearer one" {
  // B's rate is a tenth lower, but it adds a quarter.
  lump = Item { ..rated(1, 500, 200), unit: "LS" }
  tender = Tender {
    ..tender_of([rated(100, 10, 9), lump]),
    markups: [markup(0, percentage(0), percentage(25))],
  }

  expect break_evens(comparison_of(tender)).map(it => it.quantity) == [200.01]
}

test "with any foot, a break-even reverses the ranking, and only rounding does so sooner" (
  drawn: Drawn,
) {
  comparison = comparison_of(drawn.tender())
  low = comparison.estimated.low() else return
  found = break_even(comparison, 0)
  var quantities = comparison.lines.map(line => Quantity(line.estimate))
  for count in 0..=100 {
    quantities[0] = hundredths(count)
    is_past = found is some(point)
      and (if point.grows() {
        quantities[0] >= point.quantity
      } else {
        quantities[0] <= point.quantity
      })

    if not is_past { expect -drawn.lead(low, quantities) <= comparison.blur(1) }
  }

  quantities[0] = (found else return).quantity
  expect drawn.lead(low, quantities) < 0
}

import ./drawn { Drawn, hundredths }
import ./helpers { compared, comparison_of, ranged, rated }

// A leads by 150. The three ranges could cost it 40, 100 and 80.
fn three_ranges() -> Comparison {
  compared([
    ranged(rated(10, 14, 10), 5, 20),
    ranged(rated(100, 10, 12), 50, 110),
    ranged(rated(10, 11, 10), 10, 90),
    ranged(rated(10, 7, 7), 0, 50),
  ])
}

fn changes(outcome: Outcome) -> List<(Int, Quantity)> {
  outcome.scenario.map((at, quantity) => (at, quantity)).sorted()
}

test "the worst case takes each range's worse end, and leaves an item that makes no difference" {
  found = outlook(three_ranges()) else panic("there's no tie")
  expect found.safety == :can_reverse
  expect changes(found.worst) == [(0, 20), (1, 50), (2, 90)]
  expect found.worst.totals == Totals { a: 1840_00, b: 1770_00 }
}

test "the fewest items are the costliest ones" {
  expect fewest_items(three_ranges()).map(it => changes(it)) == some([(1, 50), (2, 90)])
}

test "the least drift is the first whole percentage past 150 in 220" {
  drift = least_drift(three_ranges()) else panic("the worst case reverses")
  expect drift.percent == 69
  expect changes(drift.outcome) == [(0, 16.9), (1, 65.5), (2, 65.2)]
}

test "ranges that can't use up the lead are safe, and those that can just tie it aren't" {
  safe = compared([ranged(rated(10, 14, 10), 5, 49), rated(100, 10, 12)])
  level = compared([ranged(rated(10, 14, 10), 5, 50), rated(100, 10, 12)])
  expect outlook(safe)?.safety == some(:safe)
  expect outlook(level)?.safety == some(:too_close)
  expect fewest_items(level) is none and least_drift(level) is none
}

test "with any foot, no quantities in the ranges undo a low bid that's safe" (drawn: Drawn) {
  comparison = comparison_of(drawn.tender())
  found = outlook(comparison) else return
  low = comparison.estimated.low() else panic("there's no tie")
  worst = comparison.lines.map(line => line.quantity_in(found.worst.scenario))
  expect (drawn.lead(low, worst) < 0) == (found.safety == :can_reverse)

  // Each item in turn goes through its whole range, with the other at its worst end.
  for line in comparison.lines {
    var quantities = copy worst
    for count in 0..=81 {
      quantities[line.at] = hundredths(count)
      if not (line.range?.holds(hundredths(count)) else false) { continue }
      expect drawn.lead(low, quantities) >= drawn.lead(low, worst) - comparison.blur(1)
      if found.safety == :safe { expect drawn.lead(low, quantities) >= 0 }
    }
  }
}

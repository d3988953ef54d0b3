// What the panel's ranges could do to the ranking when several quantities move at once.
import ./charges { Gain }
import ./comparison {
  won_between, Comparison, Line, Scenario, Totals, item_play, lead_falls, lead_in, lead_is_blurred,
  recalculated, reverses, totals_from,
}
import ./figures { Cents, Quantity }
import ./tender { Pair, Side }

pub data Outcome { scenario: Scenario, totals: Totals }

// Recalculates a scenario, and returns it only if it reverses the ranking.
pub fn confirm(comparison: Comparison, take scenario: Scenario) -> Outcome? {
  claim (result is not none) == reverses(comparison, scenario)
  claim if result is some(outcome) {
    identical(outcome.scenario, scenario) and every side: Side {
      outcome.totals.of(side) == recalculated(comparison, scenario, side)
    }
  }

  totals = comparison.totals(scenario)
  if comparison.is_reversed(totals) { Outcome { scenario, totals } } else { none }
}

// The end of an item's range that's worse for `side`.
pub fn worst_end(line: Line, side: Side) -> Quantity {
  range = line.range else return line.estimate
  if line.is_dearer(side) { return range.high }
  if line.is_dearer(side.other()) { range.low } else { line.estimate }
}

// How much of its lead `side` would lose if this item went to its worst end.
pub fn exposure(comparison: Comparison, line: Line, side: Side) -> Cents {
  others = comparison.subtotals.less(line, line.estimate)
  comparison.estimated.lead(side) - comparison.lead_with(others, line, worst_end(line, side), side)
}

// The items that could cost `side` some of its lead, with the costliest first.
pub fn threats(comparison: Comparison, side: Side) -> List<Line> {
  comparison.lines
    .filter(line => exposure(comparison, line, side) > 0)
    .sorted_by(line => -exposure(comparison, line, side))
}

// The fewest items that reverse the ranking by going to their worst ends.
pub fn fewest_items(comparison: Comparison) -> Outcome? {
  claim if result is some(outcome) { reverses(comparison, outcome.scenario) }
  claim if result is some(outcome) { is_in_ranges(comparison.lines, outcome.scenario) }

  low = try comparison.estimated.low()
  var scenario = Scenario(), subtotals = comparison.subtotals
  for line in threats(comparison, low) {
    if totals_from(subtotals, comparison.feet).lead(low) < 0 { break }
    scenario[line.at] = worst_end(line, low)
    subtotals = subtotals.less(line, line.estimate).plus(line, worst_end(line, low))
  }

  confirm(comparison, scenario)
}

// A quantity that's `percent` of the way to its worst end, in whole steps.
fn part_way(line: Line, side: Side, percent: Int) -> Quantity {
  require 0 <= percent <= 100
  claim min(line.estimate, worst_end(line, side))
    <= result
    <= max(line.estimate, worst_end(line, side))

  end = worst_end(line, side)
  if percent == 100 { return end }
  step = line.step else return line.estimate
  line.estimate + step * ((end - line.estimate).units * percent / 100 / step.units)
}

pub data Drift { percent: Int, outcome: Outcome }

// The least whole percentage of the way to their worst ends that all the doubtful quantities have
// to go, together, to reverse the ranking.
pub fn least_drift(comparison: Comparison) -> Drift? {
  claim if result is some(drift) { reverses(comparison, drift.outcome.scenario) }
  claim if result is some(drift) { is_in_ranges(comparison.lines, drift.outcome.scenario) }

  low = try comparison.estimated.low()
  moving = threats(comparison, low)
  for percent in 1..=100 {
    var scenario = Scenario()
    for line in moving {
      quantity = part_way(line, low, percent)
      if quantity != line.estimate { scenario[line.at] = quantity }
    }

    if confirm(comparison, scenario) is some(outcome) { return Drift { percent, outcome } }
  }

  none
}

// Every item at its worst end for `side`.
pub fn worst_case(comparison: Comparison, side: Side) -> Scenario {
  claim every line in comparison.lines { line.quantity_in(result) == worst_end(line, side) }

  var scenario = Scenario()
  for at, line in comparison.lines {
    // The lines that are done are at their worst ends, and the rest are still as estimated.
    invariant every done in 0..at {
      comparison.lines[done].quantity_in(scenario) == worst_end(comparison.lines[done], side)
    }

    invariant every moved, _ in scenario { moved < at }

    end = worst_end(line, side)
    if end != line.estimate { scenario[line.at] = end }
  }

  scenario
}

// Rounding can make a quantity inside a range a cent worse than the end of it. So a worst case that
// leaves less than a cent for each range is too close to call. Percentages widen that margin.
pub type Safety = safe | too_close | can_reverse

pub data Outlook { safety: Safety, worst: Outcome }

// Whether the low bid stays low throughout the ranges. It's none for a tie.
pub fn outlook(comparison: Comparison) -> Outlook? {
  spec lines = comparison.lines
  claim (result is none) == (comparison.estimated.a == comparison.estimated.b)
  claim if result is some(found) {
    (found.safety == :can_reverse) == reverses(comparison, found.worst.scenario)
      and is_in_ranges(lines, found.worst.scenario)
      and every side: Side {
        found.worst.totals.of(side) == recalculated(comparison, found.worst.scenario, side)
      }
  }

  claim if result is some(found) and found.safety == :safe {
    every scenario: Scenario {
      not (is_in_ranges(lines, scenario) and reverses(comparison, scenario))
    }
  }

  low = try comparison.estimated.low()
  worst = worst_case(comparison, low)
  totals = comparison.totals(worst)
  ranges = comparison.lines.count(line => line.range is not none)
  blur = comparison.blur(ranges)
  lead = totals.lead(low)
  prove every scenario: Scenario {
    if is_in_ranges(lines, scenario) { lead_in(comparison, scenario, low) >= lead - blur }
  } by {
    if is_in_ranges(lines, scenario) {
      nothing_is_much_worse(lines, comparison.gains(), low, scenario, worst)
      lead_is_blurred(comparison, low, scenario, worst, ranges)
    }
  }

  safety: Safety = if lead < 0 { :can_reverse } else if lead <= blur { :too_close } else { :safe }
  Outlook { safety, worst: Outcome { scenario: worst, totals } }
}

pub spec fn is_in_ranges(lines: [Line], scenario: Scenario) -> Bool {
  every line in lines {
    quantity = line.quantity_in(scenario)
    if line.range is some(range) { range.holds(quantity) } else { quantity == line.estimate }
  }
}

proof fn nothing_is_much_worse(
  lines: [Line],
  gains: Pair<Gain>,
  side: Side,
  scenario: Scenario,
  worst: Scenario,
) {
  require is_in_ranges(lines, scenario)
  require every line in lines {
    line.quantity_in(worst) == worst_end(line, side) and line.gains == gains
  }

  claim won_between(lines, gains, side, scenario, worst)
    <= item_play(gains) * lines.count(line => line.range is not none)

  if lines.last() is some(line) {
    nothing_is_much_worse(lines[..lines.size - 1], gains, side, scenario, worst)
    if line.range is not none {
      lead_falls(line, side, line.quantity_in(scenario), worst_end(line, side))
    }
  }
}

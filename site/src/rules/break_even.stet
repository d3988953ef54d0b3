// How far one item's quantity has to move, by itself, for the low bid to lose.
import ./charges { charged, plain_foot, total_follows }
import ./comparison {
  Comparison, Line, Scenario, Totals, lead_falls, lead_in, lead_is_blurred, won_between, won_on,
  recalculated, reverses, subtotal,
}
import ./figures { Cents, Estimate, Quantity, Thousandths, max_quantity }
import ./tender { Range, Side }

// The ranking holds at `last_safe`, and is reversed at `quantity`, which is one step further.
pub data BreakEven { key at: Int, estimate: Estimate, last_safe: Quantity, quantity: Quantity }

pub fn BreakEven.grows(self) -> Bool { @quantity > @estimate }

pub fn BreakEven.is_within(self, range: Range?) -> Bool { range?.holds(@quantity) else false }

// Whether this is a smaller share of its estimate than the other is of its own. Floating point
// would get close ones wrong, so the fractions are multiplied out.
fn BreakEven.is_nearer(self, other: BreakEven) -> Bool {
  i128((@quantity - @estimate).abs().units) * other.estimate.units
    < i128((other.quantity - other.estimate).abs().units) * @estimate.units
}

// The scenario in which one item has this quantity, and the rest are as estimated.
pub fn only(at: Int, quantity: Quantity) -> Scenario {
  claim every other: Int {
    result.get(other) == if other == at { some(quantity) } else { none }
  }

  var scenario = Scenario()
  scenario[at] = quantity
  scenario
}

// As far as a quantity can go in the direction that hurts the low bidder.
fn furthest(line: Line, low: Side) -> Quantity {
  if line.is_dearer(low) { max_quantity } else { 0 }
}

spec fn is_between(one: Quantity, middle: Quantity, other: Quantity) -> Bool {
  one <= middle <= other or other <= middle <= one
}

// The lead of `side` with just this line moved from its estimate.
spec fn lead_alone(comparison: Comparison, line: Line, side: Side, quantity: Quantity) -> Int {
  total_alone(comparison, line, side.other(), quantity)
    - total_alone(comparison, line, side, quantity)
}

spec fn total_alone(comparison: Comparison, line: Line, side: Side, quantity: Quantity) -> Int {
  price = line.prices.of(side)
  moved = comparison.subtotals.of(side) - price.cost(line.estimate) + price.cost(quantity)
  charged(comparison.feet.of(side).charges, moved)
}

// Halves the distance between a quantity where the low bid holds and one where it loses. Each trial
// is rounded as the totals are, which a formula for the crossing point wouldn't be.
fn search(comparison: Comparison, line: Line, step: Estimate, low: Side) -> BreakEven? {
  require comparison.lines.get(line.at) == line and comparison.estimated.low() == some(low)
  claim (result is none) == not reverses(comparison, only(line.at, furthest(line, low)))
  claim if result is some(found) {
    found.at == line.at
      and found.estimate == line.estimate
      and reverses(comparison, only(line.at, found.quantity))
      and not reverses(comparison, only(line.at, found.last_safe))
      and (found.quantity - found.last_safe).abs() <= step
      and is_between(line.estimate, found.last_safe, furthest(line, low))
  }

  others = comparison.subtotals.less(line, line.estimate)
  prove every quantity: Quantity {
    lead_in(comparison, only(line.at, quantity), low) == lead_alone(comparison, line, low, quantity)
  } by {
    one_line_moves(comparison, line.at, quantity, :a)
    one_line_moves(comparison, line.at, quantity, :b)
  }

  var safe: Quantity = line.estimate, lost: Quantity = furthest(line, low)
  if comparison.lead_with(others, line, lost, low) >= 0 { return none }
  while (lost - safe).abs() > step {
    // The break-even is always somewhere between the two.
    invariant not reverses(comparison, only(line.at, safe))
      and reverses(comparison, only(line.at, lost))
    invariant is_between(line.estimate, safe, lost)
      and is_between(line.estimate, lost, furthest(line, low))

    stride = step * max((lost - safe).abs().units / step.units / 2, 1)
    middle: Quantity = if lost > safe { safe + stride } else { safe - stride }
    if comparison.lead_with(others, line, middle, low) < 0 { lost = middle } else { safe = middle }
  }

  BreakEven { at: line.at, estimate: line.estimate, last_safe: safe, quantity: lost }
}

// It's none for a tie, for a lump sum, and for an item that can't reverse the ranking alone.
pub fn break_even(comparison: Comparison, at: Size) -> BreakEven? {
  require at < comparison.lines.size
  spec lines = comparison.lines
  claim if result is some(found) {
    found.at == at
      and found.estimate == lines[at].estimate
      and reverses(comparison, only(at, found.quantity))
      and not reverses(comparison, only(at, found.last_safe))
      and lines[at].step is some(step)
      and (found.quantity - found.last_safe).abs() <= step
  }

  claim if result is none
      and lines[at].step is not none
      and comparison.estimated.low() is some(low) {
    not reverses(comparison, only(at, furthest(lines[at], low)))
  }

  line = comparison.lines[at]
  search(comparison, line, try line.step, try comparison.estimated.low())
}

// A break-even is never overstated. Short of it, or anywhere if there's none, the low bid is dearer
// by no more than rounding can cost it. With no percentages, that's one cent.
pub proof fn nothing_nearer(comparison: Comparison, at: Size, low: Side, quantity: Quantity) {
  require at < comparison.lines.size and comparison.lines[at].step is not none
  require comparison.estimated.low() == some(low)

  spec line = comparison.lines[at]
  spec safe_end = if break_even(comparison, at) is some(found) {
    found.last_safe
  } else {
    furthest(line, low)
  }

  spec is_short = if line.is_dearer(low) { quantity <= safe_end } else { quantity >= safe_end }
  claim if break_even(comparison, at) is none or is_short {
    -lead_in(comparison, only(at, quantity), low) <= comparison.blur(1)
  }

  prove lead_in(comparison, only(at, safe_end), low) >= 0
  if is_short { lead_falls_alone(comparison, at, low, quantity, safe_end) }
}

// What holds of one line then holds of both totals.
proof fn lead_falls_alone(
  comparison: Comparison,
  at: Size,
  side: Side,
  from: Quantity,
  to: Quantity,
) {
  require at < comparison.lines.size

  spec line = comparison.lines[at]

  require (from <= to and not line.is_dearer(side.other()))
    or (from >= to and not line.is_dearer(side))

  claim lead_in(comparison, only(at, to), side) - lead_in(comparison, only(at, from), side)
    <= comparison.blur(1)

  lead_falls(line, side, from, to)
  prove won_between(comparison.lines, comparison.gains(), side, only(at, from), only(at, to))
      == won_on(line, side, from, to) by {
    one_line_moves(comparison, at, from, :a)
    one_line_moves(comparison, at, from, :b)
    one_line_moves(comparison, at, to, :a)
    one_line_moves(comparison, at, to, :b)
  }

  lead_is_blurred(comparison, side, only(at, from), only(at, to), 1)
}

// Changing one quantity changes a subtotal by just that line's cost, so a search needn't add up the
// whole bid at each trial.
proof fn one_line_moves(comparison: Comparison, at: Size, quantity: Quantity, side: Side) {
  require at < comparison.lines.size

  spec line = comparison.lines[at]
  claim subtotal(comparison.lines, only(at, quantity), side)
    == comparison.subtotals.of(side)
      - line.prices.of(side).cost(line.estimate)
      + line.prices.of(side).cost(quantity)

  // The two sums have the same terms, except on this line.
  sum_differs_at(
    comparison.lines,
    at,
    it => it.prices.of(side).cost(only(at, quantity).get(it.at) else it.estimate),
    it => it.prices.of(side).cost(Scenario().get(it.at) else it.estimate),
  )
}

// How far a quantity is from an estimate, in thousandths.
spec fn distance(estimate: Estimate, quantity: Quantity) -> Int {
  (quantity.units - estimate.units).abs()
}

// As a share of its estimate, the break-even's change is no more than `change` is of `estimate`.
spec fn is_at_most(found: BreakEven, change: Int, estimate: Estimate) -> Bool {
  distance(found.estimate, found.quantity) * estimate.units <= change * found.estimate.units
}

// Every item's break-even, with the smallest change first.
pub fn break_evens(comparison: Comparison) -> List<BreakEven> {
  claim every found in result { reverses(comparison, only(found.at, found.quantity)) }

  // It has each item's break-even just once, and nothing else.
  claim every at in 0..comparison.lines.size {
    break_even(comparison, at) returns _
      and (if break_even(comparison, at) is some(found) { result.has(found) })
  }

  claim every found in result {
    0 <= found.at < comparison.lines.size and break_even(comparison, found.at) == some(found)
  }

  claim every later, found in result {
    every earlier in result[..later] { earlier.at != found.at }
  }

  // No change is a larger share of its estimate than one that comes after it.
  claim every later, found in result {
    every earlier in result[..later] {
      is_at_most(earlier, distance(found.estimate, found.quantity), found.estimate)
    }
  }

  var all = List<BreakEven>()
  for at in 0..comparison.lines.size {
    invariant every done in 0..at {
      break_even(comparison, done) returns _
        and (if break_even(comparison, done) is some(found) { all.has(found) })
    }

    if break_even(comparison, at) is some(found) { all.push(found) }
  }

  all.sort_with((one, other) => one.is_nearer(other))
  all
}

// The headline takes the first break-even as the smallest change. If any one quantity makes the low
// bid dearer by more than rounding can, then there is a first, and it's no further, to within a
// step.
pub proof fn first_is_nearest(comparison: Comparison, at: Size, low: Side, quantity: Quantity) {
  require at < comparison.lines.size and comparison.estimated.low() == some(low)

  spec lines = comparison.lines
  spec estimate = lines[at].estimate
  spec loss = recalculated(comparison, only(at, quantity), low)
    - recalculated(comparison, only(at, quantity), low.other())
  claim if lines[at].step is some(step) and loss > comparison.blur(1) {
    break_evens(comparison).first() is some(nearest)
      and is_at_most(nearest, distance(estimate, quantity) + step.units, estimate)
  }

  if lines[at].step is some(step) and loss > comparison.blur(1) {
    nothing_nearer(comparison, at, low, quantity)
    if break_even(comparison, at) is some(found) {
      // This item's own break-even is at most a step further, and the first is no further than
      // that.
      prove break_evens(comparison).has(found)
      prove distance(estimate, found.quantity) <= distance(estimate, quantity) + step.units
      prove is_at_most(break_evens(comparison)[0], distance(estimate, found.quantity), estimate)
    }
  }
}

// With no break-evens, the headline says that no one item can change the ranking. With no
// percentages that's so even to the cent, unless the largest quantity that the page accepts brings
// the bids exactly level.
pub proof fn none_means_none(comparison: Comparison, at: Size, quantity: Quantity) {
  require at < comparison.lines.size and comparison.lines[at].step is not none

  spec lines = comparison.lines
  spec largest = only(at, max_quantity)
  spec is_plain = not comparison.has_percentages()
  claim if break_evens(comparison).is_empty()
      and is_plain
      and recalculated(comparison, largest, :a) != recalculated(comparison, largest, :b) {
    not reverses(comparison, only(at, quantity))
  }

  if break_evens(comparison).is_empty() and is_plain and comparison.estimated.low() is some(low) {
    prove break_even(comparison, at) is none
    prove lead_in(comparison, only(at, furthest(lines[at], low)), low) >= 0
    if lines[at].is_dearer(low) {
      lead_falls_alone(comparison, at, low, quantity, max_quantity)
    } else {
      none_is_worst(comparison, at, low, quantity)
    }
  }
}

// If `side` is never the dearer one on a line, then having none of that work is its worst.
proof fn none_is_worst(comparison: Comparison, at: Size, side: Side, quantity: Quantity) {
  require at < comparison.lines.size and not comparison.lines[at].is_dearer(side)
  require not comparison.has_percentages()
  claim lead_in(comparison, only(at, quantity), side) >= lead_in(comparison, only(at, 0), side)

  spec lines = comparison.lines
  plain_foot(comparison.feet.a)
  plain_foot(comparison.feet.b)
  spec own = lines[at].prices.of(side)
  spec rival = lines[at].prices.of(side.other())
  prove own.money.units * rival.per.units <= rival.money.units * own.per.units
  prove own.cost(0) == 0 and rival.cost(0) == 0
  prove own.cost(quantity) <= rival.cost(quantity)
  one_line_moves(comparison, at, quantity, :a)
  one_line_moves(comparison, at, quantity, :b)
  one_line_moves(comparison, at, 0, :a)
  one_line_moves(comparison, at, 0, :b)
  total_follows(
    comparison.feet.a,
    subtotal(lines, only(at, 0), :a),
    subtotal(lines, only(at, quantity), :a),
  )
  total_follows(
    comparison.feet.b,
    subtotal(lines, only(at, 0), :b),
    subtotal(lines, only(at, quantity), :b),
  )
}

// The items whose quantity can change: those with a break-even in the order given, then the rest.
pub fn measured_lines(comparison: Comparison, found: [BreakEven]) -> List<Line> {
  claim every line in comparison.lines { line.step is none or result.has(line) }

  listed = Set.of(found.map(it => it.at))
  rest = comparison.lines.filter(line => line.step is not none and not listed.has(line.at))
  found.map(it => comparison.lines[it.at]) + rest
}

// The two corrected bids side by side, and their totals on any set of quantities.
import ./corrections { price }
import ./figures { Cents, Estimate, Price, Quantity }
import ./tender { Pair, Range, Side, Tender, fits }
import ./units

// The quantities that differ from the estimate, by each item's position. A scenario has no way to
// give one bidder a quantity that the other doesn't get.
pub type Scenario = Map<Int, Quantity>

// An item that both bidders have a price for. A lump sum has no step and no range.
pub data Line {
  key at: Int,
  estimate: Estimate,
  step: Estimate?,
  range: Range?,
  prices: Pair<Price>,
}

pub fn Line.quantity_in(self, scenario: Scenario) -> Quantity { scenario.get(@at) else @estimate }

// How much cheaper `side` is than the other bidder, on this line alone.
pub fn Line.lead(self, side: Side, quantity: Quantity) -> Cents {
  @prices.of(side.other()).cost(quantity) - @prices.of(side).cost(quantity)
}

// Whether `side` charges more for each unit, so that it loses ground as the quantity grows.
pub fn Line.is_dearer(self, side: Side) -> Bool {
  (own, rival) = (@prices.of(side), @prices.of(side.other()))
  i128(own.money.units) * rival.per.units > i128(rival.money.units) * own.per.units
}

// A bid's total, worked out from scratch. Every claim about a ranking is stated in terms of this.
pub spec fn recalculated(lines: [Line], scenario: Scenario, side: Side) -> Int {
  lines.sum(line => line.prices.of(side).cost(scenario.get(line.at) else line.estimate))
}

// The bidder who's cheaper on the estimate is dearer, by at least a cent, in this scenario.
pub spec fn reverses(lines: [Line], scenario: Scenario) -> Bool {
  any low: Side {
    recalculated(lines, Map(), low) < recalculated(lines, Map(), low.other())
      and recalculated(lines, scenario, low) > recalculated(lines, scenario, low.other())
  }
}

pub data Totals { a: Cents, b: Cents }

pub fn Totals.of(self, side: Side) -> Cents {
  if side == :a { @a } else { @b }
}

// How much cheaper `side` is. It's negative if that bid is the dearer one.
pub fn Totals.lead(self, side: Side) -> Cents { @of(side.other()) - @of(side) }

pub fn Totals.gap(self) -> Cents { (@a - @b).abs() }

// It's none for a tie.
pub fn Totals.low(self) -> Side? {
  if @a < @b { :a } else if @b < @a { :b } else { none }
}

fn add_up(lines: [Line], scenario: Scenario) -> Totals {
  claim result.a == recalculated(lines, scenario, :a)
  claim result.b == recalculated(lines, scenario, :b)

  var totals = Totals { a: 0, b: 0 }
  for line in lines {
    quantity = line.quantity_in(scenario)
    totals.a += line.prices.a.cost(quantity)
    totals.b += line.prices.b.cost(quantity)
  }

  totals
}

pub type Comparison { pub readonly lines: List<Line>, pub readonly estimated: Totals }
  claim every at, line in @lines { line.at == at }
  claim every line in @lines { fits(line.range, line.estimate) }
  claim @estimated.a == recalculated(@lines, Map(), :a)
  claim @estimated.b == recalculated(@lines, Map(), :b)

// There's no comparison, and so no total or ranking, while any item lacks a price.
pub fn compare(tender: Tender) -> Comparison? {
  claim (result is not none) == every item in tender.items {
    price(item, :a, tender.policy) is not none and price(item, :b, tender.policy) is not none
  }

  claim if result is some(made) {
    made.lines.size == tender.items.size and every at, item in tender.items {
      made.lines[at].estimate == item.quantity
        and made.lines[at].step == units.step(item.unit, item.quantity)
        and (made.lines[at].step is none or made.lines[at].range == item.range)
        and some(made.lines[at].prices.a) == price(item, :a, tender.policy)
        and some(made.lines[at].prices.b) == price(item, :b, tender.policy)
    }
  }

  var lines = List<Line>()
  for at, item in tender.items {
    prices = Pair { a: try price(item, :a, tender.policy), b: try price(item, :b, tender.policy) }
    step = units.step(item.unit, item.quantity)
    range = if step is none { none } else { item.range }
    lines.push(Line { at, estimate: item.quantity, step, range, prices })
  }

  Comparison { estimated: add_up(lines, Map()), lines }
}

pub fn Comparison.totals(self, scenario: Scenario) -> Totals {
  claim every side: Side { result.of(side) == recalculated(@lines, scenario, side) }

  add_up(@lines, scenario)
}

// Whether these totals have the ranking the other way round from the estimate's. A tie doesn't.
pub fn Comparison.is_reversed(self, totals: Totals) -> Bool {
  @estimated.low() is some(low) and totals.low() == some(low.other())
}

pub proof fn reversed_means_reversed(comparison: Comparison, scenario: Scenario) {
  claim comparison.is_reversed(comparison.totals(scenario)) == reverses(comparison.lines, scenario)
}

// Moving a quantity against a bidder never wins them back more than the cent that rounding can
// give.
pub proof fn lead_falls(line: Line, side: Side, from: Quantity, to: Quantity) {
  require (from <= to and not line.is_dearer(side.other()))
    or (from >= to and not line.is_dearer(side))
  claim line.lead(side, to) <= line.lead(side, from) + 1

  spec own = line.prices.of(side)
  spec rival = line.prices.of(side.other())
  spec change = to.units - from.units

  // Each cost changes by less than a cent more, or less, than it would without rounding.
  spec own_above = own.cost(to) - own.cost(from) + 1
  spec rival_below = rival.cost(to) - rival.cost(from) - 1
  across_fractions(
    rival_below,
    rival.money.units * change,
    rival.per.units,
    own.money.units * change,
    own.per.units,
    own_above,
  )
}

// If below < n/d <= m/e < above, then below < above.
proof fn across_fractions(below: Int, n: Int, d: Int, m: Int, e: Int, above: Int) {
  require d > 0 and e > 0 and below * d < n and n * e <= m * d and m < above * e
  claim below < above
}

// The two corrected bids side by side, and their totals on any set of quantities.
import ./charges { Foot, Gain, charged, fine_cent, outweighs, plain_foot, total_follows }
import ./corrections { price }
import ./figures { Cents, Estimate, Price, Quantity }
import ./markups { are_charges_of, charges_of, markup_percent }
import ./tender { Pair, Range, Side, Tender, fits }
import ./units

// The quantities that differ from the estimate, by each item's position. A scenario has no way to
// give one bidder a quantity that the other doesn't get.
pub type Scenario = Map<Int, Quantity>

// An item that both bidders have a price for. A lump sum has no step and no range. `gains` is what
// each bid's percentages make of its price.
pub data Line {
  key at: Int,
  estimate: Estimate,
  step: Estimate?,
  range: Range?,
  prices: Pair<Price>,
  gains: Pair<Gain>,
}

pub fn Line.quantity_in(self, scenario: Scenario) -> Quantity { scenario.get(@at) else @estimate }

// Whether `side` charges more for each unit once its percentages are counted, so that it loses
// ground as the quantity grows.
pub fn Line.is_dearer(self, side: Side) -> Bool {
  (own, rival) = (@prices.of(side), @prices.of(side.other()))
  outweighs(
    i128(own.money.units) * rival.per.units,
    @gains.of(side),
    i128(rival.money.units) * own.per.units,
    @gains.of(side.other()),
  )
}

// What a bid's items come to, before its markups and its discount.
pub spec fn subtotal(lines: [Line], scenario: Scenario, side: Side) -> Int {
  lines.sum(line => line.prices.of(side).cost(scenario.get(line.at) else line.estimate))
}

// A bid's total, worked out from scratch. Every claim about a ranking is stated in terms of this.
pub spec fn recalculated(comparison: Comparison, scenario: Scenario, side: Side) -> Int {
  charged(comparison.feet.of(side).charges, subtotal(comparison.lines, scenario, side))
}

// How much cheaper `side` is in a scenario.
pub spec fn lead_in(comparison: Comparison, scenario: Scenario, side: Side) -> Int {
  recalculated(comparison, scenario, side.other()) - recalculated(comparison, scenario, side)
}

// The bidder who's cheaper on the estimate is dearer, by at least a cent, in this scenario.
pub spec fn reverses(comparison: Comparison, scenario: Scenario) -> Bool {
  any low: Side {
    lead_in(comparison, Map(), low) > 0 and lead_in(comparison, scenario, low) < 0
  }
}

pub data Totals { a: Cents, b: Cents }

pub fn Totals.of(self, side: Side) -> Cents {
  if side == :a { @a } else { @b }
}

// How much cheaper `side` is. It's negative if that bid is the dearer one.
pub fn Totals.lead(self, side: Side) -> Cents { @of(side.other()) - @of(side) }

pub fn Totals.gap(self) -> Cents { (@a - @b).abs() }

// It's none for a tie.
pub fn Totals.low(self) -> Side? {
  if @a < @b { :a } else if @b < @a { :b } else { none }
}

// Subtotals with one more line in them.
pub fn Totals.plus(self, line: Line, quantity: Quantity) -> Totals {
  Totals { a: @a + line.prices.a.cost(quantity), b: @b + line.prices.b.cost(quantity) }
}

// Subtotals with one of their lines taken out.
pub fn Totals.less(self, line: Line, quantity: Quantity) -> Totals {
  Totals { a: @a - line.prices.a.cost(quantity), b: @b - line.prices.b.cost(quantity) }
}

pub fn add_up(lines: [Line], scenario: Scenario) -> Totals {
  claim result.a == subtotal(lines, scenario, :a)
  claim result.b == subtotal(lines, scenario, :b)

  var totals = Totals { a: 0, b: 0 }
  for line in lines {
    quantity = line.quantity_in(scenario)
    totals.a += line.prices.a.cost(quantity)
    totals.b += line.prices.b.cost(quantity)
  }

  totals
}

// `subtotals` and `estimated` are both on the estimate, before and after each bid's foot.
pub type Comparison {
  pub readonly lines: List<Line>,
  pub readonly feet: Pair<Foot>,
  pub readonly subtotals: Totals,
  pub readonly estimated: Totals,
}
  claim every at, line in @lines { line.at == at }
  claim every line in @lines { fits(line.range, line.estimate) }
  claim every line in @lines {
    line.gains.a == @feet.a.gain and line.gains.b == @feet.b.gain
  }
  claim @subtotals.a == subtotal(@lines, Map(), :a) and @subtotals.b == subtotal(@lines, Map(), :b)
  claim @estimated.a == charged(@feet.a.charges, @subtotals.a)
  claim @estimated.b == charged(@feet.b.charges, @subtotals.b)

// There's no comparison, and so no total or ranking, while any item or markup lacks a price.
pub fn compare(tender: Tender) -> Comparison? {
  claim (result is not none)
    == ((every item in tender.items {
      price(item, :a, tender.policy) is not none and price(item, :b, tender.policy) is not none
    })
      and every markup in tender.markups {
        markup_percent(markup, :a, tender.policy) is not none
          and markup_percent(markup, :b, tender.policy) is not none
      })

  claim if result is some(made) {
    are_charges_of(tender, :a, made.feet.a.charges)
      and are_charges_of(tender, :b, made.feet.b.charges)
  }

  claim if result is some(made) {
    made.lines.size == tender.items.size and every at, item in tender.items {
      made.lines[at].estimate == item.quantity
        and made.lines[at].step == units.step(item.unit, item.quantity)
        and (made.lines[at].step is none or made.lines[at].range == item.range)
        and some(made.lines[at].prices.a) == price(item, :a, tender.policy)
        and some(made.lines[at].prices.b) == price(item, :b, tender.policy)
    }
  }

  feet = Pair { a: Foot(try charges_of(tender, :a)), b: Foot(try charges_of(tender, :b)) }
  gains = Pair { a: feet.a.gain, b: feet.b.gain }
  var lines = List<Line>()
  for at, item in tender.items {
    prices = Pair { a: try price(item, :a, tender.policy), b: try price(item, :b, tender.policy) }
    step = units.step(item.unit, item.quantity)
    range = if step is none { none } else { item.range }
    lines.push(Line { at, estimate: item.quantity, step, range, prices, gains })
  }

  subtotals = add_up(lines, Map())
  Comparison { estimated: totals_from(subtotals, feet), lines, feet, subtotals }
}

pub fn totals_from(subtotals: Totals, feet: Pair<Foot>) -> Totals {
  claim result.a == charged(feet.a.charges, subtotals.a)
  claim result.b == charged(feet.b.charges, subtotals.b)

  Totals { a: feet.a.total(subtotals.a), b: feet.b.total(subtotals.b) }
}

pub fn Comparison.totals(self, scenario: Scenario) -> Totals {
  claim every side: Side { result.of(side) == recalculated(self, scenario, side) }

  totals_from(add_up(@lines, scenario), @feet)
}

// How much cheaper `side` is with one line at this quantity. `others` is the rest of the items.
pub fn Comparison.lead_with(
  self,
  others: Totals,
  line: Line,
  quantity: Quantity,
  side: Side,
) -> Cents {
  totals_from(others.plus(line, quantity), @feet).lead(side)
}

pub spec fn Comparison.has_percentages(self) -> Bool {
  @feet.a.has_percentages() or @feet.b.has_percentages()
}

pub fn Comparison.gains(self) -> Pair<Gain> { Pair { a: @feet.a.gain, b: @feet.b.gain } }

// What rounding one item in both bids can move the lead by, in parts of a cent.
pub fn item_play(gains: Pair<Gain>) -> i128 {
  if gains.a == gains.b { gains.a } else { gains.a + gains.b }
}

// The most that rounding can win back for a bidder, when so many quantities move against them.
pub fn Comparison.blur(self, moving: Size) -> Cents {
  claim if not @has_percentages() { result == moving }

  // A foot with no percentages passes each cent on as it is.
  proof plain_foot(@feet.a)
  proof plain_foot(@feet.b)
  (item_play(@gains()) * moving + @feet.a.play + @feet.b.play) / fine_cent
}

// Whether these totals have the ranking the other way round from the estimate's. A tie doesn't.
pub fn Comparison.is_reversed(self, totals: Totals) -> Bool {
  @estimated.low() is some(low) and totals.low() == some(low.other())
}

pub proof fn reversed_means_reversed(comparison: Comparison, scenario: Scenario) {
  claim comparison.is_reversed(comparison.totals(scenario)) == reverses(comparison, scenario)
}

// What a change in one quantity wins for `side`, in parts of a cent, before any percentage is
// rounded.
pub spec fn won_on(line: Line, side: Side, from: Quantity, to: Quantity) -> Int {
  (own, rival) = (line.prices.of(side), line.prices.of(side.other()))
  line.gains.of(side.other()) * (rival.cost(to) - rival.cost(from))
    - line.gains.of(side) * (own.cost(to) - own.cost(from))
}

// The same, for a change from one scenario to another.
pub spec fn won_between(
  lines: [Line],
  gains: Pair<Gain>,
  side: Side,
  from: Scenario,
  to: Scenario,
) -> Int {
  rival = side.other()
  gains.of(rival) * (subtotal(lines, to, rival) - subtotal(lines, from, rival))
    - gains.of(side) * (subtotal(lines, to, side) - subtotal(lines, from, side))
}

// Moving a quantity against a bidder never wins them back more than rounding can give.
pub proof fn lead_falls(line: Line, side: Side, from: Quantity, to: Quantity) {
  require (from <= to and not line.is_dearer(side.other()))
    or (from >= to and not line.is_dearer(side))
  claim won_on(line, side, from, to) <= item_play(line.gains)

  spec own = line.prices.of(side)
  spec rival = line.prices.of(side.other())
  spec own_gain = line.gains.of(side)
  spec rival_gain = line.gains.of(side.other())
  spec change = to.units - from.units

  // Each cost changes by less than a cent more, or less, than it would without rounding.
  spec own_above = own.cost(to) - own.cost(from) + 1
  spec rival_below = rival.cost(to) - rival.cost(from) - 1
  prove rival_below * rival.per.units < rival.money.units * change
  prove own.money.units * change < own_above * own.per.units
  weighed_fractions(
    rival_below, rival.money.units, rival.per.units, rival_gain, own_above, own.money.units,
    own.per.units, own_gain, change,
  )
  if own_gain == rival_gain { mul_monotonic(rival_below + 1, own_above, own_gain) }
}

// If below < n × change / d, m × change / e < above, and the gains don't turn the two fractions
// round, then they don't turn `below` and `above` round either.
proof fn weighed_fractions(
  below: Int,
  n: Int,
  d: Int,
  g: Int,
  above: Int,
  m: Int,
  e: Int,
  h: Int,
  change: Int,
) {
  require d > 0 and e > 0 and g > 0 and h > 0 and below * d < n * change and m * change < above * e
  require (change >= 0 and n * e * g <= m * d * h) or (change <= 0 and n * e * g >= m * d * h)
  claim below * g < above * h

  prove n * change * g * e <= m * change * h * d
}

// If the items win `side` no more than their own rounding can, the totals win no more than the
// blur.
pub proof fn lead_is_blurred(
  comparison: Comparison,
  side: Side,
  from: Scenario,
  to: Scenario,
  moving: Size,
) {
  spec lines = comparison.lines

  require won_between(lines, comparison.gains(), side, from, to)
    <= item_play(comparison.gains()) * moving

  claim lead_in(comparison, to, side) - lead_in(comparison, from, side) <= comparison.blur(moving)

  total_follows(comparison.feet.a, subtotal(lines, from, :a), subtotal(lines, to, :a))
  total_follows(comparison.feet.b, subtotal(lines, from, :b), subtotal(lines, to, :b))
}

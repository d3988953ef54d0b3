// The geometry of the chart of one bidder's lead against one item's quantity. Positions run from 0
// to 100, from the top left.
import ../rules/comparison { Comparison, Line, Scenario, add_up }
import ../rules/figures { Cents, Estimate, Quantity, max_quantity }
import ../rules/tender { Side }
import ./axis { Axis, covering }

// The lead at the chart's left and right edges. It's a straight line in between.
pub data Slope { left: F64, right: F64 }

pub data Plot {
  // The bidder who's cheaper above the zero line.
  upper: Side,
  quantities: Axis,
  leads: Axis,
  // With the other items at the quantities being tried, and with them as estimated.
  tried: Slope,
  estimated: Slope,
  // How far the slider moves at each step.
  notch: Estimate,
}

pub fn in_units(cents: Cents) -> F64 { F64(cents) / 100.0 }

pub fn to_quantity(value: F64) -> Quantity {
  Quantity.units((value * 1000.0).round().to_int_clamped(0, max_quantity.units))
}

// The axis takes in the estimate, the range and the break-even, with some room to each side.
fn quantity_axis(line: Line, step: Estimate, break_even: Quantity?) -> Axis {
  estimate = F64(line.estimate)
  var marks: List<F64> = [estimate * 0.75, min(estimate * 1.25, F64(max_quantity))]
  if line.range is some(range) { marks.extend([F64(range.low), F64(range.high)]) }
  if break_even is some(quantity) {
    marks.push((estimate + (F64(quantity) - estimate) * 1.4).clamp(0.0, F64(max_quantity)))
  }

  covering(marks, 8.0, F64(step))
}

pub fn plot(comparison: Comparison, line: Line, scenario: Scenario, break_even: Quantity?) -> Plot {
  upper = comparison.estimated.low() else Side.a
  step = line.step else 1
  quantities = quantity_axis(line, step, break_even)
  tried = slope(comparison, line, scenario, upper, quantities)
  estimated = slope(comparison, line, Scenario(), upper, quantities)

  // Both sides of zero get some room, so that each bidder's label has a place.
  ends = [tried.left, tried.right, estimated.left, estimated.right]
  var room = 0.01
  for end in ends { room = max(room, end.abs() / 5.0) }
  leads = covering(ends.map(it => it) + [room, -room], 6.0, 0.01)
  notch = max(step, to_quantity(quantities.tick / 50.0))
  Plot { upper, quantities, leads, tried, estimated, notch: notch - notch % step }
}

fn slope(comparison: Comparison, line: Line, scenario: Scenario, upper: Side, span: Axis) -> Slope {
  others = add_up(comparison.lines, scenario).less(line, line.quantity_in(scenario))
  Slope {
    left: in_units(comparison.lead_with(others, line, to_quantity(span.from), upper)),
    right: in_units(comparison.lead_with(others, line, to_quantity(span.to), upper)),
  }
}

pub fn Plot.x(self, quantity: Quantity) -> F64 { @quantities.percent(F64(quantity)) }

pub fn Plot.y(self, lead: F64) -> F64 { 100.0 - @leads.percent(lead) }

// The quantity at a share of the way across, to the nearest notch.
pub fn Plot.quantity_at(self, share: F64) -> Quantity {
  value = @quantities.from + share.clamp(0.0, 1.0) * (@quantities.to - @quantities.from)
  to_quantity((value / F64(@notch)).round() * F64(@notch))
}

// The corners of the area between the line and zero where `side` is cheaper.
pub fn Plot.area(self, side: Side) -> Text {
  Slope { left, right } = @tried
  sign = if side == @upper { 1.0 } else { -1.0 }
  (at_left, at_right) = (sign * max(sign * left, 0.0), sign * max(sign * right, 0.0))
  crossing = if left * right < 0.0 { "{100.0 * left / (left - right)},{@y(0.0)} " } else { "" }
  "0,{@y(0.0)} 0,{@y(at_left)} {crossing}100,{@y(at_right)} 100,{@y(0.0)}"
}

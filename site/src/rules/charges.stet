// What a bid's markups and its discount do to the sum of its items.
import ./figures { Cents, Money, Percent, percent_of }

pub type Charge = markup(Percent) | discount(Percent) | fixed_discount(Money)

// Four markups and a discount.
pub const max_charges = 5

// What a charge adds to a running total. It's negative for a discount.
pub fn Charge.on(self, running: Cents) -> Cents {
  match self {
    :markup(percent) => percent_of(percent, running)
    :discount(percent) => -percent_of(percent, running)
    :fixed_discount(amount) => -i128(amount.units)
  }
}

// A bid's total, with each charge taken in turn on the running total.
pub spec fn charged(charges: [Charge], subtotal: Int) -> Int {
  last = charges.last() else return subtotal
  running = charged(charges[..charges.size - 1], subtotal)
  match last {
    :markup(percent) => running + (running * percent.units + 5000).floor_div(10_000)
    :discount(percent) => running - (running * percent.units + 5000).floor_div(10_000)
    :fixed_discount(amount) => running - amount.units
  }
}

// A cent, in parts so small that five percentages of it are still whole.
pub const fine_cent: i128 = 100_000_000_000_000_000_000

// What a cent more on the items adds to the total, before rounding, in those parts.
pub type Gain = i128 where 0 < it <= 32 * fine_cent

// A bid's charges, in its own order. `play` is the most that rounding the percentages can add to a
// change in the total, or take from it, in the same parts as `gain`.
pub type Foot {
  pub readonly charges: List<Charge>,
  pub readonly gain: Gain,
  pub readonly play: i128,
}

// What a charge multiplies a change in the running total by, in ten-thousandths.
fn Charge.factor(self) -> Int {
  match self {
    :markup(percent) => 10_000 + percent.units
    :discount(percent) => 10_000 - percent.units
    :fixed_discount(_) => 10_000
  }
}

pub fn Foot.new(take charges: List<Charge>) -> Foot {
  require charges.size <= max_charges

  var gain = fine_cent, play: i128 = 0
  for charge in charges {
    gain = gain / 10_000 * charge.factor()
    play = play / 10_000 * charge.factor() + (if charge.factor() == 10_000 { 0 } else { fine_cent })
  }

  Foot { charges, gain, play }
}

pub fn Foot.total(self, subtotal: Cents) -> Cents {
  claim result == charged(@charges, subtotal)

  var running = subtotal
  for charge in @charges { running += charge.on(running) }
  running
}

pub fn Foot.has_percentages(self) -> Bool {
  @charges.any(charge => charge is not :fixed_discount(_))
}

// A price's money times another price's quantity.
pub type Crossed = i128 where 0 <= it <= 10_000_000_000_000_000_000_000_000

// These products are too large for an i128, so the gains are multiplied in two halves.
pub fn outweighs(one: Crossed, gain: Gain, other: Crossed, other_gain: Gain) -> Bool {
  claim result == (one * gain > other * other_gain)

  if gain == other_gain { return one > other }
  half: i128 = 100_000_000_000
  upper = one * (gain / half) - other * (other_gain / half)
  lower = other * (other_gain % half) - one * (gain % half)
  upper > lower.floor_div(half)
}

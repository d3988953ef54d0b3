// What a bid's markups and its discount do to the sum of its items.
import ./figures { Cents, Money, Percent, percent_of }

pub type Charge = markup(Percent) | discount(Percent) | fixed_discount(Money)

// Four markups and a discount.
pub const max_charges = 5

// What a charge adds to a running total. It's negative for a discount.
pub fn Charge.on(self, running: Cents) -> Cents {
  match self {
    :markup(percent) => percent_of(percent, running)
    :discount(percent) => -percent_of(percent, running)
    :fixed_discount(amount) => -i128(amount.units)
  }
}

// A bid's total, with each charge taken in turn on the running total.
pub spec fn charged(charges: [Charge], subtotal: Int) -> Int {
  last = charges.last() else return subtotal
  running = charged(charges[..charges.size - 1], subtotal)
  match last {
    :markup(percent) => running + (running * percent.units + 5000).floor_div(10_000)
    :discount(percent) => running - (running * percent.units + 5000).floor_div(10_000)
    :fixed_discount(amount) => running - amount.units
  }
}

// A cent, in parts so small that five percentages of it are still whole.
pub const fine_cent: i128 = 100_000_000_000_000_000_000

// What a cent more on the items adds to the total, before rounding, in those parts.
pub type Gain = i128 where 0 < it <= 32 * fine_cent

// A bid's charges, in its own order. `play` is the most that rounding the percentages can add to a
// change in the total, or take from it, in the same parts as `gain`.
pub type Foot {
  pub readonly charges: List<Charge>,
  pub readonly gain: Gain,
  pub readonly play: i128,
}
  claim @charges.size <= max_charges and @gain == gain_of(@charges) and @play == play_of(@charges)

// What a charge multiplies a change in the running total by, in ten-thousandths.
fn Charge.factor(self) -> Int {
  match self {
    :markup(percent) => 10_000 + percent.units
    :discount(percent) => 10_000 - percent.units
    :fixed_discount(_) => 10_000
  }
}

spec fn gain_of(charges: [Charge]) -> Int {
  last = charges.last() else return fine_cent
  gain_of(charges[..charges.size - 1]) / 10_000 * last.factor()
}

spec fn play_of(charges: [Charge]) -> Int {
  claim result >= 0

  last = charges.last() else return 0
  own = if last.factor() == 10_000 { 0 } else { fine_cent }
  play_of(charges[..charges.size - 1]) / 10_000 * last.factor() + own
}

pub fn Foot.new(take charges: List<Charge>) -> Foot {
  require charges.size <= max_charges
  claim result.charges == charges

  var gain = fine_cent, play: i128 = 0
  for charge in charges {
    gain = gain / 10_000 * charge.factor()
    play = play / 10_000 * charge.factor() + (if charge.factor() == 10_000 { 0 } else { fine_cent })
  }

  Foot { charges, gain, play }
}

pub fn Foot.total(self, subtotal: Cents) -> Cents {
  claim result == charged(@charges, subtotal)

  var running = subtotal
  for charge in @charges { running += charge.on(running) }
  running
}

pub spec fn Foot.has_percentages(self) -> Bool {
  @charges.any(charge => charge is not :fixed_discount(_))
}

// With no percentages, a total changes by just what its items do.
pub proof fn plain_foot(foot: Foot) {
  claim if not foot.has_percentages() { foot.gain == fine_cent and foot.play == 0 }

  if not foot.has_percentages() { fixed_charges(foot.charges) }
}

proof fn fixed_charges(charges: [Charge]) {
  require every charge in charges { charge is :fixed_discount(_) }
  claim gain_of(charges) == fine_cent and play_of(charges) == 0

  if not charges.is_empty() { fixed_charges(charges[..charges.size - 1]) }
}

// A total follows its items by the gain, give or take the play.
pub proof fn total_follows(foot: Foot, from: Int, to: Int) {
  claim follows(
    charged(foot.charges, to) - charged(foot.charges, from),
    to - from,
    foot.gain,
    foot.play,
  )

  charges_follow(foot.charges, from, to)
}

pub spec fn follows(total_change: Int, items_change: Int, gain: Int, play: Int) -> Bool {
  -play <= fine_cent * total_change - gain * items_change <= play
}

proof fn charges_follow(charges: [Charge], from: Int, to: Int) {
  require charges.size <= max_charges
  claim follows(
    charged(charges, to) - charged(charges, from),
    to - from,
    gain_of(charges),
    play_of(charges),
  )

  if charges.last() is some(last) {
    spec above = charges[..charges.size - 1]
    charges_follow(above, from, to)
    stays_whole(above)
    one_charge_follows(
      charged(above, to) - charged(above, from),
      charged(charges, to) - charged(charges, from),
      to - from,
      gain_of(above) / 10_000,
      play_of(above) / 10_000,
      last.factor(),
    )
  }
}

// `gain` and `play` are a ten-thousandth of those above the charge.
proof fn one_charge_follows(
  before: Int,
  after: Int,
  items: Int,
  gain: Int,
  play: Int,
  factor: Int,
) {
  require factor > 0 and follows(before, items, gain * 10_000, play * 10_000)
  require if factor == 10_000 {
    after == before
  } else {
    (10_000 * after - factor * before).abs() <= 10_000
  }

  claim follows(
    after,
    items,
    gain * factor,
    play * factor + (if factor == 10_000 { 0 } else { fine_cent }),
  )
}

// What a gain or a play is still a multiple of, after so many charges.
spec fn spare(count: Int) -> Int {
  match count {
    0 => fine_cent
    1 => 10_000_000_000_000_000
    2 => 1_000_000_000_000
    3 => 100_000_000
    4 => 10_000
    else => 1
  }
}

proof fn stays_whole(charges: [Charge]) {
  require charges.size < max_charges
  claim gain_of(charges) % spare(charges.size) == 0 and play_of(charges) % spare(charges.size) == 0

  if charges.last() is some(last) {
    spec above = charges[..charges.size - 1]
    stays_whole(above)
    spec unit = spare(charges.size)
    prove gain_of(above) / 10_000 % unit == 0 and play_of(above) / 10_000 % unit == 0
  }
}

// A price's money times another price's quantity.
pub type Crossed = i128 where 0 <= it <= 10_000_000_000_000_000_000_000_000

// These products are too large for an i128, so the gains are multiplied in two halves.
pub fn outweighs(one: Crossed, gain: Gain, other: Crossed, other_gain: Gain) -> Bool {
  claim result == (one * gain > other * other_gain)

  if gain == other_gain { return one > other }
  half: i128 = 100_000_000_000
  upper = one * (gain / half) - other * (other_gain / half)
  lower = other * (other_gain % half) - one * (gain % half)
  upper > lower.floor_div(half)
}

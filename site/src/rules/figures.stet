// Money, quantities, prices and percentages. They're all exact, and `Price.cost` and `percent_of`
// are the only places that round.
import json { Json }

pub type Hundredths = Decimal(2)
pub type Thousandths = Decimal(3)

// A rate or an amount, as someone wrote it in a bid.
pub type Money = Hundredths where 0 <= it <= 100_000_000_000

// A sum that has been worked out. It's wide enough for any rate times any quantity.
pub type Cents = i128

pub const max_quantity: Thousandths = 1_000_000_000

pub type Quantity = Thousandths where 0 <= it <= max_quantity

// The quantity in a schedule is never zero, since an amount has to be spread over it.
pub type Estimate = Thousandths where 0 < it <= max_quantity

// So much money for so much work. A price isn't just a rate, because an amount that's spread over
// its quantity may not come to a whole number of cents for each unit.
pub data Price { money: Money, per: Estimate = 1 }
pub Price is Json

// Half a cent rounds up.
pub fn Price.cost(self, quantity: Quantity) -> Cents {
  spec error = result * @per.units - @money.units * quantity.units
  claim -@per.units < 2 * error <= @per.units
  claim result >= 0

  (2 * i128(@money.units) * quantity.units + @per.units) / (2 * @per.units)
}

// The cost of one unit, to the nearest cent. It's for showing, and no total is built on it.
pub fn Price.rate(self) -> Cents { @cost(1) }

// A price that was taken from an amount gives back exactly that amount.
pub proof fn amount_is_kept(amount: Money, quantity: Estimate) {
  claim Price { money: amount, per: quantity }.cost(quantity) == amount.units
}

pub type Percent = Hundredths where 0 <= it < 100

// Half a cent rounds up. A fixed discount can leave a running total that's below zero.
pub fn percent_of(percent: Percent, base: Cents) -> Cents {
  claim -5000 < result * 10_000 - base * percent.units <= 5000

  (base * percent.units + 5000).floor_div(10_000)
}

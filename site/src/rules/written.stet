// The amounts as a bidder wrote them. They check that bidder's arithmetic, and are never ranked.
import ./figures { Cents, percent_of }
import ./markups { FootRow, foot_rows }
import ./tender { Check, Item, Offer, Percentage, Side, Tender }

// What a line put into its bid's sum. An amount that wasn't written put in nothing.
pub spec fn written_cents(item: Item, side: Side) -> Int {
  if item.quotes.of(side).amount is some(amount) { amount.units } else { 0 }
}

pub fn items_sum(tender: Tender, side: Side) -> Cents {
  claim result == tender.items.sum(item => written_cents(item, side))

  tender.items.filter_map(item => item.quotes.of(side).amount).sum(amount => i128(amount.units))
}

// What a bid has in a row of its foot.
pub type Written = nothing | markup(Percentage) | discount(Offer)

pub fn written_in(tender: Tender, side: Side, row: FootRow) -> Written {
  match row {
    :markup(at) => :markup(tender.markups.get(at)?.quotes.of(side) else return :nothing)
    :discount => :discount(tender.bidders.of(side).discount?.offer else return :nothing)
  }
}

pub fn Written.percentage(self) -> Percentage? {
  match self {
    :markup(given) | :discount(:percentage(given)) => given
    :nothing | :discount(:fixed(_)) => none
  }
}

// What the row put into its bid's sum, which is negative for a discount.
pub fn Written.cents(self) -> Cents {
  match self {
    :nothing => 0
    :markup(given) => given.amount?.units else 0
    :discount(:percentage(given)) => -(given.amount?.units else 0)
    :discount(:fixed(amount)) => -amount.units
  }
}

// The amounts of all the items, and of these rows of the foot.
pub spec fn amounts_in(tender: Tender, side: Side, rows: [FootRow]) -> Int {
  tender.items.sum(item => written_cents(item, side))
    + rows.sum(row => written_in(tender, side, row).cents())
}

fn sum_with(tender: Tender, side: Side, rows: [FootRow]) -> Cents {
  claim result == amounts_in(tender, side, rows)

  items_sum(tender, side) + rows.sum(row => written_in(tender, side, row).cents())
}

// What a bid's stated total should be.
pub fn written_sum(tender: Tender, side: Side) -> Cents {
  claim result == amounts_in(tender, side, foot_rows(tender, side))

  sum_with(tender, side, foot_rows(tender, side))
}

// What a row's percentage should have been taken on.
pub fn written_above(tender: Tender, side: Side, row: FootRow) -> Cents {
  spec order = foot_rows(tender, side)
  claim every at, listed in order {
    if listed == row { result == amounts_in(tender, side, order[..at]) }
  }

  rows = foot_rows(tender, side)
  sum_with(tender, side, rows[..rows.find(row) else rows.size])
}

// It's none unless the row has a percentage whose amount is wrong or missing.
pub fn Written.wrong_on(self, base: Cents) -> Check? {
  claim if @percentage() is some(given)
      and not (given.amount is some(amount) and amount.units == percent_of(given.percent, base)) {
    result == some(Check { written: given, base })
  } else {
    result is none
  }

  check = Check { written: try @percentage(), base }
  if check.written.amount is some(amount) and amount.units == check.due() { none } else { check }
}

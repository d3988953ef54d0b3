// Finds what's wrong with one line of a bid, and the price that the policy gives it.
import ./figures { Estimate, Price }
import ./tender { Basis, BlankRule, Correction, Item, Pair, Policy, Quote, Side, SlipRule }

pub type Fault = blank | slip | no_rate | no_amount | own_quantity

// A spreadsheet works out an amount of 0.00 beside an empty rate, so that's a blank too.
pub fn is_blank(quote: Quote) -> Bool {
  // A line is a blank unless it has a rate, or an amount with some money in it.
  claim result != (quote.rate is not none or (quote.amount is some(amount) and amount > 0))

  quote.rate is none and (quote.amount is none or quote.amount == some(0))
}

// The quantity that the bidder multiplied by.
pub fn quoted_quantity(item: Item, side: Side) -> Estimate {
  item.quotes.of(side).quantity else item.quantity
}

// A line with several faults is known by the gravest.
pub fn fault(item: Item, side: Side) -> Fault? {
  spec written = item.quotes.of(side)
  claim (result == some(:blank)) == is_blank(written)

  // A line passes only if it's complete, and is right to the cent on the schedule's quantity.
  claim (result is none)
    == (written.rate is some(rate)
      and written.amount is some(amount)
      and quoted_quantity(item, side) == item.quantity
      and Price { money: rate }.cost(item.quantity) == amount.units)

  quote = item.quotes.of(side)
  if is_blank(quote) { return :blank }
  rate = quote.rate else return :no_rate
  amount = quote.amount else return :no_amount
  quantity = quoted_quantity(item, side)
  if Price { money: rate }.cost(quantity) != amount.units { return :slip }
  if quantity != item.quantity { :own_quantity } else { none }
}

// The bidder's own price and the figure that it comes from, or none for a blank.
fn own_price(item: Item, side: Side, rule: SlipRule) -> (SlipRule, Price)? {
  quote = item.quotes.of(side)
  if is_blank(quote) { return none }
  amount_prevails = rule == :amount and fault(item, side) == some(:slip)
  if not amount_prevails and quote.rate is some(rate) { return (:rate, Price { money: rate }) }
  (:amount, Price { money: try quote.amount, per: quoted_quantity(item, side) })
}

fn stand_in_price(item: Item, side: Side, rule: BlankRule, slips: SlipRule) -> Price? {
  match rule {
    :included => Price { money: 0 }
    :rival => (try own_price(item, side.other(), slips)).1
    :engineer => Price { money: try item.engineer_rate }
  }
}

// What the policy would do with a line. It's none for a blank that the policy has no price for.
pub fn proposal(item: Item, side: Side, policy: Policy) -> Correction? {
  claim (result is none)
    == (is_blank(item.quotes.of(side)) and match policy.blanks {
      none => true
      some(:included) => false
      some(:rival) => is_blank(item.quotes.of(side.other()))
      some(:engineer) => item.engineer_rate is none
    })

  (quote, quantity) = (item.quotes.of(side), item.quantity)
  if own_price(item, side, policy.slips) is some((figure, price)) {
    return Correction { quote, quantity, basis: :written(figure), price }
  }

  rule = try policy.blanks
  price = try stand_in_price(item, side, rule, policy.slips)
  Correction { quote, quantity, basis: :filled(rule), price }
}

// A quantity priced is the same figure whether it's written out or left to the schedule. Revising
// the schedule writes it out, and that mustn't lose an agreement if the revision is taken back.
fn spelled_out(correction: Correction) -> Correction {
  quantity = correction.quote.quantity else correction.quantity
  Correction { ..correction, quote: Quote { ..correction.quote, quantity } }
}

spec fn has_same_figures(correction: Correction, item: Item, side: Side) -> Bool {
  (then, now) = (correction.quote, item.quotes.of(side))
  then.rate == now.rate
    and then.amount == now.amount
    and (then.quantity else correction.quantity) == quoted_quantity(item, side)
    and correction.quantity == item.quantity
}

pub fn is_settled(item: Item, side: Side, policy: Policy) -> Bool {
  // What the panel agreed to is what's now proposed, and was agreed on the figures as they now are.
  claim result
    == (item.agreed.of(side) is some(agreed)
      and proposal(item, side, policy) is some(proposed)
      and agreed.basis == proposed.basis
      and agreed.price == proposed.price
      and has_same_figures(agreed, item, side))

  agreed = item.agreed.of(side) else return false
  proposed = proposal(item, side, policy) else return false
  spelled_out(agreed) == spelled_out(proposed)
}

// The price that a line is evaluated at. Other faults are corrected while they wait for the panel,
// but a blank has no price at all until it's settled.
pub fn price(item: Item, side: Side, policy: Policy) -> Price? {
  spec quote = item.quotes.of(side)
  claim if not is_blank(quote) { result is not none }
  claim if is_blank(quote) and result is some(given) {
    item.agreed.of(side) is some(agreed)
      and agreed.price == given
      and has_same_figures(agreed, item, side)
      and policy.blanks is some(rule)
      and agreed.basis == :filled(rule)
  }

  claim if is_settled(item, side, policy) { result == item.agreed.of(side)?.price }

  // The policy is followed.
  claim if quote.rate is some(rate)
      and (policy.slips == :rate or fault(item, side) != some(:slip)) {
    result == some(Price { money: rate })
  }

  claim if fault(item, side) == some(:no_rate)
      or (policy.slips == :amount and fault(item, side) == some(:slip)) {
    quote.amount is some(amount)
      and result == some(Price { money: amount, per: quoted_quantity(item, side) })
  }

  claim if is_blank(quote) and result is some(given) and policy.blanks is some(rule) {
    match rule {
      :included => given.money == 0
      :engineer => item.engineer_rate == some(given.money) and given.per == 1
      :rival => own_price(item, side.other(), policy.slips) is some((_, theirs)) and given == theirs
    }
  }

  if is_blank(item.quotes.of(side)) and not is_settled(item, side, policy) { return none }
  (try proposal(item, side, policy)).price
}

// Nothing is ever priced at zero unless someone wrote that zero, or the panel agreed to it.
pub proof fn no_silent_zero(item: Item, side: Side, policy: Policy) {
  spec quote = item.quotes.of(side)
  claim if price(item, side, policy) is some(given) and given.money == 0 {
    quote.rate == some(0)
      or (quote.rate is not none and quote.amount == some(0) and policy.slips == :amount)
      or (item.agreed.of(side) is some(agreed) and agreed.price.money == 0)
  }
}

// If the bidders changed places, each would be treated just as before.
pub proof fn even_handed(item: Item, swapped: Item, side: Side, policy: Policy) {
  require swapped.quantity == item.quantity and swapped.engineer_rate == item.engineer_rate
  require swapped.quotes.a == item.quotes.b and swapped.quotes.b == item.quotes.a
  require swapped.agreed.a == item.agreed.b and swapped.agreed.b == item.agreed.a
  claim fault(swapped, side.other()) == fault(item, side)
  claim price(swapped, side.other(), policy) == price(item, side, policy)
}

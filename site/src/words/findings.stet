// The policy, the irregularities and the high rates in sentences.
import ../rules/corrections { proposal, quoted_quantity }
import ../rules/figures { Money, Price }
import ../rules/findings { Finding }
import ../rules/high_rates { HighRate }
import ../rules/tender { BlankRule, Currency, Item, Policy, Side, SlipRule, Tender }
import ./format

pub table slip_rule(rule: SlipRule) -> Str {
  :rate   => "The rate prevails"
  :amount => "The amount prevails"
}

pub table blank_rule(rule: BlankRule) -> Str {
  :rival    => "Use the other bidder's rate"
  :engineer => "Use the engineer's rate"
  :included => "Deem it included in other rates"
}

pub fn policy(chosen: Policy) -> Text {
  slips = "For slips in either bid: {slip_rule(chosen.slips).lower_ascii()}."
  "{slips} For blanks: {blank_rule(chosen.blanks else return slips).lower_ascii()}."
}

pub fn kind(finding: Finding) -> Str {
  match finding.place {
    :line(_, :blank) => "Blank item"
    :line(_, :slip) => "Arithmetic slip"
    :line(_, :no_rate) => "Missing rate"
    :line(_, :no_amount) => "Missing amount"
    :line(_, :own_quantity) => "Altered quantity"
    :total(_) => "Addition slip"
  }
}

pub fn subject(tender: Tender, finding: Finding) -> Text {
  match finding.place {
    :line(at, _) => format.label(tender.items[at])
    :total(_) => "Bid total"
  }
}

fn figure(written: Money?, currency: Currency) -> Text {
  format.written(written else return "nothing", currency)
}

fn slip(item: Item, side: Side, currency: Currency) -> Text {
  (quote, quantity) = (item.quotes.of(side), quoted_quantity(item, side))
  rate = quote.rate else panic("a slip has a rate")
  product = format.money(Price { money: rate }.cost(quantity), currency)
  sum = "{format.measure(quantity, item.unit)} × {format.written(rate, currency)}"
  "{sum} is {product}, but the bid says {figure(quote.amount, currency)}."
}

// What's wrong. It uses only the bidder's own figures, so it can go in a letter to them.
pub fn problem(tender: Tender, finding: Finding) -> Text {
  currency = tender.currency
  match finding.place {
    :total(addition) => {
      sum = format.money(addition.sum, currency)
      "The amounts add up to {sum}, but the bid's total is {figure(addition.stated, currency)}."
    }
    :line(at, fault) => {
      item = tender.items[at]
      quote = item.quotes.of(finding.side)
      sentence = match fault {
        :blank => "No price is given for {format.measure(item.quantity, item.unit)}."
        :slip => slip(item, finding.side, currency)
        :no_rate => "The amount is {figure(quote.amount, currency)}, but no rate is given."
        :no_amount => "The rate is {figure(quote.rate, currency)}, but no amount is given."
        :own_quantity => ""
      }

      "{sentence} {altered_quantity(item, finding.side)}".trim()
    }
  }
}

fn altered_quantity(item: Item, side: Side) -> Text {
  quantity = quoted_quantity(item, side)
  if quantity == item.quantity { return "" }
  "The bid is for {format.measure(quantity, item.unit)}, but the schedule has {format.quantity(item.quantity)}."
}

// What the policy does about it.
pub fn remedy(tender: Tender, finding: Finding) -> Text {
  :line(at, _) =
    finding.place else return "The stated total gives way to the sum of the corrected items."
  item = tender.items[at]
  correction = proposal(item, finding.side, tender.policy) else return why_no_price(tender)
  rate = format.rate(correction.price, tender.currency)
  cost = format.money(correction.price.cost(item.quantity), tender.currency)
  match correction.basis {
    :written(:rate) => "At the bidder's rate of {rate}, the item counts as {cost}."
    :written(:amount) =>
      "The bidder's amount implies a rate of {rate}, so the item counts as {cost}."
    :filled(:rival) => "At the other bidder's rate of {rate}, the item counts as {cost}."
    :filled(:engineer) => "At the engineer's rate of {rate}, the item counts as {cost}."
    :filled(:included) => "Deemed included in the other rates, the item counts as {cost}."
  }
}

fn why_no_price(tender: Tender) -> Str {
  match tender.policy.blanks {
    some(:rival) => "The other bidder left it blank too. Choose another rule for blanks."
    some(:engineer) =>
      "The item has no engineer's rate. Add one, or choose another rule for blanks."
    else => "Choose a rule for blanks first."
  }
}

pub fn high_rate(tender: Tender, high: HighRate) -> Text {
  whose = if high.benchmark == :engineer { "the engineer's" } else { "the other bidder's" }
  (own, usual) =
    (format.rate(high.price, tender.currency), format.rate(high.usual, tender.currency))
  why = match high.growth {
    :range_leans_up => "The panel's range has more room to grow than to shrink."
    :hidden_work => "Work of this kind often grows once the ground is open."
  }

  "{own} is {high.times_usual().to_fixed(2)} times {whose} rate of {usual}. {why}"
}

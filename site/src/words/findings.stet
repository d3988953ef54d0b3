// The policy, the irregularities and the high rates in sentences.
import ../rules/corrections { proposal, quoted_quantity }
import ../rules/figures { Money, Price }
import ../rules/findings { Finding, Flaw }
import ../rules/high_rates { HighRate }
import ../rules/markups { filling }
import ../rules/tender { BlankRule, Check, Currency, Item, Markup, Policy, Side, SlipRule, Tender }
import ./format

pub table slip_rule(rule: SlipRule) -> Str {
  :rate   => "The rate prevails"
  :amount => "The amount prevails"
}

pub table blank_rule(rule: BlankRule) -> Str {
  :rival    => "Use the other bidder's rate"
  :engineer => "Use the engineer's rate"
  :included => "Deem it included in other rates"
}

pub fn policy(chosen: Policy) -> Text {
  slips = "For slips in either bid: {slip_rule(chosen.slips).lower_ascii()}."
  "{slips} For blanks: {blank_rule(chosen.blanks else return slips).lower_ascii()}."
}

pub fn kind(finding: Finding) -> Str {
  match finding.place {
    :line(_, :blank) => "Blank item"
    :line(_, :slip) => "Arithmetic slip"
    :line(_, :no_rate) => "Missing rate"
    :line(_, :no_amount) => "Missing amount"
    :line(_, :own_quantity) => "Altered quantity"
    :blank_markup(_) => "Blank markup"
    :percentage(_, check) => if check.written.amount is none {
      "Missing amount"
    } else {
      "Arithmetic slip"
    }
    :total(_) => "Addition slip"
  }
}

pub fn subject(tender: Tender, flaw: Flaw) -> Text {
  match flaw {
    :line(at, _, _) => format.label(tender.items[at])
    :blank_markup(name) | :percentage(name, _) => format.foot_label(name)
    :total(_) => "Bid total"
  }
}

fn figure(written: Money?, currency: Currency) -> Text {
  format.written(written else return "nothing", currency)
}

fn slip(item: Item, side: Side, currency: Currency) -> Text {
  (quote, quantity) = (item.quotes.of(side), quoted_quantity(item, side))
  rate = quote.rate else panic("a slip has a rate")
  product = format.money(Price { money: rate }.cost(quantity), currency)
  sum = "{format.measure(quantity, item.unit)} × {format.written(rate, currency)}"
  "{sum} is {product}, but the bid says {figure(quote.amount, currency)}."
}

fn wrong_percentage(check: Check, currency: Currency) -> Text {
  sum = "{format.percentage(check.written.percent)} of {format.money(check.base, currency)}"
  said = check.written.amount.map(it => "the bid says {format.written(it, currency)}")
  "{sum} is {format.money(check.due(), currency)}, but {said else "no amount is given"}."
}

// What's wrong. It uses only the bidder's own figures, so it can go in a letter to them.
pub fn problem(tender: Tender, flaw: Flaw) -> Text {
  currency = tender.currency
  match flaw {
    :total(addition) => {
      sum = format.money(addition.sum, currency)
      "The amounts add up to {sum}, but the bid's total is {figure(addition.stated, currency)}."
    }
    :blank_markup(_) => "No percentage is given."
    :percentage(_, check) => wrong_percentage(check, currency)
    :line(at, side, fault) => {
      item = tender.items[at]
      quote = item.quotes.of(side)
      sentence = match fault {
        :blank => "No price is given for {format.measure(item.quantity, item.unit)}."
        :slip => slip(item, side, currency)
        :no_rate => "The amount is {figure(quote.amount, currency)}, but no rate is given."
        :no_amount => "The rate is {figure(quote.rate, currency)}, but no amount is given."
        :own_quantity => ""
      }

      "{sentence} {altered_quantity(item, side)}".trim()
    }
  }
}

fn altered_quantity(item: Item, side: Side) -> Text {
  quantity = quoted_quantity(item, side)
  if quantity == item.quantity { return "" }
  "The bid is for {format.measure(quantity, item.unit)}, but the schedule has {format.quantity(item.quantity)}."
}

// What the policy does about it.
pub fn remedy(tender: Tender, finding: Finding) -> Text {
  match finding.place {
    :line(at, _) => item_remedy(tender, tender.items[at], finding.side)
    :blank_markup(at) => markup_remedy(tender, tender.markups[at], finding.side)
    :percentage(_, check) => "The percentage prevails, so it counts as {format.percentage(check.written.percent)} of the corrected amounts above it."
    :total(_) => "The stated total gives way to the sum of the corrected items."
  }
}

fn markup_remedy(tender: Tender, markup: Markup, side: Side) -> Text {
  some(:filled(rule, percent)) = filling(markup, side, tender.policy)
    else return why_no_price(tender, "The markup has no engineer's percentage.")
  counted = "{format.percentage(percent)} of the corrected amounts above it"
  match rule {
    :rival => "At the other bidder's percentage, it counts as {counted}."
    :engineer => "At the engineer's percentage, it counts as {counted}."
    :included => "Deemed included in the other rates, it adds nothing."
  }
}

fn item_remedy(tender: Tender, item: Item, side: Side) -> Text {
  correction = proposal(item, side, tender.policy)
    else return why_no_price(tender, "The item has no engineer's rate.")
  rate = format.rate(correction.price, tender.currency)
  cost = format.money(correction.price.cost(item.quantity), tender.currency)
  match correction.basis {
    :written(:rate) => "At the bidder's rate of {rate}, the item counts as {cost}."
    :written(:amount) =>
      "The bidder's amount implies a rate of {rate}, so the item counts as {cost}."
    :filled(:rival) => "At the other bidder's rate of {rate}, the item counts as {cost}."
    :filled(:engineer) => "At the engineer's rate of {rate}, the item counts as {cost}."
    :filled(:included) => "Deemed included in the other rates, the item counts as {cost}."
  }
}

fn why_no_price(tender: Tender, no_engineer: Str) -> Text {
  match tender.policy.blanks {
    some(:rival) => "The other bidder left it blank too. Choose another rule for blanks."
    some(:engineer) => "{no_engineer} Add one, or choose another rule for blanks."
    else => "Choose a rule for blanks first."
  }
}

pub fn high_rate(tender: Tender, high: HighRate) -> Text {
  whose = if high.benchmark == :engineer { "the engineer's" } else { "the other bidder's" }
  (own, usual) =
    (format.rate(high.price, tender.currency), format.rate(high.usual, tender.currency))
  why = match high.growth {
    :range_leans_up => "The panel's range has more room to grow than to shrink."
    :hidden_work => "Work of this kind often grows once the ground is open."
  }

  "{own} is {high.times_usual().to_fixed(2)} times {whose} rate of {usual}. {why}"
}

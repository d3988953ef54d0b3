// The rows at the foot of each bid: their order, and the percentage that the policy gives each.
import ./charges { Charge, max_charges }
import ./figures { Percent }
import ./tender { BlankRule, Markup, Name, Offer, Policy, Ruling, Side, Tender }

// `at` is the markup's position in the tender.
pub type FootRow = markup(at: Int) | discount

// Where a row stands in one bid. It's none if the bid has no such row.
pub fn place(tender: Tender, side: Side, row: FootRow) -> Int? {
  match row {
    :markup(at) => tender.markups.get(at)?.places.of(side)
    :discount => tender.bidders.of(side).discount?.place
  }
}

// Every markup of the tender, and this bid's discount, in this bid's own order.
pub fn foot_rows(tender: Tender, side: Side) -> List<FootRow> {
  claim every row: FootRow { result.has(row) == (place(tender, side, row) is not none) }
  claim every later, row in result {
    every earlier in result[..later] {
      earlier != row and (place(tender, side, earlier) else 0) <= (place(tender, side, row) else 0)
    }
  }

  claim result.size <= max_charges

  var rows = List.filled_by(tender.markups.size, at => FootRow.markup(at))
  if tender.bidders.of(side).discount is not none { rows.push(:discount) }
  rows.sorted_by(row => place(tender, side, row) else 0)
}

// The place for a new row, which goes last.
pub fn next_place(tender: Tender, side: Side) -> Int {
  claim every row: FootRow {
    if place(tender, side, row) is some(taken) { taken < result }
  }

  last = foot_rows(tender, side).last() else return 0
  (place(tender, side, last) else panic("the bid has that row")) + 1
}

// What the panel knows a row as.
pub fn name_of(tender: Tender, side: Side, row: FootRow) -> Name {
  match row {
    :markup(at) => tender.markups[at].name
    :discount => tender.bidders.of(side).discount?.name else panic("the bid has that row")
  }
}

fn stand_in_percent(markup: Markup, side: Side, rule: BlankRule) -> Percent? {
  match rule {
    :included => 0
    :rival => markup.quotes.of(side.other())?.percent
    :engineer => markup.engineer_percent
  }
}

// What the policy would do with a blank markup. It's none if the policy has no percentage for it.
pub fn filling(markup: Markup, side: Side, policy: Policy) -> Ruling? {
  rule = try policy.blanks
  :filled(rule, try stand_in_percent(markup, side, rule))
}

// The percentage that a markup is evaluated at. A blank has none until it's settled.
pub fn markup_percent(markup: Markup, side: Side, policy: Policy) -> Percent? {
  // The percentage prevails under either rule for slips.
  claim if markup.quotes.of(side) is some(written) { result == some(written.percent) }

  // A blank has just the percentage that the panel agreed to, while the rule in force still gives
  // it.
  claim if markup.quotes.of(side) is none {
    every given: Percent {
      (result == some(given))
        == (policy.blanks is some(rule)
          and markup.agreed.of(side) == some(:filled(rule, given))
          and match rule {
            :included => given == 0
            :rival => markup.quotes.of(side.other()) is some(theirs) and given == theirs.percent
            :engineer => markup.engineer_percent == some(given)
          })
    }
  }

  if markup.quotes.of(side) is some(written) { return written.percent }
  agreed = try markup.agreed.of(side)
  if agreed is :filled(_, percent) and filling(markup, side, policy) == some(agreed) {
    percent
  } else {
    none
  }
}

pub fn discount_charge(offer: Offer) -> Charge {
  // The report and the letters both use this, so their agreeing wouldn't show a slip in it.
  claim if offer is :percentage(written) { result == :discount(written.percent) }
  claim if offer is :fixed(amount) { result == :fixed_discount(amount) }

  match offer {
    :percentage(written) => :discount(written.percent)
    :fixed(amount) => :fixed_discount(amount)
  }
}

// What a row does to its bid's total. It's none for a blank that isn't settled.
pub fn charge(tender: Tender, side: Side, row: FootRow) -> Charge? {
  match row {
    :markup(at) => :markup(try markup_percent(try tender.markups.get(at), side, tender.policy))
    :discount => discount_charge(try tender.bidders.of(side).discount?.offer)
  }
}

// There's a charge for each row of this bid's foot, in the same order.
pub spec fn are_charges_of(tender: Tender, side: Side, charges: [Charge]) -> Bool {
  rows = foot_rows(tender, side)
  charges.size == rows.size
    and every at, row in rows { charge(tender, side, row) == some(charges[at]) }
}

pub fn charges_of(tender: Tender, side: Side) -> List<Charge>? {
  claim (result is not none)
    == every markup in tender.markups { markup_percent(markup, side, tender.policy) is not none }
  claim if result is some(found) { are_charges_of(tender, side, found) }

  var found = List<Charge>()
  for row in foot_rows(tender, side) { found.push(try charge(tender, side, row)) }
  found
}

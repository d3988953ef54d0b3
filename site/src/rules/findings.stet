// The panel's agenda: every irregularity in a tender, and settling or reopening each.
import ./comparison { Totals, compare }
import ./corrections { Fault, fault, is_settled, proposal }
import ./figures { Cents }
import ./tender { Addition, Policy, Side, Tender }

// `at` is the item's position in the schedule.
pub type Place = line(at: Int, fault: Fault) | total(Addition)

pub data Finding { side: Side, place: Place, is_settled: Bool }

pub fn Finding.is_blank(self) -> Bool { @place is :line(_, :blank) }

// The sum of the amounts that a bidder wrote. It checks their addition, and is never ranked.
pub fn written_sum(tender: Tender, side: Side) -> Cents {
  tender.items.filter_map(item => item.quotes.of(side).amount).sum(amount => i128(amount.units))
}

fn wrong_addition(tender: Tender, side: Side) -> Addition? {
  stated = try tender.bidders.of(side).stated_total
  sum = written_sum(tender, side)
  if sum == stated.units { none } else { Addition { stated, sum } }
}

pub fn findings(tender: Tender) -> List<Finding> {
  var found = List<Finding>()
  for at, item in tender.items {
    for side in Side.all {
      place: Place = :line(at, fault(item, side) else continue)
      found.push(Finding { side, place, is_settled: is_settled(item, side, tender.policy) })
    }
  }

  for side in Side.all {
    addition = wrong_addition(tender, side) else continue
    is_agreed = tender.bidders.of(side).agreed == some(addition)
    found.push(Finding { side, place: :total(addition), is_settled: is_agreed })
  }

  found
}

// Agrees to what the policy proposes. A blank that it has no price for stays open.
pub fn settle(edit tender: Tender, finding: Finding) {
  match finding.place {
    :line(at, _) => {
      correction = proposal(tender.items[at], finding.side, tender.policy)
      tender.items[at].agreed.of(finding.side) = correction
    }
    :total(addition) => tender.bidders.of(finding.side).agreed = addition
  }
}

// Blanks are left out, so that each gets its price by a decision of its own.
pub fn settle_all_but_blanks(edit tender: Tender) {
  for finding in findings(tender) {
    if not finding.is_blank() { settle(edit tender, finding) }
  }
}

pub fn reopen(edit tender: Tender, finding: Finding) {
  match finding.place {
    :line(at, _) => tender.items[at].agreed.of(finding.side) = none
    :total(_) => tender.bidders.of(finding.side).agreed = none
  }
}

pub fn can_settle(tender: Tender, finding: Finding) -> Bool {
  :line(at, _) = finding.place else return true
  proposal(tender.items[at], finding.side, tender.policy) is not none
}

// The totals that a policy would give, if the panel adopted it and agreed to all its corrections.
pub fn totals_under(tender: Tender, policy: Policy) -> Totals? {
  var supposed = Tender { ..tender, policy }
  for finding in findings(supposed) { settle(edit supposed, finding) }
  compare(supposed)?.estimated
}

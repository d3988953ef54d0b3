// The panel's agenda: every irregularity in a tender, and settling or reopening each.
import ./agreements { agrees_to_no_blank }
import ./comparison { Totals, compare }
import ./corrections { Fault, fault, is_settled, proposal }
import ./figures { Cents }
import ./tender { Addition, Item, Policy, Side, Tender }

// `at` is the item's position in the schedule.
pub type Place = line(at: Int, fault: Fault) | total(Addition)

pub data Finding { side: Side, place: Place, is_settled: Bool }

pub fn Finding.is_blank(self) -> Bool { @place is :line(_, :blank) }

// What a line put into its bid's sum. An amount that wasn't written put in nothing.
pub spec fn written_cents(item: Item, side: Side) -> Int {
  if item.quotes.of(side).amount is some(amount) { amount.units } else { 0 }
}

// The sum of the amounts that a bidder wrote. It checks their addition, and is never ranked.
pub fn written_sum(tender: Tender, side: Side) -> Cents {
  claim result == tender.items.sum(item => written_cents(item, side))

  tender.items.filter_map(item => item.quotes.of(side).amount).sum(amount => i128(amount.units))
}

pub fn wrong_addition(tender: Tender, side: Side) -> Addition? {
  stated = try tender.bidders.of(side).stated_total
  sum = written_sum(tender, side)
  if sum == stated.units { none } else { Addition { stated, sum } }
}

// Whether the tender really has this irregularity, and it's marked as the panel left it.
pub spec fn is_true_of(tender: Tender, finding: Finding) -> Bool {
  side = finding.side
  match finding.place {
    :line(at, kind) => 0 <= at < tender.items.size
      and fault(tender.items[at], side) == some(kind)
      and finding.is_settled == is_settled(tender.items[at], side, tender.policy)
    :total(addition) => tender.bidders.of(side).stated_total == some(addition.stated)
      and addition.sum == tender.items.sum(item => written_cents(item, side))
      and addition.sum != addition.stated.units
      and finding.is_settled == (tender.bidders.of(side).agreed == some(addition))
  }
}

pub fn line_finding(tender: Tender, at: Int, side: Side) -> Finding? {
  item = tender.items[at]
  place: Place = :line(at, try fault(item, side))
  Finding { side, place, is_settled: is_settled(item, side, tender.policy) }
}

pub fn addition_finding(tender: Tender, side: Side) -> Finding? {
  addition = try wrong_addition(tender, side)
  is_agreed = tender.bidders.of(side).agreed == some(addition)
  Finding { side, place: :total(addition), is_settled: is_agreed }
}

pub fn findings(tender: Tender) -> List<Finding> {
  // It lists every faulty line and every wrong addition, each just once, and nothing else.
  claim every finding: Finding { result.has(finding) == is_true_of(tender, finding) }
  claim every later, finding in result { not result[..later].has(finding) }

  // So when Settle says that all is right, it is.
  claim if result.is_empty() {
    every side: Side {
      (every item in tender.items { fault(item, side) is none })
        and (if tender.bidders.of(side).stated_total is some(stated) {
          stated.units == tender.items.sum(item => written_cents(item, side))
        })
    }
  }

  var found = List<Finding>()
  for at in 0..tender.items.size {
    invariant every finding: Finding {
      found.has(finding)
        == (is_true_of(tender, finding) and finding.place is :line(done, _) and done < at)
    }

    invariant if found.is_empty() {
      every item in tender.items[..at] { fault(item, :a) is none and fault(item, :b) is none }
    }

    if line_finding(tender, at, :a) is some(finding) { found.push(finding) }
    if line_finding(tender, at, :b) is some(finding) { found.push(finding) }
  }

  if addition_finding(tender, :a) is some(finding) { found.push(finding) }
  if addition_finding(tender, :b) is some(finding) { found.push(finding) }
  found
}

// The price that the policy proposes is now agreed for this line of this bid. No other line's
// agreement has changed, and nor has any figure or rule that a price comes from.
pub spec fn settles_only(finding: Finding, was: Tender, now: Tender) -> Bool {
  now.policy == was.policy and now.items.size == was.items.size and every at, item in was.items {
    agreed = now.items[at].agreed
    now.items[at] == Item { ..item, agreed } and every side: Side {
      is_chosen = side == finding.side and finding.place is :line(chosen, _) and chosen == at
      agreed.of(side)
        == if is_chosen { proposal(item, side, was.policy) } else { item.agreed.of(side) }
    }
  }
}

// Agrees to what the policy proposes. A blank that it has no price for stays open.
pub fn settle(edit tender: Tender, finding: Finding) {
  claim settles_only(finding, old tender, tender)

  match finding.place {
    :line(at, _) => {
      correction = proposal(tender.items[at], finding.side, tender.policy)
      tender.items[at].agreed.of(finding.side) = correction
    }
    :total(addition) => tender.bidders.of(finding.side).agreed = addition
  }
}

// Blanks are left out, so that each gets its price by a decision of its own.
pub fn settle_all_but_blanks(edit tender: Tender) {
  claim agrees_to_no_blank(old tender, tender)

  for finding in findings(tender) {
    if not finding.is_blank() { settle(edit tender, finding) }
  }
}

pub fn reopen(edit tender: Tender, finding: Finding) {
  match finding.place {
    :line(at, _) => tender.items[at].agreed.of(finding.side) = none
    :total(_) => tender.bidders.of(finding.side).agreed = none
  }
}

pub fn can_settle(tender: Tender, finding: Finding) -> Bool {
  :line(at, _) = finding.place else return true
  proposal(tender.items[at], finding.side, tender.policy) is not none
}

// The totals that a policy would give, if the panel adopted it and agreed to all its corrections.
pub fn totals_under(tender: Tender, policy: Policy) -> Totals? {
  var supposed = Tender { ..tender, policy }
  for finding in findings(supposed) { settle(edit supposed, finding) }
  compare(supposed)?.estimated
}

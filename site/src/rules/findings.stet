// The panel's agenda: every irregularity in a tender, and settling or reopening each.
import ./agreements { agrees_to_no_blank }
import ./comparison { Totals, compare }
import ./corrections { Fault, fault, is_settled, proposal }
import ./markups { FootRow, filling, foot_rows, markup_percent, name_of }
import ./tender { Addition, Check, Item, Markup, Name, Policy, Ruling, Side, Tender }
import ./written { amounts_in, written_above, written_in, written_sum }

// `at` is the position of an item in the schedule, or of a markup in the tender.
pub type Place =
  | line(at: Int, fault: Fault)
  | blank_markup(at: Int)
  | percentage(row: FootRow, check: Check)
  | total(Addition)

pub data Finding { side: Side, place: Place, is_settled: Bool }

pub fn Finding.is_blank(self) -> Bool { @place is :line(_, :blank) | :blank_markup(_) }

// An irregularity as it's put into words, for the panel or for its bidder. A row of the foot is
// known by its name, since its position in the tender depends on what the other bid has.
pub type Flaw =
  | line(at: Int, side: Side, fault: Fault)
  | blank_markup(Name)
  | percentage(Name, Check)
  | total(Addition)

// It has the names that the panel knows.
pub fn flaw_of(tender: Tender, finding: Finding) -> Flaw {
  match finding.place {
    :line(at, kind) => :line(at, finding.side, kind)
    :blank_markup(at) => :blank_markup(tender.markups[at].name)
    :percentage(row, check) => :percentage(name_of(tender, finding.side, row), check)
    :total(addition) => :total(addition)
  }
}

pub fn wrong_addition(tender: Tender, side: Side) -> Addition? {
  stated = try tender.bidders.of(side).stated_total
  sum = written_sum(tender, side)
  if sum == stated.units { none } else { Addition { stated, sum } }
}

// What the panel has agreed about a row of a bid's foot.
fn ruling_on(tender: Tender, side: Side, row: FootRow) -> Ruling? {
  match row {
    :markup(at) => tender.markups.get(at)?.agreed.of(side)
    :discount => :checked(try tender.bidders.of(side).discount?.agreed)
  }
}

// Whether the tender really has this irregularity, and it's marked as the panel left it.
pub spec fn is_true_of(tender: Tender, finding: Finding) -> Bool {
  side = finding.side
  match finding.place {
    :line(at, kind) => 0 <= at < tender.items.size
      and fault(tender.items[at], side) == some(kind)
      and finding.is_settled == is_settled(tender.items[at], side, tender.policy)
    :blank_markup(at) => 0 <= at < tender.markups.size
      and tender.markups[at].quotes.of(side) is none
      and finding.is_settled
        == (markup_percent(tender.markups[at], side, tender.policy) is not none)
    :percentage(row, check) => written_in(tender, side, row)
          .wrong_on(written_above(tender, side, row))
        == some(check)
      and finding.is_settled == (ruling_on(tender, side, row) == some(:checked(check)))
    :total(addition) => tender.bidders.of(side).stated_total == some(addition.stated)
      and addition.sum == amounts_in(tender, side, foot_rows(tender, side))
      and addition.sum != addition.stated.units
      and finding.is_settled == (tender.bidders.of(side).agreed == some(addition))
  }
}

pub fn line_finding(tender: Tender, at: Int, side: Side) -> Finding? {
  item = tender.items[at]
  place: Place = :line(at, try fault(item, side))
  Finding { side, place, is_settled: is_settled(item, side, tender.policy) }
}

// The row of the foot that a finding is about, if it's about one.
pub fn Finding.row(self) -> FootRow? {
  match @place {
    :blank_markup(at) => :markup(at)
    :percentage(row, _) => row
    :line(_, _) | :total(_) => none
  }
}

pub fn foot_finding(tender: Tender, row: FootRow, side: Side) -> Finding? {
  claim every finding: Finding {
    (result == some(finding))
      == (is_true_of(tender, finding) and finding.side == side and finding.row() == some(row))
  }

  if row is :markup(at)
      and tender.markups.get(at) is some(markup)
      and markup.quotes.of(side) is none {
    is_filled = markup_percent(markup, side, tender.policy) is not none
    return Finding { side, place: :blank_markup(at), is_settled: is_filled }
  }

  check = try written_in(tender, side, row).wrong_on(written_above(tender, side, row))
  is_agreed = ruling_on(tender, side, row) == some(:checked(check))
  Finding { side, place: :percentage(row, check), is_settled: is_agreed }
}

// The bid has every markup, and each percentage's amount is right on the amounts above it.
pub spec fn has_sound_foot(tender: Tender, side: Side) -> Bool {
  opaque

  rows = foot_rows(tender, side)
  (every markup in tender.markups { markup.quotes.of(side) is not none })
    and every at, row in rows {
      if written_in(tender, side, row).percentage() is some(given) {
        base = amounts_in(tender, side, rows[..at])
        given.amount is some(amount)
          and amount.units == (base * given.percent.units + 5000).floor_div(10_000)
      }
    }
}

// They're in this bid's own order.
pub fn foot_findings(tender: Tender, side: Side) -> List<Finding> {
  claim every finding: Finding {
    result.has(finding)
      == (is_true_of(tender, finding) and finding.side == side and finding.row() is not none)
  }

  claim every later, finding in result { not result[..later].has(finding) }
  claim if result.is_empty() { has_sound_foot(tender, side) }

  foot_rows(tender, side).filter_map(row => foot_finding(tender, row, side))
}

pub fn addition_finding(tender: Tender, side: Side) -> Finding? {
  addition = try wrong_addition(tender, side)
  is_agreed = tender.bidders.of(side).agreed == some(addition)
  Finding { side, place: :total(addition), is_settled: is_agreed }
}

pub fn findings(tender: Tender) -> List<Finding> {
  // It lists every faulty line or row of a foot, and every wrong addition, each just once, and
  // nothing else.
  claim every finding: Finding { result.has(finding) == is_true_of(tender, finding) }
  claim every later, finding in result { not result[..later].has(finding) }

  // So when Settle says that all is right, it is.
  claim if result.is_empty() {
    every side: Side {
      (every item in tender.items { fault(item, side) is none })
        and has_sound_foot(tender, side)
        and (if tender.bidders.of(side).stated_total is some(stated) {
          stated.units == amounts_in(tender, side, foot_rows(tender, side))
        })
    }
  }

  var found = List<Finding>()
  for at in 0..tender.items.size {
    invariant every finding: Finding {
      found.has(finding)
        == (is_true_of(tender, finding) and finding.place is :line(done, _) and done < at)
    }

    invariant if found.is_empty() {
      every item in tender.items[..at] { fault(item, :a) is none and fault(item, :b) is none }
    }

    if line_finding(tender, at, :a) is some(finding) { found.push(finding) }
    if line_finding(tender, at, :b) is some(finding) { found.push(finding) }
  }

  found += foot_findings(tender, :a) + foot_findings(tender, :b)
  if addition_finding(tender, :a) is some(finding) { found.push(finding) }
  if addition_finding(tender, :b) is some(finding) { found.push(finding) }
  found
}

// The price that the policy proposes is now agreed for this line of this bid. No other line's
// agreement has changed, and nor has any figure or rule that a price comes from.
pub spec fn settles_only(finding: Finding, was: Tender, now: Tender) -> Bool {
  now.policy == was.policy
    and settles_only_its_item(finding, was, now)
    and settles_only_its_markup(finding, was, now)
    and every side: Side {
      (before, after) = (was.bidders.of(side).discount, now.bidders.of(side).discount)
      before?.offer == after?.offer and before?.place == after?.place
    }
}

spec fn settles_only_its_markup(finding: Finding, was: Tender, now: Tender) -> Bool {
  now.markups.size == was.markups.size and every at, markup in was.markups {
    agreed = now.markups[at].agreed
    now.markups[at] == Markup { ..markup, agreed } and every side: Side {
      is_chosen = side == finding.side and finding.row() == some(:markup(at))
      agreed.of(side) == match finding.place {
        :blank_markup(_) if is_chosen => filling(markup, side, was.policy)
        :percentage(_, check) if is_chosen => some(Ruling.checked(check))
        else => markup.agreed.of(side)
      }
    }
  }
}

spec fn settles_only_its_item(finding: Finding, was: Tender, now: Tender) -> Bool {
  now.items.size == was.items.size and every at, item in was.items {
    agreed = now.items[at].agreed
    now.items[at] == Item { ..item, agreed } and every side: Side {
      is_chosen = side == finding.side and finding.place is :line(chosen, _) and chosen == at
      agreed.of(side)
        == if is_chosen { proposal(item, side, was.policy) } else { item.agreed.of(side) }
    }
  }
}

fn agree_discount(edit tender: Tender, side: Side, check: Check?) {
  if edit tender.bidders.of(side).discount is some(discount) { discount.agreed = check }
}

// Agrees to what the policy proposes. A blank that it has no price for stays open.
pub fn settle(edit tender: Tender, finding: Finding) {
  claim settles_only(finding, old tender, tender)

  match finding.place {
    :line(at, _) => {
      correction = proposal(tender.items[at], finding.side, tender.policy)
      tender.items[at].agreed.of(finding.side) = correction
    }
    :blank_markup(at) => {
      ruling = filling(tender.markups[at], finding.side, tender.policy)
      tender.markups[at].agreed.of(finding.side) = ruling
    }
    :percentage(:markup(at), check) => tender.markups[at].agreed.of(finding.side) = :checked(check)
    :percentage(:discount, check) => agree_discount(edit tender, finding.side, check)
    :total(addition) => tender.bidders.of(finding.side).agreed = addition
  }
}

// Blanks are left out, so that each gets its price by a decision of its own.
pub fn settle_all_but_blanks(edit tender: Tender) {
  claim agrees_to_no_blank(old tender, tender)

  for finding in findings(tender) {
    if not finding.is_blank() { settle(edit tender, finding) }
  }
}

pub fn reopen(edit tender: Tender, finding: Finding) {
  claim agrees_to_no_blank(old tender, tender)

  match finding.place {
    :line(at, _) => tender.items[at].agreed.of(finding.side) = none
    :blank_markup(at) | :percentage(:markup(at), _) =>
      tender.markups[at].agreed.of(finding.side) = none
    :percentage(:discount, _) => agree_discount(edit tender, finding.side, none)
    :total(_) => tender.bidders.of(finding.side).agreed = none
  }
}

pub fn can_settle(tender: Tender, finding: Finding) -> Bool {
  match finding.place {
    :line(at, _) => proposal(tender.items[at], finding.side, tender.policy) is not none
    :blank_markup(at) => filling(tender.markups[at], finding.side, tender.policy) is not none
    :percentage(_, _) | :total(_) => true
  }
}

// The totals that a policy would give, if the panel adopted it and agreed to all its corrections.
pub fn totals_under(tender: Tender, policy: Policy) -> Totals? {
  var supposed = Tender { ..tender, policy }
  for finding in findings(supposed) { settle(edit supposed, finding) }
  compare(supposed)?.estimated
}

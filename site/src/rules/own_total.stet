// A bid's corrected total as its own bidder may be told it. The report's won't do for a letter: it
// waits for the other bid's blanks, and may have the other bid's prices or the engineer's in it.
import ./audit { Start, start_of }
import ./charges { Charge, Foot }
import ./comparison { Line, compare, subtotal }
import ./confidence { OwnRow, is_known_to, items_known_to, name_for, own_foot, seen_by }
import ./corrections { fault, is_blank, price }
import ./figures { Cents }
import ./markups { are_charges_of, discount_charge, foot_rows }
import ./tender { Item, Policy, Side, SlipRule, Tender }
import ./written { Written, items_sum, written_cents }

// `change` is negative if the total has gone down.
pub data Corrected { total: Cents, change: Cents }

pub data OwnTotal { start: Start, corrected: Corrected? }

// What correcting a line adds to its amount. There's no rule for blanks here, so a blank has none.
fn added_by(item: Item, side: Side, slips: SlipRule) -> Cents? {
  claim (result is none) == is_blank(item.quotes.of(side))

  cost = (try price(item, side, Policy { slips })).cost(item.quantity)
  cost - (item.quotes.of(side).amount?.units else 0)
}

spec fn added_to(items: [Item], side: Side, slips: SlipRule) -> Int {
  items.sum(item => added_by(item, side, slips) else 0)
}

fn item_corrections(seen: Tender, side: Side) -> Cents? {
  claim (result is none) == seen.items.any(item => is_blank(item.quotes.of(side)))
  claim if result is some(cents) { cents == added_to(seen.items, side, seen.policy.slips) }

  var added: Cents = 0
  for item in seen.items { added += try added_by(item, side, seen.policy.slips) }
  added
}

// The report's `charge` fills a settled blank with the other bid's percentage or the engineer's,
// which a total would give away. Here a blank has no charge, settled or not.
fn charge_for(written: Written) -> Charge? {
  match written {
    :nothing => none
    :markup(given) => :markup(given.percent)
    :discount(offer) => discount_charge(offer)
  }
}

fn charges_in(foot: [OwnRow]) -> List<Charge>? {
  claim (result is none) == foot.any(row => row.written == :nothing)
  claim if result is some(found) {
    found.size == foot.size and every at, row in foot { charge_for(row.written) == some(found[at]) }
  }

  var found = List<Charge>()
  for row in foot { found.push(try charge_for(row.written)) }
  found
}

// `items` is the sum of the bidder's amounts for the items.
fn corrected_total(seen: Tender, side: Side, items: Cents, foot: [OwnRow]) -> Cents? {
  Foot(try charges_in(foot)).total(items + (try item_corrections(seen, side)))
}

// The bid has an irregularity that could change its total, in a row that the bidder mustn't hear
// of.
pub fn has_untold_correction(tender: Tender, side: Side) -> Bool {
  tender.items.any(item => not is_known_to(item, side) and fault(item, side) is not none)
    or tender.markups.any(it => name_for(it, side) is none and it.quotes.of(side) is none)
}

pub fn own_total(tender: Tender, side: Side) -> OwnTotal {
  claim result.start == start_of(tender, side)
  claim if result.corrected is some(it) { result.start.cents() + it.change == it.total }

  // There's a total unless the bidder has a blank that they know of, whether or not it's settled.
  claim (result.corrected is none)
    == (tender.items.any(item => is_known_to(item, side) and is_blank(item.quotes.of(side)))
      or tender.markups.any(it => name_for(it, side) is not none and it.quotes.of(side) is none))

  // A bidder isn't asked to accept one total while they're ranked on another.
  claim if result.corrected is some(it)
      and compare(tender) is some(comparison)
      and not has_untold_correction(tender, side) {
    it.total == comparison.estimated.of(side)
  }

  proof blanks_are_seen(tender, side)
  proof blank_markups_are_seen(tender, side)
  proof totals_agree(tender, side)
  start = start_of(tender, side)
  total =
    corrected_total(seen_by(tender, side), side, items_sum(tender, side), own_foot(tender, side))
  OwnTotal {
    start,
    corrected: total.map(it => Corrected { total: it, change: it - start.cents() }),
  }
}

proof fn blanks_are_seen(tender: Tender, side: Side) {
  claim seen_by(tender, side).items.any(item => is_blank(item.quotes.of(side)))
    == tender.items.any(item => is_known_to(item, side) and is_blank(item.quotes.of(side)))
}

proof fn blank_markups_are_seen(tender: Tender, side: Side) {
  claim own_foot(tender, side).any(row => row.written == :nothing)
    == tender.markups.any(it => name_for(it, side) is not none and it.quotes.of(side) is none)
}

// The letter and the report have the same sum of items, and take the same charges on it.
proof fn totals_agree(tender: Tender, side: Side) {
  spec seen = seen_by(tender, side)
  claim if compare(tender) is some(compared)
      and not has_untold_correction(tender, side)
      and corrected_total(seen, side, items_sum(tender, side), own_foot(tender, side))
        is some(total) {
    total == compared.estimated.of(side)
  }

  if compare(tender) is some(compared) and not has_untold_correction(tender, side) {
    blanks_are_seen(tender, side)
    items_agree(tender.items, compared.lines, side, tender.policy)
    seen_corrections(tender, side)
    feet_agree(tender, side, compared.feet.of(side).charges)
  }
}

// Hiding the other bid changes no correction to a bidder's own figures.
proof fn seen_corrections(tender: Tender, side: Side) {
  claim added_to(seen_by(tender, side).items, side, tender.policy.slips)
    == added_to(tender.items.filter(item => is_known_to(item, side)), side, tender.policy.slips)
}

// Correcting just the items that the bidder knows of is enough, if the others need no correction.
proof fn items_agree(items: [Item], lines: [Line], side: Side, policy: Policy) {
  require lines.size == items.size and every at, item in items {
    lines[at].estimate == item.quantity
      and some(lines[at].prices.of(side)) == price(item, side, policy)
  }

  claim if (every item in items {
    if is_known_to(item, side) {
      not is_blank(item.quotes.of(side))
    } else {
      fault(item, side) is none
    }
  }) {
    subtotal(lines, Map(), side)
      == items.sum(item => written_cents(item, side))
        + added_to(items.filter(item => is_known_to(item, side)), side, policy.slips)
  }

  if items.size > 0 {
    items_agree(items[..items.size - 1], lines[..items.size - 1], side, policy)
  }
}

proof fn feet_agree(tender: Tender, side: Side, charges: [Charge]) {
  require are_charges_of(tender, side, charges) and not has_untold_correction(tender, side)
  claim if charges_in(own_foot(tender, side)) is some(found) { found == charges }
}

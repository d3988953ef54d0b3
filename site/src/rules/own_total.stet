// A bid's corrected total as its own bidder may be told it. The report's won't do for a letter: it
// waits for the other bid's blanks, and may have the other bid's prices or the engineer's in it.
import ./audit { Start, start_of }
import ./charges { Charge }
import ./comparison { compare }
import ./confidence { OwnRow, is_known_to, name_for, own_foot, seen_by }
import ./corrections { fault, is_blank, price }
import ./figures { Cents }
import ./tender { Side, Tender }
import ./written { Written, items_sum }

// `change` is negative if the total has gone down.
pub data Corrected { total: Cents, change: Cents }

pub data OwnTotal { start: Start, corrected: Corrected? }

// What correcting these items adds to their amounts. It's none if one has no price.
fn item_corrections(seen: Tender, side: Side) -> Cents? {
  var added: Cents = 0
  for item in seen.items {
    cost = (try price(item, side, seen.policy)).cost(item.quantity)
    added += cost - (item.quotes.of(side).amount?.units else 0)
  }

  added
}

fn charge_for(written: Written) -> Charge? {
  match written {
    :nothing => none
    :markup(given) => :markup(given.percent)
    :discount(:percentage(given)) => :discount(given.percent)
    :discount(:fixed(amount)) => :fixed_discount(amount)
  }
}

// `items` is the sum of the bidder's amounts for the items.
fn corrected_total(seen: Tender, side: Side, items: Cents, foot: [OwnRow]) -> Cents? {
  var total = items + (try item_corrections(seen, side))
  for row in foot { total += (try charge_for(row.written)).on(total) }
  total
}

// The bid has an irregularity that could change its total, in a row that the bidder mustn't hear
// of.
pub fn has_untold_correction(tender: Tender, side: Side) -> Bool {
  tender.items.any(item => not is_known_to(item, side) and fault(item, side) is not none)
    or tender.markups.any(it => name_for(it, side) is none and it.quotes.of(side) is none)
}

pub fn own_total(tender: Tender, side: Side) -> OwnTotal {
  claim result.start == start_of(tender, side)
  claim if result.corrected is some(it) { result.start.cents() + it.change == it.total }

  // There's a total unless the bidder has a blank that they know of, whether or not it's settled.
  claim (result.corrected is none)
    == (tender.items.any(item => is_known_to(item, side) and is_blank(item.quotes.of(side)))
      or tender.markups.any(it => name_for(it, side) is not none and it.quotes.of(side) is none))

  // A bidder isn't asked to accept one total while they're ranked on another.
  claim if result.corrected is some(it)
      and compare(tender) is some(comparison)
      and not has_untold_correction(tender, side) {
    it.total == comparison.estimated.of(side)
  }

  start = start_of(tender, side)
  total =
    corrected_total(seen_by(tender, side), side, items_sum(tender, side), own_foot(tender, side))
  OwnTotal {
    start,
    corrected: total.map(it => Corrected { total: it, change: it - start.cents() }),
  }
}

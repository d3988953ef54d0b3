// All that a bidder's questions are written from. The words are given nothing else, so they can't
// give away anything that's kept out of here.
import ./confidence { OwnRow, items_known_to, own_foot, seen_by }
import ./figures { Cents }
import ./findings { Flaw, flaw_of, line_finding, wrong_addition }
import ./high_rates { high_rates }
import ./own_total { OwnTotal, own_total }
import ./tender { Side, Tender }
import ./written { items_sum }

// Each position of an item is among those of `seen`.
pub data Brief {
  side: Side,
  seen: Tender,
  foot: List<OwnRow>,
  flaws: List<Flaw>,
  high_at: List<Int>,
  total: OwnTotal,
}

fn item_flaws(seen: Tender, side: Side) -> List<Flaw> {
  var flaws = List<Flaw>()
  for at in 0..seen.items.size {
    if line_finding(seen, at, side) is some(finding) { flaws.push(flaw_of(seen, finding)) }
  }

  flaws
}

// The panel's findings on a foot won't do for a letter. They're made on the whole tender, so they
// have a blank for each markup that only the other bid lists, and may have that bid's name for a
// row. So this checks just the bidder's own rows, by the same rule. `items` is the sum of their
// amounts for the items.
fn foot_flaws(foot: [OwnRow], items: Cents) -> List<Flaw> {
  var flaws = List<Flaw>(), above = items
  for row in foot {
    if row.name is some(name) {
      if row.written == :nothing { flaws.push(:blank_markup(name)) }
      if row.written.wrong_on(above) is some(check) { flaws.push(:percentage(name, check)) }
    }

    above += row.written.cents()
  }

  flaws
}

// The positions, among the items that this bidder knows of, of those on which their rate is high.
// It's all that their questions take from the other bid, the engineer's rates or the panel's
// ranges.
pub fn high_items(tender: Tender, side: Side) -> List<Int> {
  known = Tender { ..tender, items: items_known_to(tender, side) }
  high_rates(known).filter(it => it.side == side).map(it => it.at)
}

pub fn brief_for(tender: Tender, side: Side) -> Brief {
  (seen, foot) = (seen_by(tender, side), own_foot(tender, side))

  // The panel may have entered this bidder's amount for an item that's left out, so the percentages
  // and the addition are checked on the whole tender's sums.
  var flaws = item_flaws(seen, side) + foot_flaws(foot, items_sum(tender, side))
  if wrong_addition(tender, side) is some(addition) { flaws.push(:total(addition)) }
  Brief {
    side,
    seen,
    foot,
    flaws,
    high_at: high_items(tender, side),
    total: own_total(tender, side),
  }
}

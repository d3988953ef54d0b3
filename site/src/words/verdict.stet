// The result in sentences.
import ../rules/break_even { BreakEven }
import ../rules/comparison { Scenario, Totals }
import ../rules/corrections { price }
import ../rules/markups { markup_percent }
import ../rules/stress { Outlook }
import ../rules/tender { Side, Tender }
import ./format

pub fn ranking(tender: Tender, totals: Totals) -> Text {
  low = totals.low() else return "The bids are level to the cent"
  "{tender.name(low)} is {format.money(totals.gap(), tender.currency)} cheaper"
}

pub fn movement(tender: Tender, found: BreakEven) -> Text {
  verb = if found.grows() { "grows" } else { "shrinks" }
  name = format.name(tender.items[found.at], tender.items)
  "{name} {verb} by {format.percent(found.estimate, found.quantity)}"
}

pub fn tipping_point(tender: Tender, low: Side, found: BreakEven) -> Text {
  quantity = format.measure(found.quantity, tender.items[found.at].unit)
  "At {quantity} instead of {format.quantity(found.estimate)}, {tender.name(low.other())} is the cheaper bid."
}

pub fn prospects(tender: Tender, outlook: Outlook) -> Text {
  if tender.items.all(item => item.range is none) {
    return "The panel hasn't given any quantity a range yet."
  }

  gap = format.money(outlook.worst.totals.gap(), tender.currency)
  match outlook.safety {
    :safe => "Within the panel's ranges the low bid stays low, by {gap} in the worst case."
    :too_close =>
      "Within the panel's ranges the lead can fall to {gap}, which is too close to call."
    :can_reverse => "Within the panel's ranges the low bid can end up {gap} dearer."
  }
}

// Names every quantity that a scenario changes, so that a reader can recalculate it.
pub fn scenario(tender: Tender, changes: Scenario) -> Text {
  parts = changes.keys().sorted().filter_map(at => {
    item = try tender.items.get(at)
    some("{format.name(item, tender.items)} at {format.measure(try changes.get(at), item.unit)}")
  })

  parts.join("; ")
}

pub fn why_unranked(tender: Tender) -> Text {
  count = tender.items.sum(item => Side.all.count(side => price(item, side, tender.policy) is none))
    + tender.markups.sum(markup => {
      Side.all.count(side => markup_percent(markup, side, tender.policy) is none)
    })

  waiting = count.with_noun("blank price is", "blank prices are")
  "{waiting} waiting for the panel. A blank isn't a zero, so there are no totals to compare yet."
}

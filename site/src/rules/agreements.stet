// What it means for the panel to have agreed to a blank's price. The claims in app.stet use this to
// say which of the page's controls may put such an agreement on record.
import ./comparison { compare }
import ./tender { Item, Side, Tender }

spec fn has_agreed_blank(item: Item, side: Side) -> Bool {
  item.agreed.of(side) is some(agreed) and agreed.basis is :filled(_)
}

pub spec fn has_no_agreement(tender: Tender) -> Bool {
  (every item in tender.items { item.agreed.a is none and item.agreed.b is none })
    and every markup in tender.markups { markup.agreed.a is none and markup.agreed.b is none }
}

pub spec fn agrees_to_no_blank(was: Tender, now: Tender) -> Bool {
  agrees_to_no_blank_item(was, now) and agrees_to_no_blank_markup(was, now)
}

// Each blank's price that's agreed after a change was agreed before it, for that item and bidder.
// Removing an item moves the later ones up, so that's a case of its own.
spec fn agrees_to_no_blank_item(was: Tender, now: Tender) -> Bool {
  (every at, item in now.items {
    every side: Side {
      if has_agreed_blank(item, side) {
        at < was.items.size and was.items[at].agreed.of(side) == item.agreed.of(side)
      }
    }
  }) or any removed in 0..was.items.size { now.items == was.items.without(removed) }
}

spec fn agrees_to_no_blank_markup(was: Tender, now: Tender) -> Bool {
  (every at, markup in now.markups {
    every side: Side {
      if markup.agreed.of(side) is some(:filled(_, _)) {
        at < was.markups.size and was.markups[at].agreed.of(side) == markup.agreed.of(side)
      }
    }
  }) or any removed in 0..was.markups.size { now.markups == was.markups.without(removed) }
}

// An import has no agreements. So if it has a line with no figures, it has no totals, whichever
// rules the panel goes on to choose.
pub proof fn gap_stops_the_totals(tender: Tender, at: Size, side: Side) {
  require has_no_agreement(tender) and at < tender.items.size

  spec quote = tender.items[at].quotes.of(side)
  claim if quote.rate is none and quote.amount is none { compare(tender) is none }
}

// Nor has it any if a bid has no percentage for one of its markups.
pub proof fn missing_markup_stops_the_totals(tender: Tender, at: Size, side: Side) {
  require has_no_agreement(tender) and at < tender.markups.size
  claim if tender.markups[at].quotes.of(side) is none { compare(tender) is none }
}

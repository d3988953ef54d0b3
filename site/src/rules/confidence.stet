// Bids are confidential. Whatever goes to a bidder is written from the part of the tender that they
// may see, so that no wording can give the rest away.
import ./markups { FootRow, foot_rows }
import ./tender { Bidder, Item, Markup, Name, Pair, Policy, Quote, Side, Tender, Wording }
import ./written { Written, written_in }

// What an item may be called in a letter. It's none if the bidder mustn't hear of it.
fn wording_for(item: Item, side: Side) -> Wording? {
  claim if item.own_words is some(own) {
    result == own.of(side)
  } else {
    result == some(Wording { code: item.code, description: item.description, unit: item.unit })
  }

  if item.own_words is some(own) { return own.of(side) }
  Wording { code: item.code, description: item.description, unit: item.unit }
}

pub fn is_known_to(item: Item, side: Side) -> Bool { wording_for(item, side) is not none }

// All the items but those that only the other bid lists.
pub fn items_known_to(tender: Tender, side: Side) -> List<Item> {
  claim every item: Item {
    result.has(item)
      == (tender.items.has(item) and (if item.own_words is some(own) { own.of(side) is not none }))
  }

  tender.items.filter(item => is_known_to(item, side))
}

// What a markup may be called in a letter. Unless it's in the schedule, a bidder hears of it only
// if it's in their own bid, since that the other bid has it is a secret too.
pub fn name_for(markup: Markup, side: Side) -> Name? {
  claim match markup.origin {
    :schedule => result == some(markup.name)
    :panel => result == (if markup.quotes.of(side) is none { none } else { some(markup.name) })
    :bids(own) => result == own.of(side)
  }

  match markup.origin {
    :schedule => markup.name
    :panel => markup.quotes.of(side).map(_ => markup.name)
    :bids(own) => own.of(side)
  }
}

// A row with no name isn't asked about. It has figures that the panel entered for this bidder, on a
// markup that only the other bid lists.
pub data OwnRow { name: Name?, written: Written }

fn own_row(tender: Tender, side: Side, row: FootRow) -> OwnRow {
  name = match row {
    :markup(at) => if tender.markups.get(at) is some(markup) {
      name_for(markup, side)
    } else {
      none
    }
    :discount => tender.bidders.of(side).discount?.name
  }

  OwnRow { name, written: written_in(tender, side, row) }
}

// The foot of this bidder's own bid, in their order, with a blank for each markup that they know
// of.
pub fn own_foot(tender: Tender, side: Side) -> List<OwnRow> {
  // Each row is this bidder's discount, or has their figures for a markup that's public or theirs.
  claim every row in result {
    (tender.bidders.of(side).discount is some(own)
        and row == OwnRow { name: own.name, written: :discount(own.offer) })
      or any markup in tender.markups {
        row.name == name_for(markup, side) and match markup.quotes.of(side) {
          some(own) => row.written == :markup(own)
          none => row.written == :nothing and row.name is not none
        }
      }
  }

  foot_rows(tender, side)
    .map(row => own_row(tender, side, row))
    .filter(row => row.name is not none or row.written != :nothing)
}

// What's public, and this bidder's own bid, down to its last item. It names each thing that's kept,
// so a field that's added to a tender later stays out.
pub fn seen_by(tender: Tender, side: Side) -> Tender {
  claim items_look_alike_to(side, tender, result)

  var bidders = Pair { a: Bidder { name: "" }, b: Bidder { name: "" } }
  own = tender.bidders.of(side)
  bidders.of(side) = Bidder { name: own.name, stated_total: own.stated_total }
  Tender {
    title: tender.title,
    currency: tender.currency,
    bidders,
    items: items_known_to(tender, side).map(item => item_seen_by(item, side)),
    policy: Policy { slips: tender.policy.slips },
  }
}

fn item_seen_by(item: Item, side: Side) -> Item {
  var quotes = Pair { a: Quote {}, b: Quote {} }
  quotes.of(side) = item.quotes.of(side)
  Wording { code, description, unit } = wording_for(item, side) else panic("the bidder knows of it")
  Item { code, description, unit, quantity: item.quantity, quotes }
}

// Two tenders have the same public items, rule for slips and bid from `side`. They may differ in
// all of the other bid, with its wording, its discount and the items and markups that only it
// lists, and in the engineer's rates and percentages, the panel's ranges and what it has agreed.
pub spec fn look_alike_to(side: Side, one: Tender, other: Tender) -> Bool {
  items_look_alike_to(side, one, other) and own_foot(one, side) == own_foot(other, side)
}

spec fn items_look_alike_to(side: Side, one: Tender, other: Tender) -> Bool {
  (items, twins) = (items_known_to(one, side), items_known_to(other, side))
  one.title == other.title
    and one.currency == other.currency
    and one.policy.slips == other.policy.slips
    and one.name(side) == other.name(side)
    and one.bidders.of(side).stated_total == other.bidders.of(side).stated_total
    and items.size == twins.size
    and every at, item in items {
      twin = twins[at]
      wording_for(item, side) == wording_for(twin, side)
        and item.quantity == twin.quantity
        and item.quotes.of(side) == twin.quotes.of(side)
    }
}

pub proof fn nothing_else_is_seen(side: Side, one: Tender, other: Tender) {
  require look_alike_to(side, one, other)
  claim identical(seen_by(one, side), seen_by(other, side))
}

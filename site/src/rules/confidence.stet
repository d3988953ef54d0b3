// Bids are confidential. Whatever goes to a bidder is written from the part of the tender that they
// may see, so that no wording can give the rest away.
import ./tender { Bidder, Item, Pair, Policy, Quote, Side, Tender }

// The schedule and this bidder's own bid. It names each thing that's kept, so a field that's added
// to a tender later stays out.
pub fn seen_by(tender: Tender, side: Side) -> Tender {
  claim look_alike_to(side, tender, result)

  var bidders = Pair { a: Bidder { name: "" }, b: Bidder { name: "" } }
  own = tender.bidders.of(side)
  bidders.of(side) = Bidder { name: own.name, stated_total: own.stated_total }
  Tender {
    title: tender.title,
    currency: tender.currency,
    bidders,
    items: tender.items.map(item => item_seen_by(item, side)),
    policy: Policy { slips: tender.policy.slips },
  }
}

fn item_seen_by(item: Item, side: Side) -> Item {
  var quotes = Pair { a: Quote {}, b: Quote {} }
  quotes.of(side) = item.quotes.of(side)
  Item {
    code: item.code,
    description: item.description,
    unit: item.unit,
    quantity: item.quantity,
    quotes,
  }
}

// Two tenders have the same schedule, rule for slips and bid from `side`. They may differ in all of
// the other bid, the engineer's rates, the panel's ranges and what it has agreed.
pub spec fn look_alike_to(side: Side, one: Tender, other: Tender) -> Bool {
  one.title == other.title
    and one.currency == other.currency
    and one.policy.slips == other.policy.slips
    and one.name(side) == other.name(side)
    and one.bidders.of(side).stated_total == other.bidders.of(side).stated_total
    and one.items.size == other.items.size
    and every at, item in one.items {
      twin = other.items[at]
      item.code == twin.code
        and item.description == twin.description
        and item.unit == twin.unit
        and item.quantity == twin.quantity
        and item.quotes.of(side) == twin.quotes.of(side)
    }
}

pub proof fn nothing_else_is_seen(side: Side, one: Tender, other: Tender) {
  require look_alike_to(side, one, other)
  claim identical(seen_by(one, side), seen_by(other, side))
}

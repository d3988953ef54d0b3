import ./comparison { Comparison, compare }
import ./figures { Estimate, Money, Percent, Quantity }
import ./tender { Discount, Item, Markup, Name, Offer, Pair, Percentage, Quote, Range, Tender }

pub fn quote(rate: Money, amount: Money) -> Quote { Quote { rate, amount } }

pub fn item(quantity: Estimate, a: Quote, b: Quote) -> Item {
  Item { code: "1", description: "Digging", unit: "m³", quantity, quotes: Pair { a, b } }
}

pub fn tender_of(items: List<Item>) -> Tender { Tender { ..Tender.empty(), items } }

// An item that both bidders gave just a rate for.
pub fn rated(quantity: Estimate, a: Money, b: Money) -> Item {
  item(quantity, Quote { rate: a }, Quote { rate: b })
}

pub fn comparison_of(tender: Tender) -> Comparison {
  compare(tender) else panic("the test has left something unpriced")
}

pub fn compared(items: List<Item>) -> Comparison { comparison_of(tender_of(items)) }

pub fn ranged(item: Item, low: Quantity, high: Quantity) -> Item {
  Item { ..item, range: Range { low, high } }
}

// The first bid comes to 1,300 and the second to 1,400.
pub fn dig_and_rock() -> Tender {
  tender_of([
    item(100, quote(10, 1000), quote(12, 1200)),
    Item { ..item(10, quote(30, 300), quote(20, 200)), code: "2", description: "Rock" },
  ])
}

pub fn percentage(percent: Percent, amount: Money? = none) -> Percentage {
  Percentage { percent, amount }
}

// A markup that's at the same place in both bids.
pub fn markup(place: Int, a: Percentage?, b: Percentage?) -> Markup {
  Markup {
    name: Name { description: "Overheads" },
    origin: :schedule,
    quotes: Pair { a, b },
    places: Pair { a: place, b: place },
  }
}

pub fn discount(place: Int, offer: Offer) -> Discount {
  Discount { name: Name { description: "Discount" }, offer, place }
}

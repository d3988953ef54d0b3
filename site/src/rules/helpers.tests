import ./comparison { Comparison, compare }
import ./figures { Estimate, Money, Quantity }
import ./tender { Item, Pair, Quote, Range, Tender }

pub fn quote(rate: Money, amount: Money) -> Quote { Quote { rate, amount } }

pub fn item(quantity: Estimate, a: Quote, b: Quote) -> Item {
  Item { code: "1", description: "Digging", unit: "m³", quantity, quotes: Pair { a, b } }
}

pub fn tender_of(items: List<Item>) -> Tender { Tender { ..Tender.empty(), items } }

// An item that both bidders gave just a rate for.
pub fn rated(quantity: Estimate, a: Money, b: Money) -> Item {
  item(quantity, Quote { rate: a }, Quote { rate: b })
}

pub fn compared(items: List<Item>) -> Comparison {
  compare(tender_of(items)) else panic("the test has left an item unpriced")
}

pub fn ranged(item: Item, low: Quantity, high: Quantity) -> Item {
  Item { ..item, range: Range { low, high } }
}

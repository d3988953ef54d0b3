import ./figures { Estimate, Money, Price }
import ./tender { Item, Pair, Quote, Tender }

pub fn quote(rate: Money, amount: Money) -> Quote { Quote { rate, amount } }

pub fn item(quantity: Estimate, a: Quote, b: Quote) -> Item {
  Item { code: "1", description: "Digging", unit: "m³", quantity, quotes: Pair { a, b } }
}

pub fn tender_of(items: List<Item>) -> Tender { Tender { ..Tender.empty(), items } }

// Points out rates that are unusually high on work that's likely to grow. That's the mark of an
// unbalanced bid: it's cheap on the estimate, and earns the difference back on site.
import unicode
import ./corrections { is_blank, price }
import ./figures { Price }
import ./tender { Item, Policy, Side, Tender }
import ./units { is_lump_sum }

// A rate is unusual once it's this far above its benchmark.
pub const unusual_percent = 25

// Work that can't be seen until the ground is open.
const hidden_work: List<Text> = [
  "rock", "boulder", "boulders", "unsuitable", "soft", "contaminated", "dewatering",
  "obstruction", "obstructions", "provisional", "unforeseen", "undercut",
]

pub type Growth = range_leans_up | hidden_work
pub type Benchmark = engineer | rival

pub data HighRate {
  at: Int,
  side: Side,
  price: Price,
  benchmark: Benchmark,
  usual: Price,
  growth: Growth,
}

pub fn HighRate.times_usual(self) -> F64 {
  F64(@price.money) / F64(@price.per) / (F64(@usual.money) / F64(@usual.per))
}

fn names_hidden_work(description: Str) -> Bool {
  letters = unicode.lower(description).bytes.map(c => if c is 'a'..='z' { c } else { ' ' })
  letters.words().list().any(word => hidden_work.any(it => it.bytes == word))
}

// Why an item is likely to grow, if it is. A range that allows no growth overrules the description.
fn growth(item: Item) -> Growth? {
  if is_lump_sum(item.unit, item.quantity) { return none }
  if item.range is some(range) {
    if range.high - item.quantity > item.quantity - range.low { return :range_leans_up }
    if range.high == item.quantity { return none }
  }

  if names_hidden_work(item.description) { :hidden_work } else { none }
}

// A price that the panel filled in isn't the bidder's, so it's neither judged nor judged by.
fn bidders_price(item: Item, side: Side, policy: Policy) -> Price? {
  if is_blank(item.quotes.of(side)) { none } else { price(item, side, policy) }
}

fn benchmark_for(item: Item, side: Side, policy: Policy) -> (Benchmark, Price)? {
  if item.engineer_rate is some(rate) and rate > 0 { return (:engineer, Price { money: rate }) }
  rival = try bidders_price(item, side.other(), policy)
  if rival.money > 0 { (:rival, rival) } else { none }
}

fn high_rate(item: Item, at: Int, side: Side, policy: Policy) -> HighRate? {
  own = try bidders_price(item, side, policy)
  (benchmark, usual) = try benchmark_for(item, side, policy)
  is_unusual = i128(own.money.units) * usual.per.units * 100
    >= i128(usual.money.units) * own.per.units * (100 + unusual_percent)
  if not is_unusual { return none }
  HighRate { at, side, price: own, benchmark, usual, growth: try growth(item) }
}

pub fn high_rates(tender: Tender) -> List<HighRate> {
  // Only a price that the bidder gave is called high, and never one that filled a blank.
  claim every high in result {
    0 <= high.at < tender.items.size
      and not is_blank(tender.items[high.at].quotes.of(high.side))
      and price(tender.items[high.at], high.side, tender.policy) == some(high.price)
  }

  var found = List<HighRate>()
  for at, item in tender.items {
    found.extend(Side.all.filter_map(side => high_rate(item, at, side, tender.policy)))
  }

  found
}

import ./helpers { ranged, rated, tender_of }
import ./tender { Quote }

fn flagged(item: Item) -> List<(Side, Benchmark, Growth)> {
  high_rates(tender_of([item])).map(it => (it.side, it.benchmark, it.growth))
}

fn rock(item: Item) -> Item { Item { ..item, description: "Excavation (Rock), any depth" } }

test "a rate is high from a quarter above the rival's" {
  expect flagged(rock(rated(10, 100, 125))) == [(:b, :rival, :hidden_work)]
  expect flagged(rock(rated(10, 100, 124.99))).is_empty()
}

test "the engineer's rate comes before the rival's, so both bidders can be high" {
  expect flagged(Item { ..rock(rated(10, 50, 110)), engineer_rate: 100 }).is_empty()
  expect flagged(Item { ..rock(rated(10, 130, 140)), engineer_rate: 100 }).size == 2
}

test "a high rate matters only on work that's likely to grow" {
  high = rated(10, 200, 100)
  expect flagged(high).is_empty()
  expect flagged(Item { ..high, description: "Rockwool lagging" }).is_empty()
  expect flagged(ranged(high, 8, 12)).is_empty()
  expect flagged(ranged(high, 8, 13)) == [(:a, :rival, :range_leans_up)]
  expect flagged(ranged(rock(high), 8, 12)) == [(:a, :rival, :hidden_work)]
  expect flagged(ranged(rock(high), 8, 10)).is_empty()
}

test "a blank or a zero is no benchmark" {
  var blank = rock(rated(10, 200, 0))
  expect flagged(blank).is_empty()
  blank.quotes.b = Quote {}
  expect flagged(blank).is_empty()
}

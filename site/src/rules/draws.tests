import ./helpers { compared, comparison_of, markup, percentage, ranged, rated, tender_of }
import ./tender { Item, Tender }

test "the share of reversals is close to the area under the triangle" {
  // The low bid loses above 50, which is 50² / (100 × 90) of a triangle from 0 through 10 to 100.
  comparison = compared([ranged(rated(10, 14, 10), 0, 100), rated(100, 10, 12)])
  expect 245 <= draws(comparison).count(totals => comparison.is_reversed(totals)) <= 310
}

test "things that are counted are drawn whole" {
  comparison = compared([ranged(Item { ..rated(4, 1, 2), unit: "each" }, 2, 7)])
  expect Set.of(draws(comparison).map(totals => Int(totals.a))).keys().sorted()
    == [200, 300, 400, 500, 600, 700]
}

test "each trial job has its percentages worked out afresh" {
  counted = ranged(Item { ..rated(4, 1, 2), unit: "each" }, 3, 5)
  tender = Tender { ..tender_of([counted]), markups: [markup(0, percentage(10), percentage(50))] }
  expect Set.of(draws(comparison_of(tender)).map(it => (Int(it.a), Int(it.b)))).keys().sorted()
    == [(330, 900), (440, 1200), (550, 1500)]
}

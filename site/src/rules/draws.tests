import ./helpers { compared, ranged, rated }
import ./tender { Item }

test "the share of reversals is close to the area under the triangle" {
  // The low bid loses above 50, which is 50² / (100 × 90) of a triangle from 0 through 10 to 100.
  comparison = compared([ranged(rated(10, 14, 10), 0, 100), rated(100, 10, 12)])
  expect 245 <= draws(comparison).count(totals => comparison.is_reversed(totals)) <= 310
}

test "things that are counted are drawn whole" {
  comparison = compared([ranged(Item { ..rated(4, 1, 2), unit: "each" }, 2, 7)])
  expect Set.of(draws(comparison).map(totals => Int(totals.a))).keys().sorted()
    == [200, 300, 400, 500, 600, 700]
}

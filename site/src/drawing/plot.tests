import ../rules/helpers { comparison_of, dig_and_rock, markup, percentage }
import ../rules/tender { Tender }

test "the chart's line has the percentages in it, on the quantities being tried" {
  tender = Tender { ..dig_and_rock(), markups: [markup(0, percentage(20), percentage(5))] }
  comparison = comparison_of(tender)
  shape = plot(comparison, comparison.lines[0], Map.of([1], at => (at, Quantity(20))), none)
  expect shape.upper == :b and (shape.quantities.from, shape.quantities.to) == (70.0, 130.0)

  // At 70, that's 1.2 × (700 + 300) against 1.05 × (840 + 200).
  expect shape.estimated == Slope { left: 108.0, right: 72.0 }
  expect shape.tried == Slope { left: 258.0, right: 222.0 }
}

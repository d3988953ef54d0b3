import ./drawn { Drawn }
import ./figures { Estimate, Money }
import ./findings { findings, settle }
import ./helpers { comparison_of, dig_and_rock, discount, item, markup, percentage, tender_of }
import ./tender { Policy, Quote }

test "the adjustments lead from the submitted total to the corrected one" (
  lines: List<(Estimate, Quote, Quote)>,
  stated: Money?,
  policy: Policy,
  side: Side,
) {
  var tender = Tender { ..tender_of(lines.map(((quantity, a, b)) => item(quantity, a, b))), policy }
  tender.bidders.of(side).stated_total = stated
  for finding in findings(tender) { settle(edit tender, finding) }
  comparison = compare(tender) else return
  trail = audit(tender, comparison, side)
  expect trail.start.cents() + trail.adjustments.sum(it => it.cents)
    == comparison.estimated.of(side)
}

test "what a correction does to the percentages below it is shown apart from the correction" {
  var tender = dig_and_rock()
  tender.items[1].quotes.a.amount = 250
  tender.markups = [markup(0, percentage(20, 240), percentage(0, 0))]
  tender.bidders.a.discount = discount(1, :percentage(percentage(10, 150)))
  trail = audit(tender, comparison_of(tender), :a)

  // Written, that's 1,250 + 240 - 150. Corrected, it's 1,300 + 260 - 156.
  expect trail.start == :summed(1340_00)
  expect trail.adjustments.map(it => it.cents) == [50_00, 10_00, 1_00]
  expect (trail.from_items, trail.from_foot) == (4_00, -1_00)
}

test "the report adds up with any foot" (drawn: Drawn, amounts: [Money?; 4], side: Side) {
  var tender = drawn.tender()
  for at in 0..tender.markups.size {
    if edit tender.markups[at].quotes.of(side) is some(written) { written.amount = amounts[at] }
  }

  trail = audit(tender, comparison_of(tender), side)
  expect trail.start.cents()
      + trail.adjustments.sum(it => it.cents)
      + trail.from_items
      + trail.from_foot
    == drawn.total(side, tender.items.map(it => it.quantity))
}

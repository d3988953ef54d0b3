import ./figures { Estimate, Money }
import ./findings { findings, settle }
import ./helpers { item, tender_of }
import ./tender { Policy, Quote }

test "the adjustments lead from the submitted total to the corrected one" (
  lines: List<(Estimate, Quote, Quote)>,
  stated: Money?,
  policy: Policy,
  side: Side,
) {
  var tender = Tender { ..tender_of(lines.map(((quantity, a, b)) => item(quantity, a, b))), policy }
  tender.bidders.of(side).stated_total = stated
  for finding in findings(tender) { settle(edit tender, finding) }
  comparison = compare(tender) else return
  trail = audit(tender, comparison, side)
  expect trail.start.cents() + trail.adjustments.sum(it => it.cents)
    == comparison.estimated.of(side)
}

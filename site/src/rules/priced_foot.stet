// Each row of a bid's foot as it counts in the corrected total, for Line up and the report.
import ./charges { Charge, charged }
import ./comparison { Comparison, compare }
import ./figures { Cents }
import ./markups { FootRow, charge, foot_rows }
import ./tender { Side, Tender }

// `cents` is what the row adds to `above`, which is the running total before it.
pub data PricedRow { row: FootRow, charge: Charge, above: Cents, cents: Cents }

// `comparison` is this tender's.
pub fn priced_foot(tender: Tender, comparison: Comparison, side: Side) -> List<PricedRow> {
  spec charges = comparison.feet.of(side).charges
  spec subtotal = comparison.subtotals.of(side)
  claim if compare(tender) == some(comparison) {
    result.size == foot_rows(tender, side).size and every at, priced in result {
      priced.row == foot_rows(tender, side)[at]
        and charge(tender, side, priced.row) == some(priced.charge)
        and priced.above == charged(charges[..at], subtotal)
        and priced.above + priced.cents == charged(charges[..at + 1], subtotal)
    }
  }

  claim subtotal + result.sum(it => it.cents) == comparison.estimated.of(side)

  rows = foot_rows(tender, side)
  var priced = List<PricedRow>(), above = comparison.subtotals.of(side)
  for at, taken in comparison.feet.of(side).charges {
    invariant priced.size == at and above == charged(charges[..at], subtotal)
    invariant above == subtotal + priced.sum(it => it.cents)
    invariant every done, it in priced {
      it.row == rows[done]
        and it.charge == charges[done]
        and it.above == charged(charges[..done], subtotal)
        and it.above + it.cents == charged(charges[..done + 1], subtotal)
    }

    priced.push(PricedRow { row: rows[at], charge: taken, above, cents: taken.on(above) })
    above += taken.on(above)
  }

  priced
}

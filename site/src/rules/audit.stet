// Accounts for every cent between a bid as it was submitted and its corrected total.
import ./comparison { Comparison }
import ./figures { Cents }
import ./findings { Finding, findings, written_sum }
import ./tender { Side, Tender }

pub data Adjustment { finding: Finding, cents: Cents }
pub data Audit { submitted: Cents, adjustments: List<Adjustment> }

// `comparison` is this tender's.
pub fn audit(tender: Tender, comparison: Comparison, side: Side) -> Audit {
  stated = tender.bidders.of(side).stated_total
  own = findings(tender).filter(finding => finding.side == side)
  Audit {
    submitted: stated.map(it => i128(it.units)) else written_sum(tender, side),
    adjustments: own.map(finding => Adjustment {
      finding,
      cents: effect(tender, comparison, finding),
    }),
  }
}

fn effect(tender: Tender, comparison: Comparison, finding: Finding) -> Cents {
  match finding.place {
    :total(addition) => addition.sum - addition.stated.units
    :line(at, _) => {
      line = comparison.lines[at]

      // An amount that wasn't written put nothing into the submitted sum.
      written = tender.items[at].quotes.of(finding.side).amount?.units else 0
      line.prices.of(finding.side).cost(line.estimate) - written
    }
  }
}

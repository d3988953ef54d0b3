// Accounts for every cent between a bid as it was written and its corrected total.
import ./comparison { Comparison }
import ./figures { Cents }
import ./findings { Finding, findings, written_sum }
import ./tender { Side, Tender }

pub data Adjustment { finding: Finding, cents: Cents }

// Only a total that the bidder stated was submitted. Without one, the page adds up their amounts.
pub type Start = submitted(Cents) | summed(Cents)

pub fn Start.cents(self) -> Cents {
  match self {
    :submitted(cents) | :summed(cents) => cents
  }
}

pub data Audit { start: Start, adjustments: List<Adjustment> }

// `comparison` is this tender's.
pub fn audit(tender: Tender, comparison: Comparison, side: Side) -> Audit {
  claim match result.start {
    :submitted(cents) =>
      tender.bidders.of(side).stated_total is some(total) and cents == total.units
    :summed(_) => tender.bidders.of(side).stated_total is none
  }

  stated = tender.bidders.of(side).stated_total
  own = findings(tender).filter(finding => finding.side == side)
  Audit {
    start: if stated is some(total) {
      :submitted(total.units)
    } else {
      :summed(written_sum(tender, side))
    },
    adjustments: own.map(finding => Adjustment {
      finding,
      cents: effect(tender, comparison, finding),
    }),
  }
}

fn effect(tender: Tender, comparison: Comparison, finding: Finding) -> Cents {
  match finding.place {
    :total(addition) => addition.sum - addition.stated.units
    :line(at, _) => {
      line = comparison.lines[at]

      // An amount that wasn't written put nothing into the sum.
      written = tender.items[at].quotes.of(finding.side).amount?.units else 0
      line.prices.of(finding.side).cost(line.estimate) - written
    }
  }
}

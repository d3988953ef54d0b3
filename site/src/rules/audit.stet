// Accounts for every cent between a bid as it was written and its corrected total.
import ./comparison { Comparison, compare, subtotal }
import ./corrections { price }
import ./figures { Cents }
import ./findings {
  Finding, addition_finding, is_true_of, line_finding, written_cents, written_sum,
}
import ./tender { Side, Tender }

pub data Adjustment { finding: Finding, cents: Cents }

// Only a total that the bidder stated was submitted. Without one, the page adds up their amounts.
pub type Start = submitted(Cents) | summed(Cents)

pub fn Start.cents(self) -> Cents {
  match self {
    :submitted(cents) | :summed(cents) => cents
  }
}

pub data Audit { start: Start, adjustments: List<Adjustment> }

// `comparison` is this tender's.
pub fn audit(tender: Tender, comparison: Comparison, side: Side) -> Audit {
  claim match result.start {
    :submitted(cents) =>
      tender.bidders.of(side).stated_total is some(total) and cents == total.units
    :summed(cents) => tender.bidders.of(side).stated_total is none
      and cents == tender.items.sum(item => written_cents(item, side))
  }

  // The adjustments lead from the start to the corrected total.
  claim if compare(tender) == some(comparison) {
    result.start.cents() + result.adjustments.sum(it => it.cents) == comparison.estimated.of(side)
  }

  // There's one for each of this bid's irregularities, and it's for just what that one changes.
  claim every finding: Finding {
    result.adjustments.any(it => it.finding == finding)
      == (finding.side == side and is_true_of(tender, finding))
  }

  claim if compare(tender) == some(comparison) {
    every adjustment in result.adjustments {
      match adjustment.finding.place {
        :total(addition) => adjustment.cents == addition.sum - addition.stated.units
        :line(at, _) => price(tender.items[at], side, tender.policy) is some(corrected)
          and adjustment.cents
            == corrected.cost(tender.items[at].quantity) - written_cents(tender.items[at], side)
      }
    }
  }

  var adjustments = List<Adjustment>()
  for at in 0..tender.items.size {
    invariant if compare(tender) == some(comparison) {
      tender.items[..at].sum(item => written_cents(item, side)) + adjustments.sum(it => it.cents)
        == subtotal(comparison.lines[..at], Map(), side)
    }

    invariant every finding: Finding {
      adjustments.any(it => it.finding == finding)
        == (finding.side == side
          and is_true_of(tender, finding)
          and finding.place is :line(done, _)
          and done < at)
    }

    finding = line_finding(tender, at, side) else continue
    adjustments.push(Adjustment { finding, cents: effect(tender, comparison, finding) })
  }

  if addition_finding(tender, side) is some(finding) {
    adjustments.push(Adjustment { finding, cents: effect(tender, comparison, finding) })
  }

  start: Start = if tender.bidders.of(side).stated_total is some(total) {
    :submitted(total.units)
  } else {
    :summed(written_sum(tender, side))
  }

  Audit { start, adjustments }
}

fn effect(tender: Tender, comparison: Comparison, finding: Finding) -> Cents {
  match finding.place {
    :total(addition) => addition.sum - addition.stated.units
    :line(at, _) => {
      line = comparison.lines[at]

      // An amount that wasn't written put nothing into the sum.
      written = tender.items[at].quotes.of(finding.side).amount?.units else 0
      line.prices.of(finding.side).cost(line.estimate) - written
    }
  }
}

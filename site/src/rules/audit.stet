// Accounts for every cent between a bid as it was written and its corrected total.
import ./charges { Charge, charged }
import ./comparison { Comparison, compare, subtotal }
import ./corrections { price }
import ./figures { Cents, percent_of }
import ./findings {
  Finding, addition_finding, foot_findings, has_sound_foot, is_true_of, line_finding,
}
import ./markups { are_charges_of, charge, foot_rows, markup_percent }
import ./tender { Side, Tender }
import ./written { amounts_in, items_sum, written_above, written_cents, written_in, written_sum }

pub data Adjustment { finding: Finding, cents: Cents }

// Only a total that the bidder stated was submitted. Without one, the page adds up their amounts.
pub type Start = submitted(Cents) | summed(Cents)

pub fn Start.cents(self) -> Cents {
  match self {
    :submitted(cents) | :summed(cents) => cents
  }
}

pub fn start_of(tender: Tender, side: Side) -> Start {
  if tender.bidders.of(side).stated_total is some(total) {
    :submitted(total.units)
  } else {
    :summed(written_sum(tender, side))
  }
}

// A correction also moves each percentage below it. `from_items` is what the corrections to items
// do to the percentages, and `from_foot` is what those to the foot's own rows do.
pub data Audit { start: Start, adjustments: List<Adjustment>, from_items: Cents, from_foot: Cents }

// What an irregularity changes in its own row.
spec fn is_effect_of(tender: Tender, finding: Finding, cents: Cents) -> Bool {
  side = finding.side
  match finding.place {
    :total(addition) => cents == addition.sum - addition.stated.units
    :line(at, _) => price(tender.items[at], side, tender.policy) is some(corrected)
      and cents == corrected.cost(tender.items[at].quantity) - written_cents(tender.items[at], side)
    :blank_markup(at) => markup_percent(tender.markups[at], side, tender.policy) is some(percent)
      and cents == percent_of(percent, written_above(tender, side, :markup(at)))
    :percentage(row, check) => (if row == :discount { -cents } else { cents })
      == check.due() - (check.written.amount?.units else 0)
  }
}

// `comparison` is this tender's.
pub fn audit(tender: Tender, comparison: Comparison, side: Side) -> Audit {
  claim match result.start {
    :submitted(cents) =>
      tender.bidders.of(side).stated_total is some(total) and cents == total.units
    :summed(cents) => tender.bidders.of(side).stated_total is none
      and cents == amounts_in(tender, side, foot_rows(tender, side))
  }

  // The adjustments lead from the start to the corrected total.
  claim if compare(tender) == some(comparison) {
    result.start.cents()
        + result.adjustments.sum(it => it.cents)
        + result.from_items
        + result.from_foot
      == comparison.estimated.of(side)
  }

  // It's what the foot adds to the corrected items, less what it would add to those as written.
  spec charges = comparison.feet.of(side).charges
  spec corrected = comparison.subtotals.of(side)
  spec written = tender.items.sum(item => written_cents(item, side))
  claim result.from_items
    == (charged(charges, corrected) - corrected) - (charged(charges, written) - written)

  // Nothing is put down to corrections in the foot unless it has an irregularity.
  claim if compare(tender) == some(comparison) and foot_findings(tender, side).is_empty() {
    result.from_foot == 0
  }

  // There's one for each of this bid's irregularities, and it's for just what that one changes.
  claim every finding: Finding {
    result.adjustments.any(it => it.finding == finding)
      == (finding.side == side and is_true_of(tender, finding))
  }

  claim if compare(tender) == some(comparison) {
    every it in result.adjustments { is_effect_of(tender, it.finding, it.cents) }
  }

  var adjustments = List<Adjustment>()
  for at in 0..tender.items.size {
    invariant if compare(tender) == some(comparison) {
      tender.items[..at].sum(item => written_cents(item, side)) + adjustments.sum(it => it.cents)
        == subtotal(comparison.lines[..at], Map(), side)
    }

    invariant every finding: Finding {
      adjustments.any(it => it.finding == finding)
        == (finding.side == side
          and is_true_of(tender, finding)
          and finding.place is :line(done, _)
          and done < at)
    }

    invariant if compare(tender) == some(comparison) {
      every it in adjustments { is_effect_of(tender, it.finding, it.cents) }
    }

    finding = line_finding(tender, at, side) else continue
    adjustments.push(Adjustment { finding, cents: effect(tender, comparison, finding) })
  }

  in_foot = foot_findings(tender, side).map(finding => {
    Adjustment { finding, cents: effect(tender, comparison, finding) }
  })

  adjustments += in_foot
  if addition_finding(tender, side) is some(finding) {
    adjustments.push(Adjustment { finding, cents: effect(tender, comparison, finding) })
  }

  // What the bid would come to if only its foot were corrected.
  items = items_sum(tender, side)
  halfway = comparison.feet.of(side).total(items)
  prove if compare(tender) == some(comparison) and foot_findings(tender, side).is_empty() {
    halfway == written_sum(tender, side)
  } by {
    sound_foot_is_as_written(tender, side, charges, charges.size)
  }

  Audit {
    start: start_of(tender, side),
    adjustments,
    from_items: comparison.estimated.of(side) - halfway - (comparison.subtotals.of(side) - items),
    from_foot: halfway - written_sum(tender, side) - in_foot.sum(it => it.cents),
  }
}

fn effect(tender: Tender, comparison: Comparison, finding: Finding) -> Cents {
  match finding.place {
    :total(addition) => addition.sum - addition.stated.units
    :line(at, _) => {
      line = comparison.lines[at]

      // An amount that wasn't written put nothing into the sum.
      written = tender.items[at].quotes.of(finding.side).amount?.units else 0
      line.prices.of(finding.side).cost(line.estimate) - written
    }
    :blank_markup(at) => {
      percent = markup_percent(tender.markups[at], finding.side, tender.policy)
        else panic("a comparison has every percentage")
      percent_of(percent, written_above(tender, finding.side, :markup(at)))
    }
    :percentage(row, check) => {
      shortfall = check.due() - (check.written.amount?.units else 0)
      if row == :discount { -shortfall } else { shortfall }
    }
  }
}

// On the items as written, each row of a sound foot comes to just what the bidder wrote.
proof fn sound_foot_is_as_written(tender: Tender, side: Side, charges: [Charge], count: Size) {
  require has_sound_foot(tender, side)
    and are_charges_of(tender, side, charges)
    and count <= charges.size

  spec rows = foot_rows(tender, side)
  spec items = tender.items.sum(item => written_cents(item, side))
  claim charged(charges[..count], items) == amounts_in(tender, side, rows[..count])

  if count > 0 { sound_foot_is_as_written(tender, side, charges, count - 1) }
}

// The scenarios that the page offers as ways for the low bid to lose.
import ./break_even { BreakEven, only }
import ./comparison { Comparison, Scenario, recalculated, reverses }
import ./stress { Outcome, confirm, fewest_items, is_in_ranges, least_drift, outlook }
import ./tender { Side }

pub type Way = one_item(BreakEven) | drift(percent: Int) | fewest_items | worst_case

pub data Reversal { key way: Way, outcome: Outcome }

// `nearest` is the smallest break-even, if there is one. A scenario isn't listed twice.
pub fn reversals(comparison: Comparison, nearest: BreakEven?) -> List<Reversal> {
  claim every it in result {
    reverses(comparison, it.outcome.scenario) and every side: Side {
      it.outcome.totals.of(side) == recalculated(comparison, it.outcome.scenario, side)
    }
  }

  // Only the one item may leave the panel's ranges.
  claim every it in result {
    it.way is :one_item(_) or is_in_ranges(comparison.lines, it.outcome.scenario)
  }

  // The page says that no way was found only if neither of these reverses the ranking.
  claim if result.is_empty() {
    not (nearest is some(found) and reverses(comparison, only(found.at, found.quantity)))
      and outlook(comparison)?.safety != some(:can_reverse)
  }

  var proposed = List<(Way, Scenario)>()
  if nearest is some(found) {
    proposed.push((:one_item(found), only(found.at, found.quantity)))
  }

  if outlook(comparison) is some(found) and found.safety == :can_reverse {
    if least_drift(comparison) is some(drift) {
      proposed.push((:drift(drift.percent), drift.outcome.scenario))
    }

    if fewest_items(comparison) is some(fewest) { proposed.push((:fewest_items, fewest.scenario)) }
    proposed.push((:worst_case, found.worst.scenario))
  }

  var listed = List<Reversal>()
  for (way, scenario) in proposed {
    if listed.any(earlier => earlier.outcome.scenario == scenario) { continue }
    if confirm(comparison, scenario) is some(outcome) { listed.push(Reversal { way, outcome }) }
  }

  listed
}

// Plays the job out many times, with each doubtful quantity drawn at random from its range.
import random
import ./comparison { Comparison, Line, Scenario, Totals }
import ./figures { Quantity }
import ./tender { Range }

pub const draw_count = 1000

// Turns an even chance from 0 to 1 into a quantity. The estimate is likeliest, and the likelihood
// falls in a straight line to each end of the range.
fn pick(line: Line, range: Range, chance: F64) -> Quantity {
  claim range.holds(result)

  (low, peak, high) = (F64(range.low), F64(line.estimate), F64(range.high))
  value = if chance * (high - low) < peak - low {
    low + (chance * (high - low) * (peak - low)).sqrt()
  } else {
    high - ((1.0 - chance) * (high - low) * (high - peak)).sqrt()
  }

  step = line.step else return range.low
  steps = (value / F64(step)).round().to_int() else panic("a range is finite")
  (step * steps).clamp(range.low, range.high)
}

// Both totals for each draw. The seed is fixed, so the same tender always gives the same answer.
pub fn draws(comparison: Comparison) -> List<Totals> {
  var rng = random.new(1)
  List.filled_by(draw_count, _ => {
    var scenario = Scenario()
    for line in comparison.lines {
      if line.range is some(range) { scenario[line.at] = pick(line, range, rng.float()) }
    }

    comparison.totals(scenario)
  })
}

// Sorts a bidder's leads into bars. Zero is always an edge, so no bar mixes wins with losses.
import ./axis { Axis, covering }

const bars_to_a_tick = 5

pub data Bar { from: F64, count: Int }
pub data Histogram { axis: Axis, bars: List<Bar>, tallest: Int }

pub fn histogram(leads: [F64]) -> Histogram {
  axis = covering(leads + [0.0], 8.0, 0.05)
  width = axis.tick / F64(bars_to_a_tick)
  first = (axis.from / width).round()
  size = (axis.ticks().size - 1) * bars_to_a_tick
  var bars = List.filled_by(size, at => Bar { from: (first + F64(at)) * width, count: 0 })
  for lead in leads {
    bars[((lead / width).floor() - first).to_int_clamped(0, size - 1)].count += 1
  }

  Histogram { axis, tallest: bars.map(bar => bar.count).max() else 0, bars }
}

test "a loss of a cent and a tie fall on opposite sides of zero" {
  bars = histogram([-0.01, 0.0, 0.5, 35.0, -5.0]).bars.filter(bar => bar.count > 0)
  expect bars.map(bar => (bar.from, bar.count)) == [(-5.0, 1), (-1.0, 1), (0.0, 2), (34.0, 1)]
}

// A chart's axis, which runs between round numbers. Floats only place things on the screen.

pub data Axis { from: F64, to: F64, tick: F64 }

// The axis that covers these values with about `ticks` ticks, each at least `finest` apart.
pub fn covering(values: [F64], ticks: F64, finest: F64) -> Axis {
  var low = values.first() else 0.0, high = low
  for value in values { (low, high) = (min(low, value), max(high, value)) }
  tick = round_up(max((high - low) / ticks, finest))
  from = (low / tick).floor() * tick
  Axis { from, to: max((high / tick).ceil() * tick, from + tick), tick }
}

// The next of 1, 2, 5, 10, 20 and so on.
fn round_up(size: F64) -> F64 {
  power = 10.0.pow(size.log10().floor())
  [1.0, 2.0, 5.0].map(it => it * power).first_where(it => it >= size) else (10.0 * power)
}

// How far along the axis a value is, from 0 to 100.
pub fn Axis.percent(self, value: F64) -> F64 { 100.0 * (value - @from) / (@to - @from) }

pub fn Axis.ticks(self) -> List<F64> {
  count = ((@to - @from) / @tick).round().to_int_clamped(1, 100)
  List.filled_by(count + 1, at => @from + F64(at) * @tick)
}

// A tick's label, such as 450, 2.5k or 12M.
pub fn short(value: F64) -> Text {
  (scaled, suffix) = if value >= 1e9 {
    (value / 1e9, "B")
  } else if value >= 1e6 {
    (value / 1e6, "M")
  } else if value >= 1e3 {
    (value / 1e3, "k")
  } else {
    (value, "")
  }

  digits = "{(scaled * 1000.0).round() / 1000.0}"
  "{digits.strip_suffix(".0") else digits}{suffix}"
}

expect covering([266.0, 590.0], 6.0, 1.0) == Axis { from: 200.0, to: 600.0, tick: 100.0 }
expect covering([-3.0, 7.0], 5.0, 1.0).ticks() == [-4.0, -2.0, 0.0, 2.0, 4.0, 6.0, 8.0]
expect covering([0.0, 0.0], 5.0, 1.0) == Axis { from: 0.0, to: 1.0, tick: 1.0 }
expect [short(450.0), short(0.25), short(12_500.0), short(2e6)] == ["450", "0.25", "12.5k", "2M"]

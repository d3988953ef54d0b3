test "each percentage is taken on the running total, in the order given" {
  expect Foot([:markup(20), :markup(10)]).total(1300_00) == 1716_00
  expect Foot([:fixed_discount(50), :markup(2.25)]).total(1300_00) == 1278_13
  expect Foot([:markup(2.25), :fixed_discount(50)]).total(1300_00) == 1279_25
  expect Foot([]).total(1300_00) == 1300_00
}

test "it's the discount that's rounded up, and not what's left" {
  expect Foot([:discount(10)]).total(1_05) == 94
}

test "a fixed discount stays the same, even on less work than it's worth" {
  expect Foot([:fixed_discount(50), :markup(10)]).total(20_00) == -33_00
}

test "the gain is exact for the longest foot, and each percentage has a cent of play" {
  expect Foot(List.filled(5, Charge.discount(99.99))).gain == 1
  foot = Foot([:markup(20), :fixed_discount(5), :markup(10)])
  expect (foot.gain, foot.play) == (fine_cent / 100 * 132, fine_cent / 100 * 210)
}

test "the largest products are compared to the last unit" {
  (large, gain) = (Crossed(10_000_000_000_000_000_000_000_000), Gain(32 * fine_cent))
  expect outweighs(large, gain, large, gain - 1) and not outweighs(large, gain - 1, large, gain)
  expect not outweighs(large / 2, gain, large, gain / 2)
  expect outweighs(large / 2, gain, large - 1, gain / 2)
}

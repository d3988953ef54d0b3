test "a line is rounded to the nearest cent, and half a cent rounds up" {
  expect Price { money: 18.50 }.cost(2400) == 44_400_00
  expect Price { money: 0.05 }.cost(0.1) == 1
  expect Price { money: 0.05 }.cost(0.099) == 0
  expect Price { money: 1.15 }.cost(0.5) == 58
}

test "a spread amount isn't rounded to a rate first" {
  price = Price { money: 100, per: 3 }
  expect price.rate() == 33_33
  expect price.cost(3) == 100_00
  expect price.cost(300) == 10_000_00
}

test "the largest figures don't overflow" {
  price = Price { money: 100_000_000_000, per: 0.001 }
  expect "{price.cost(max_quantity)}" == "1" + "0".repeat(25)
}

test percent_of {
  2.25, 1250_00 => 28_13
  2.25, 1249_99 => 28_12
  0, 1250_00    => 0
  10, -15       => -1
  10, -16       => -2
}

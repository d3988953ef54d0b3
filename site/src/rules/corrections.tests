import ./helpers { item, quote }

const sound = Quote { rate: 12, amount: 1200 }

test "each fault is told from the others" {
  expect fault(item(100, sound, sound), :a) is none
  expect fault(item(100, quote(12, 1200.01), sound), :a) == some(:slip)
  expect fault(item(100, quote(12, 1200.01), sound), :b) is none
  expect fault(item(100, Quote {}, sound), :a) == some(:blank)
  expect fault(item(100, Quote { amount: 1200 }, sound), :a) == some(:no_rate)
  expect fault(item(100, Quote { rate: 12 }, sound), :a) == some(:no_amount)
  expect fault(item(100, Quote { rate: 12, amount: 1080, quantity: 90 }, sound), :a)
    == some(:own_quantity)
}

test "a written zero is a price, but a zero beside an empty rate is a blank" {
  expect price(item(100, quote(0, 0), sound), :a, Policy {}) == some(Price { money: 0 })
  expect price(item(100, Quote { amount: 0 }, sound), :a, Policy {}) is none
}

test "a slip is corrected by whichever figure prevails" {
  slipped = item(100, quote(12, 120), sound)
  expect price(slipped, :a, Policy { slips: :rate })?.cost(200) == some(2400_00)
  expect price(slipped, :a, Policy { slips: :amount })?.cost(200) == some(240_00)
}

test "an amount is spread over the quantity that the bidder priced" {
  short = item(100, Quote { amount: 900, quantity: 90 }, sound)
  expect price(short, :a, Policy {})?.cost(100) == some(1000_00)
}

test "each rule for blanks proposes its own price" {
  blank = Item { ..item(100, Quote {}, quote(12, 1500)), engineer_rate: 9 }
  expect proposal(blank, :a, Policy {}) is none
  expect proposal(blank, :a, Policy { blanks: :included })?.price.rate() == some(0)
  expect proposal(blank, :a, Policy { blanks: :engineer })?.price.rate() == some(9_00)
  expect proposal(blank, :a, Policy { blanks: :rival })?.price.rate() == some(12_00)
  expect proposal(blank, :a, Policy { blanks: :rival, slips: :amount })?.price.rate() == some(15_00)
}

test "a rule with nothing to go on proposes nothing" {
  both_blank = item(100, Quote {}, Quote {})
  expect proposal(both_blank, :a, Policy { blanks: :rival }) is none
  expect proposal(both_blank, :a, Policy { blanks: :engineer }) is none
}

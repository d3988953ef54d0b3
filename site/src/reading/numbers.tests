import ../words/format

test "prices are read as they're usually written" {
  expect read_money(" $1,234.5 ") == some(1234.50)
  expect read_money("€ 12") == some(12)
  expect read_money(".5") == some(0.50)
  expect read_money("0.00") == some(0)
}

test "a dash or a word in place of a price is a blank, and not a zero" {
  expect read_money(each("", " ", "-", "$ -", "Included", "N/A", "nil")) is none
}

test "a doubtful price is refused" {
  typed = each("12,50", "1.234,50", "0,125", "1,2345", "12.500", "-5", "(5)", "1e3", ".", "12 50")
  expect read_money(typed) fails Unreadable { .. }
}

test "a figure past the limit is refused" {
  expect read_money(each("100000000000.01", "99999999999999999999999")) fails Unreadable { .. }
  expect read_quantity("1,000,000,000.001") fails Unreadable { .. }
  expect read_estimate("0") fails Unreadable { .. }
}

test "whatever the page writes reads back the same" (
  money: Money,
  quantity: Quantity,
  currency: Currency,
) {
  expect read_money(format.written(money, currency)) == some(money)
  expect read_quantity(format.quantity(quantity)) == quantity
}

test "a price is a figure, however it's written" (price: Money, currency: Currency) {
  expect is_figure("{price}") and is_figure(format.written(price, currency))
  expect is_figure(format.money(-price.units, currency))
}

test "a percentage is below 100, with two decimals at most" {
  expect ["99.99", "2.5 %", "0", "", "%", "nil"].map(it => read_percent(it))
    == [some(99.99), some(2.5), some(0), none, none, none]
  expect read_percent(each("100", "2.255%", "2,5", "-5%", "$5", "9".repeat(30))) fails Unreadable {
    ..,
  }
}

test "a discount is the same with any minus or brackets" {
  typed =
    each("140", "-140", "−140", "140-", "(140.00)", "-$140", "$-140", "($140)", "$ (140)", "- 140")
  expect read_money(unsigned(typed)) == some(140)
  expect read_percent(unsigned(each("-10%", "(10%)", "(10)%"))) == some(10)
}

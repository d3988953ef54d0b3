import ../words/format

test "prices are read as they're usually written" {
  expect read_money(" $1,234.5 ") == some(1234.50)
  expect read_money("€ 12") == some(12)
  expect read_money(".5") == some(0.50)
  expect read_money("0.00") == some(0)
}

test "a dash or a word in place of a price is a blank, and not a zero" {
  expect read_money(each("", " ", "-", "$ -", "Included", "N/A", "nil")) is none
}

test "a doubtful price is refused" {
  typed = each("12,50", "1.234,50", "0,125", "1,2345", "12.500", "-5", "(5)", "1e3", ".", "12 50")
  expect read_money(typed) fails Unreadable { .. }
}

test "a figure past the limit is refused" {
  expect read_money(each("100000000000.01", "99999999999999999999999")) fails Unreadable { .. }
  expect read_quantity("1,000,000,000.001") fails Unreadable { .. }
  expect read_estimate("0") fails Unreadable { .. }
}

test "whatever the page writes reads back the same" (
  money: Money,
  quantity: Quantity,
  currency: Currency,
) {
  expect read_money(format.written(money, currency)) == some(money)
  expect read_quantity(format.quantity(quantity)) == quantity
}

test "a price is a figure, however it's written" (price: Money, currency: Currency) {
  expect is_figure("{price}") and is_figure(format.written(price, currency))
  expect is_figure(format.money(-price.units, currency))
}

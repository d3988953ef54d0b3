// Reads a row that's been taken for a discount. It always comes off, so signs are passed over.
import ../rules/figures { Money, Price, Quantity }
import ../rules/tender { Offer, Percentage }
import ../rules/units { is_lump_sum, unit_key }
import ./cells { Cells, has_number }
import ./foot_names { has_numeral, mentions_percent }
import ./numbers { Unreadable, is_one, read_money, read_percent, read_quantity, unsigned }

const work_or_discount = "It has a quantity and a unit, so it could be either work or a discount. "
  + "If it's work, take the word “discount” out of its name. If it's a discount, write it as a "
  + "lump sum, with the unit “sum” and the quantity 1, or as a percentage, with the unit “%”."

const unread_percentage = "It's written as a percentage, but has none that can be read. Put the "
  + "percentage in plain figures with a % sign, such as 2.5%, under Rate. If it's a fixed amount, "
  + "take “%” or “per cent” out of the row. If there's no discount, delete the row."

pub const needs_a_figure = "A discount needs a percentage or an amount."

// The row comes to this much by its amount, and by its rate too, so no rule for slips could make it
// anything else. A row with no quantity is for one.
spec fn comes_to(cells: Cells, sum: Money) -> Bool fails Unreadable {
  (if read_money(unsigned(cells.amount)) is some(amount) { amount == sum })
    and if has_number(cells.rate) {
      read_money(unsigned(cells.rate)) is some(rate)
        and if has_number(cells.quantity) {
          Price { money: rate }.cost(read_quantity(unsigned(cells.quantity))) == sum.units
        } else {
          rate == sum
        }
    }
}

// The row is a percentage, a fixed amount, or else empty, which is none.
pub fn read_discount_row(written: Cells) -> Offer? {
  claim if succeeds and result is some(:fixed(sum)) { comes_to(written, sum) }

  // A discount with a % sign anywhere in its row is never frozen.
  claim if succeeds and result is some(:fixed(_)) {
    every cell in [
      written.code,
      written.description,
      written.unit,
      written.quantity,
      written.rate,
      written.amount,
    ] {
      not cell.has('%')
    }
  }

  cells = written.without_nominal_quantity()
  Cells { code, description, unit, quantity, .. } = cells

  // Work has a quantity and a unit. So may a discount, but only in % or as a lump sum, which is one
  // "sum" or the like, or such a unit beside a percentage.
  if has_number(quantity) and unit_key(unit) is not "" | "%" {
    is_whole = is_one(unsigned(quantity)) or cells.percentage_cell() is not none
    if not (is_lump_sum(unit, 1) and is_whole) { fail Unreadable { why: work_or_discount } }
  }

  // It's a percentage if it has one.
  percent = read_percent(unsigned(cells.percentage() else ""))
  amount = read_money(unsigned(cells.amount))
  if percent is some(given) { return :percentage(Percentage { percent: given, amount }) }

  // Otherwise it's fixed at its amount. The rate stands in for a missing one, if it's for one unit.
  sum = if amount is none { read_money(unsigned(cells.rate)) } else { amount }
  if amount is none
      and sum is not none
      and not quantity.is_empty()
      and read_quantity(quantity) != 1 {
    fail Unreadable { why: needs_a_figure }
  }

  // But one that speaks of a percentage is never fixed, and is empty only if it has no figure. A
  // lump sum has its quantity of 1 even when the bidder leaves it empty.
  if [code, description, unit, quantity, cells.rate, cells.amount].any(mentions_percent) {
    has_quantity = has_numeral(quantity) and not (is_lump_sum(unit, 1) and is_one(quantity))
    if sum is not none or has_quantity or has_numeral(cells.name().description) {
      fail Unreadable { why: unread_percentage }
    }
  }

  // The tender keeps one figure for a fixed discount, so a slip in it couldn't be settled later.
  fixed = try sum
  if has_number(cells.rate) {
    rate = read_money(unsigned(cells.rate)) else panic("it has a digit")
    count: Quantity = if has_number(quantity) { read_quantity(unsigned(quantity)) } else { 1 }
    if Price { money: rate }.cost(count) != fixed.units { fail rate_differs(cells, count) }
  }

  :fixed(fixed)
}

fn rate_differs(cells: Cells, count: Quantity) -> Unreadable {
  counted = if count == 1 { "" } else { " on a quantity of {cells.quantity}" }
  Unreadable {
    why: "Its rate is “{cells.rate}”{counted}, but its amount is “{cells.amount}”. Put the sum that the bidder meant under both Rate and Amount, with a quantity of 1. If the rate is a percentage, give it a % sign.",
  }
}

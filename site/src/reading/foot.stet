// Reads the rows below a bid's last item: its markups, its discount and its tax.
import ../rules/figures { Cents, Money, Percent, Price, Quantity }
import ../rules/tender { Name, Offer, Percentage }
import ../rules/units
import ../rules/written { Written }
import ./cells { Cells, has_number }
import ./foot_names {
  check_markup_name, has_numeral, mentions_percent, names_a_discount, names_a_sum, names_a_tax,
  percentage_in, percentages_in, without_percentage,
}
import ./numbers { Unreadable, is_signed, read_money, read_percent, read_quantity, unsigned }
import ./row_kind { RowKind }

// A row that adds up others. `row` is its position below the headings.
pub data Sum { label: Text, amount: Money, items_above: Int, row: Int }

// What a row was taken for. A markup or a discount that was left empty has none.
pub type Role =
  | heading
  | sum(Sum)
  | sum_below_tax
  | markup(Name, Percentage?)
  | discount(Name, Offer?)
  | tax

pub fn Role.kind(self) -> RowKind {
  match self {
    :heading => :heading
    :sum(_) | :sum_below_tax => :sum
    :markup(_, _) => :markup
    :discount(_, _) => :discount
    :tax => :tax
  }
}

pub data FootLine { label: Text, role: Role }

fn percent_in(cells: Cells, kind: RowKind) -> Percent? {
  typed = cells.percentage_cell() else try percentage_in(cells.name().description)
  read_percent(if kind == :discount { unsigned(typed) } else { typed })
}

// A spreadsheet works out an amount of 0.00 beside an empty percentage, so that's a blank too.
pub fn markup_quote(percent: Percent?, amount: Money?) -> Percentage? {
  claim if succeeds {
    result == percent.map(given => Percentage { percent: given, amount })
  }

  claim fails == (percent is none and amount is some(written) and written > 0)

  if percent is some(given) { return Percentage { percent: given, amount } }
  if (amount else 0) > 0 {
    fail Unreadable {
      why: "A markup with an amount needs a percentage. Give it one, such as 1%, or clear the amount.",
    }
  }

  none
}

pub fn discount_offer(percent: Percent?, amount: Money?) -> Offer? {
  if percent is some(given) {
    :percentage(Percentage { percent: given, amount })
  } else {
    :fixed(try amount)
  }
}

// A lump sum's rate is its amount, so a discount that's written only there isn't lost.
fn lump_discount(cells: Cells) -> Offer? {
  rate = try read_money(unsigned(cells.rate))
  if not cells.quantity.is_empty() and read_quantity(cells.quantity) != 1 {
    fail Unreadable { why: "A discount needs a percentage or an amount." }
  }

  :fixed(rate)
}

// The tender keeps one figure for a fixed discount, so a slip in it couldn't be settled later.
fn check_rate(cells: Cells, sum: Money) {
  if not has_number(cells.rate) { return }
  rate = read_money(unsigned(cells.rate)) else panic("it has a digit")
  quantity: Quantity = if has_number(cells.quantity) {
    read_quantity(unsigned(cells.quantity))
  } else {
    1
  }

  if Price { money: rate }.cost(quantity) == sum.units { return }
  counted = if quantity == 1 { "" } else { " on a quantity of {cells.quantity}" }
  fail Unreadable {
    why: "Its rate is “{cells.rate}”{counted}, but its amount is “{cells.amount}”. Put the sum that the bidder meant under both Rate and Amount, with a quantity of 1. If the rate is a percentage, give it a % sign.",
  }
}

fn is_one(quantity: Str) -> Bool {
  (read_quantity(quantity) == 1) catch _ { false }
}

fn is_in_percent(cells: Cells) -> Bool {
  [cells.code, cells.description, cells.unit, cells.quantity, cells.rate, cells.amount].any(
    mentions_percent
  )
}

// A lump sum has its quantity of 1 even when the bidder leaves it empty.
fn has_figure_besides_prices(cells: Cells) -> Bool {
  is_lump_sum = units.step(cells.unit, 1) is none and is_one(cells.quantity)
  has_numeral(cells.name().description) or (has_numeral(cells.quantity) and not is_lump_sum)
}

const unread_percentage = "It's written as a percentage, but has none that can be read. Put the "
  + "percentage in plain figures with a % sign, such as 2.5%, under Rate. If it's a fixed amount, "
  + "take “%” or “per cent” out of the row. If there's no discount, delete the row."

fn discount_in_row(cells: Cells) -> Offer? {
  written = discount_offer(percent_in(cells, :discount), read_money(unsigned(cells.amount)))
  if written is some(:percentage(_)) { return written }
  offer = if written is none { lump_discount(cells) } else { written }
  if is_in_percent(cells) and (offer is not none or has_figure_besides_prices(cells)) {
    fail Unreadable { why: unread_percentage }
  }

  if offer is some(:fixed(sum)) { check_rate(cells, sum) }
  offer
}

// Work has a quantity and a unit. So may a discount, but only as a percentage or a lump sum.
fn could_be_work(cells: Cells) -> Bool {
  if not has_number(cells.quantity) or units.unit_key(cells.unit) is "" | "%" { return false }
  if units.step(cells.unit, 1) is not none { return true }

  // A unit such as "item" is a lump sum only if there's one of it.
  not is_one(unsigned(cells.quantity)) and cells.percentage_cell() is none
}

const work_or_discount = "It has a quantity and a unit, so it could be either work or a discount. "
  + "If it's work, take the word “discount” out of its name. If it's a discount, write it as a "
  + "lump sum, with the unit “sum” and the quantity 1, or as a percentage, with the unit “%”."

// The row comes to this much by its amount, and by its rate too, so no rule for slips could make it
// anything else. A row with no quantity is for one.
spec fn comes_to(cells: Cells, sum: Money) -> Bool fails Unreadable {
  (if read_money(unsigned(cells.amount)) is some(amount) { amount == sum })
    and if has_number(cells.rate) {
      read_money(unsigned(cells.rate)) is some(rate)
        and if has_number(cells.quantity) {
          Price { money: rate }.cost(read_quantity(unsigned(cells.quantity))) == sum.units
        } else {
          rate == sum
        }
    }
}

pub fn read_foot_row(cells: Cells, kind: RowKind) -> FootLine {
  claim if succeeds { result.label == cells.label() and result.role.kind() == kind }

  claim if succeeds and result.role is :discount(_, some(:fixed(sum))) { comes_to(cells, sum) }

  // A discount with a % sign anywhere in its row is never frozen.
  claim if succeeds and result.role is :discount(_, some(:fixed(_))) {
    every cell in [
      cells.code,
      cells.description,
      cells.unit,
      cells.quantity,
      cells.rate,
      cells.amount,
    ] {
      not cell.has('%')
    }
  }

  if kind == :discount and could_be_work(cells) { fail Unreadable { why: work_or_discount } }
  if kind == :markup { check_markup_name(cells.label()) }
  written = cells.name()
  if written.description.is_empty() { fail Unreadable { why: "It has no description." } }
  description = without_percentage(written.description)
  name = Name {
    ..written,
    description: if description.is_empty() { "Markup" } else { description },
  }

  // A bid form may give such a row a quantity of 1 before anyone has priced it.
  has_nominal_quantity = cells.unit == "%" and is_one(cells.quantity)
  row = if has_nominal_quantity { Cells { ..cells, quantity: "" } } else { cells }
  role: Role = match kind {
    :tax => :tax
    :markup => :markup(name, markup_quote(percent_in(row, kind), read_money(row.amount)))
    :discount => :discount(name, discount_in_row(row))
    :heading | :sum | :item => panic("it isn't a row of the foot")
  }

  FootLine { label: cells.label(), role }
}

fn refusal(line: FootLine, why: Str) -> Unreadable {
  Unreadable { why: "In the row “{line.label}”: {why}" }
}

// `rows` are those between an item and the one before it.
pub fn check_above_item(rows: [FootLine]) {
  claim succeeds == rows.all(line => not line.role.kind().is_foot_only)

  for line in rows {
    kind = line.role.kind()
    if kind.is_foot_only {
      fail refusal(line, "It's {kind.noun}, so it has to come after the last item.")
    }
  }
}

pub fn check_order(rows: [FootLine]) {
  claim succeeds == every at, line in rows {
    every earlier in rows[..at] {
      not (earlier.role == :tax and line.role.kind() is :markup | :discount)
        and not (earlier.role is :discount(_, _) and line.role is :discount(_, _))
    }
  }

  for at, line in rows {
    kind = line.role.kind()
    if kind is :markup | :discount and rows[..at].any(it => it.role == :tax) {
      fail refusal(line, "It's {kind.noun}, so it has to come before the tax.")
    }

    if kind == :discount and rows[..at].any(it => it.role is :discount(_, _)) {
      fail refusal(line, "A bid can have only one discount.")
    }
  }
}

pub const too_large_a_discount = "The discount is larger than the amounts above it."

// `items` is the sum of the items' amounts.
pub fn check_fixed_discount(rows: [FootLine], items: Cents) {
  var above = items
  for line in rows {
    match line.role {
      :markup(_, some(given)) => above += Written.markup(given).cents()
      :discount(_, some(:fixed(amount))) if amount.units > above =>
        fail refusal(line, too_large_a_discount)
      else => {}
    }
  }
}

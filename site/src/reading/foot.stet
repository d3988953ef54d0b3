// Reads the rows below a bid's last item: its markups, its discount and its tax.
import ../rules/figures { Cents, Money, Percent }
import ../rules/tender { Name, Offer, Percentage }
import ../rules/written { Written }
import ./cells { Cells }
import ./discount { read_discount_row }
import ./foot_names { check_markup_name, without_percentage }
import ./numbers { Unreadable, read_money, read_percent }
import ./row_kind { RowKind }

// A row that adds up others. `row` is its position below the headings.
pub data Sum { label: Text, amount: Money, items_above: Int, row: Int }

// What a row was taken for. A markup or a discount that was left empty has none.
pub type Role =
  | heading
  | sum(Sum)
  | sum_below_tax
  | markup(Name, Percentage?)
  | discount(Name, Offer?)
  | tax

pub fn Role.kind(self) -> RowKind {
  match self {
    :heading => :heading
    :sum(_) | :sum_below_tax => :sum
    :markup(_, _) => :markup
    :discount(_, _) => :discount
    :tax => :tax
  }
}

pub data FootLine { label: Text, role: Role }

// A spreadsheet works out an amount of 0.00 beside an empty percentage, so that's a blank too.
pub fn markup_quote(percent: Percent?, amount: Money?) -> Percentage? {
  claim if succeeds {
    result == percent.map(given => Percentage { percent: given, amount })
  }

  claim fails == (percent is none and amount is some(written) and written > 0)

  if percent is some(given) { return Percentage { percent: given, amount } }
  if (amount else 0) > 0 {
    fail Unreadable {
      why: "A markup with an amount needs a percentage. Give it one, such as 1%, or clear the amount.",
    }
  }

  none
}

fn read_markup_row(cells: Cells) -> Percentage? {
  percent = read_percent(cells.without_nominal_quantity().percentage() else "")
  markup_quote(percent, read_money(cells.amount))
}

pub fn read_foot_row(cells: Cells, kind: RowKind) -> FootLine {
  claim if succeeds { result.label == cells.label() and result.role.kind() == kind }

  claim if succeeds and result.role is :discount(_, offer) { offer == read_discount_row(cells) }

  if kind == :markup { check_markup_name(cells.label()) }
  written = cells.name()
  if written.description.is_empty() { fail Unreadable { why: "It has no description." } }
  description = without_percentage(written.description)
  name = Name {
    ..written,
    description: if description.is_empty() { "Markup" } else { description },
  }

  role: Role = match kind {
    :tax => :tax
    :markup => :markup(name, read_markup_row(cells))
    :discount => :discount(name, read_discount_row(cells))
    :heading | :sum | :item => panic("it isn't a row of the foot")
  }

  FootLine { label: cells.label(), role }
}

fn refusal(line: FootLine, why: Str) -> Unreadable {
  Unreadable { why: "In the row “{line.label}”: {why}" }
}

// `rows` are those between an item and the one before it.
pub fn check_above_item(rows: [FootLine]) {
  claim succeeds == rows.all(line => not line.role.kind().is_foot_only)

  for line in rows {
    kind = line.role.kind()
    if kind.is_foot_only {
      fail refusal(line, "It's {kind.noun}, so it has to come after the last item.")
    }
  }
}

pub fn check_order(rows: [FootLine]) {
  claim succeeds == every at, line in rows {
    every earlier in rows[..at] {
      not (earlier.role == :tax and line.role.kind() is :markup | :discount)
        and not (earlier.role is :discount(_, _) and line.role is :discount(_, _))
    }
  }

  for at, line in rows {
    kind = line.role.kind()
    if kind is :markup | :discount and rows[..at].any(it => it.role == :tax) {
      fail refusal(line, "It's {kind.noun}, so it has to come before the tax.")
    }

    if kind == :discount and rows[..at].any(it => it.role is :discount(_, _)) {
      fail refusal(line, "A bid can have only one discount.")
    }
  }
}

pub const too_large_a_discount = "The discount is larger than the amounts above it."

// `items` is the sum of the items' amounts.
pub fn check_fixed_discount(rows: [FootLine], items: Cents) {
  var above = items
  for line in rows {
    match line.role {
      :markup(_, some(given)) => above += Written.markup(given).cents()
      :discount(_, some(:fixed(amount))) if amount.units > above =>
        fail refusal(line, too_large_a_discount)
      else => {}
    }
  }
}

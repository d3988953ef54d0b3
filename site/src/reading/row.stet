// Reads the figures of one row, in the way that its kind calls for.
import ../rules/figures { Estimate, Money, Percent }
import ../rules/tender { Name, Offer, Percentage }
import ../rules/units { is_lump_sum }
import ./cells { Cells }
import ./discount { read_discount_row }
import ./doubtful_names { check_name }
import ./foot_names { check_markup_name, without_percentage }
import ./numbers { Unreadable, has_digit, read_estimate, read_money, read_percent }
import ./row_kind { RowKind, kind_of }

pub data SheetItem {
  code: Text,
  description: Text,
  unit: Text,
  quantity: Estimate,
  rate: Money?,
  amount: Money?,
}

pub fn SheetItem.label(self) -> Text { "{@code} {@description}".trim() }

// What was read from a row of each kind. A markup or a discount that was left empty has none.
pub type Content =
  | heading
  | sum(Money)
  | item(SheetItem)
  | markup(Name, Percentage?)
  | discount(Name, Offer?)
  | tax

pub fn Content.kind(self) -> RowKind {
  match self {
    :heading => :heading
    :sum(_) => :sum
    :item(_) => :item
    :markup(_, _) => :markup
    :discount(_, _) => :discount
    :tax => :tax
  }
}

// `at` is the row's position below the headings, and `label` is what the panel is told it's called.
pub data Row { at: Int, label: Text, content: Content }

pub fn read_content(cells: Cells) -> Content {
  claim if succeeds { result.kind() == kind_of(cells) }
  claim if succeeds and result is :discount(_, offer) { offer == read_discount_row(cells) }
  claim if succeeds and result is :item(item) {
    (item.code, item.description) == (cells.code, cells.description)
      and (item.rate is not none) == has_digit(cells.rate)
      and (item.amount is not none) == has_digit(cells.amount)
  }

  kind = kind_of(cells)

  // A price that can't be read is reported before a doubtful name. A markup, a discount or tax may
  // have a sign in those cells, so its figures aren't read as prices.
  rate = if kind.is_foot_only { none } else { read_money(cells.rate) }
  amount = if kind.is_foot_only { none } else { read_money(cells.amount) }
  check_name(cells, kind)
  match kind {
    :heading => :heading
    :sum => :sum(amount else panic("a sum has an amount"))
    :item => :item(read_item(cells, rate, amount))
    :markup => :markup(markup_name(cells), read_markup_row(cells))
    :discount => :discount(plain_name(cells), read_discount_row(cells))
    :tax => :tax
  }
}

const no_description = Unreadable { why: "It has no description." }

fn read_item(cells: Cells, rate: Money?, amount: Money?) -> SheetItem {
  Cells { code, description, unit, .. } = cells
  if description.is_empty() { fail no_description }
  needs_no_quantity = cells.quantity.is_empty() and is_lump_sum(unit, 1)
  quantity: Estimate = if needs_no_quantity { 1 } else { read_estimate(cells.quantity) }
  SheetItem { code, description, unit, quantity, rate, amount }
}

// The name without its percentage, which is one bidder's own. A markup may have had nothing else.
fn plain_name(cells: Cells) -> Name {
  written = cells.name()
  if written.description.is_empty() { fail no_description }
  description = without_percentage(written.description)
  Name { ..written, description: if description.is_empty() { "Markup" } else { description } }
}

fn markup_name(cells: Cells) -> Name {
  check_markup_name(cells.label())
  plain_name(cells)
}

fn read_markup_row(cells: Cells) -> Percentage? {
  percent = read_percent(cells.without_nominal_quantity().percentage() else "")
  markup_quote(percent, read_money(cells.amount))
}

// A spreadsheet works out an amount of 0.00 beside an empty percentage, so that's a blank too.
pub fn markup_quote(percent: Percent?, amount: Money?) -> Percentage? {
  claim if succeeds {
    result == percent.map(given => Percentage { percent: given, amount })
  }

  claim fails == (percent is none and amount is some(written) and written > 0)

  if percent is some(given) { return Percentage { percent: given, amount } }
  if (amount else 0) > 0 {
    fail Unreadable {
      why: "A markup with an amount needs a percentage. Give it one, such as 1%, or clear the amount.",
    }
  }

  none
}

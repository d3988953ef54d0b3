// A sheet's foot is every row below its last item. This finds it and the sheet's total, and checks
// that its markups, its discount and its tax are where they can be priced.
import ../rules/figures { Cents, Money }
import ../rules/tender { Name }
import ../rules/written { Written }
import ./foot_names { grand_totals, letters }
import ./numbers { Unreadable }
import ./row { Row }

// A row that adds up others. `at` is its position below the headings.
pub data Sum { at: Int, label: Text, amount: Money }

// The total and the subtotals may stand above the last item too. A sum below tax is neither.
pub data SheetFoot { rows: List<Row> = [], total: Sum? = none, subtotals: List<Sum> = [] }

pub fn SheetFoot.markup_names(self) -> List<Name> {
  @rows.filter_map(row => if row.content is :markup(name, _) { some(name) } else { none })
}

// A plain "Total" is the bid's only if there's no other, since each section may have one.
fn is_grand_total(label: Str, sums: [Sum]) -> Bool {
  grand_totals.has(letters(label))
    or (letters(label) == "total" and sums.count(it => letters(it.label) == "total") == 1)
}

// No list of wordings is complete, so a total that isn't known by its name is known by its place.
// A last sum that has items between it and the one before may be just the last section's.
fn find_total(sums: [Sum], last_item: Int) -> Sum? {
  if sums.last_where(it => is_grand_total(it.label, sums)) is some(named) { return named }
  match sums {
    [only] if only.at > last_item => only
    [.., previous, last] if previous.at > last_item => last
    else => none
  }
}

fn sum_in(row: Row) -> Sum? {
  :sum(amount) = row.content else return none
  Sum { at: row.at, label: row.label, amount }
}

// No markup, discount or tax is above an item.
pub spec fn has_foot_last(rows: [Row]) -> Bool {
  every at, row in rows {
    if row.content is :item(_) {
      every above in rows[..at] { not above.content.kind().is_foot_only }
    }
  }
}

// `rows` are all that are below the headings.
pub fn foot_of(rows: [Row]) -> SheetFoot {
  claim if has_foot_last(rows) {
    every row in rows {
      if row.content.kind().is_foot_only { result.rows.has(row) }
    }
  }

  last_item = rows.find_last_where(row => row.content is :item(_)) else -1
  last_charge = rows.find_last_where(row => row.content.kind() is :markup | :discount) else -1
  tax = rows.find_where(row => row.content is :tax) else rows.size
  sums = rows[..tax].filter_map(sum_in)

  // No sum above a markup or a discount can be the total.
  total = find_total(sums.filter(sum => sum.at > last_charge), last_item)
  SheetFoot {
    rows: rows[last_item + 1..].filter(
      row => not (row.content is :heading and row.label.is_empty())
    ),
    total,
    subtotals: sums.filter(sum => total?.at != some(sum.at)),
  }
}

fn refusal(row: Row, why: Str) -> Unreadable {
  Unreadable { why: "In the row “{row.label}”: {why}" }
}

// `rows` are those between an item and the one before it.
pub fn check_above_item(rows: [Row]) {
  claim succeeds == rows.all(row => not row.content.kind().is_foot_only)

  for row in rows {
    kind = row.content.kind()
    if kind.is_foot_only {
      fail refusal(row, "It's {kind.noun}, so it has to come after the last item.")
    }
  }
}

pub fn check_order(rows: [Row]) {
  claim succeeds == every at, row in rows {
    every earlier in rows[..at] {
      not (earlier.content == :tax and row.content.kind() is :markup | :discount)
        and not (earlier.content is :discount(_, _) and row.content is :discount(_, _))
    }
  }

  for at, row in rows {
    kind = row.content.kind()
    if kind is :markup | :discount and rows[..at].any(it => it.content == :tax) {
      fail refusal(row, "It's {kind.noun}, so it has to come before the tax.")
    }

    if kind == :discount and rows[..at].any(it => it.content is :discount(_, _)) {
      fail refusal(row, "A bid can have only one discount.")
    }
  }
}

pub const too_large_a_discount = "The discount is larger than the amounts above it."

// `items` is the sum of the items' amounts.
pub fn check_fixed_discount(rows: [Row], items: Cents) {
  var above = items
  for row in rows {
    match row.content {
      :markup(_, some(given)) => above += Written.markup(given).cents()
      :discount(_, some(:fixed(amount))) if amount.units > above =>
        fail refusal(row, too_large_a_discount)
      else => {}
    }
  }
}

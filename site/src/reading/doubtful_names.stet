// Refuses a row whose name leaves it unclear what kind of row it is.
import ./cells { Cells }
import ./foot_names {
  has_numeral, is_total_of_discount_or_tax, leads_with_discount, mentions_percent,
}
import ./numbers { Unreadable }
import ./row_kind { RowKind, kind_before_qualifier }

const name_it_plainly = "Name it for just what it is, such as “Total”, “Discount 10%”, “Overheads "
  + "10%” or “VAT”. If it's work, leave that word out."

const which_total = "It could be either the bid's total or the sum of its discount or tax. If it's "
  + "the bid's, call it just “Total”. Otherwise, take “Total” out of its name."

const lost_discount =
  "It looks like a discount with a percentage, but it's laid out as a heading or "
    + "a sum. If it's a discount, put its percentage, such as 2.5%, under Rate. Otherwise, take the "
    + "word “discount” out of its name."

// `kind` is what the row is taken for.
pub fn check_name(cells: Cells, kind: RowKind) {
  // Work that has a unit, a quantity or a rate is an item whatever else its name says.
  if kind == :item and not cells.is_bare() { return }

  // "Discount on total" is no total, but "Tender sum after discount" is no discount either.
  if kind_before_qualifier(cells) is some((plain_kind, qualifier)) and plain_kind != kind {
    fail Unreadable {
      why: "Its name has a word for a sum, a discount or tax after “{qualifier}”, so it isn't clear what the row is. {name_it_plainly}",
    }
  }

  (label, name) = (cells.label(), cells.name().description)
  if kind == :sum and is_total_of_discount_or_tax(name) { fail Unreadable { why: which_total } }
  leaves_out_a_figure = kind == :sum or (kind == :heading and has_numeral(name))
  if leaves_out_a_figure and leads_with_discount(label) and mentions_percent(label) {
    fail Unreadable { why: lost_discount }
  }
}

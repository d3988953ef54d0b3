// Decides what kind of row this is, from its name and from which of its cells are filled in. No
// figure has been read yet, since the kind says how to read them.
import ./cells { Cells, has_number }
import ./foot_names { cut_at_qualifier, names_a_discount, names_a_sum, names_a_tax, percentages_in }
import ./numbers { is_signed }

// Some kinds can come only in the foot, which is all that's below the last item.
pub table RowKind | noun: Str    | is_foot_only: Bool {
  heading         | "a heading"  | false
  sum             | "a sum"      | false
  item            | "an item"    | false
  markup          | "a markup"   | true
  discount        | "a discount" | true
  tax             | "tax"        | true
}

// Only `words` is searched for a word that means a sum, a discount or tax. The rest of the name
// still counts for its percentage.
fn kind_by(words: Str, cells: Cells) -> RowKind {
  if cells.is_bare() {
    if not has_number(cells.amount) { return :heading }

    // No sum is negative, so "Discount on total" is a discount if its amount has a sign.
    if not is_signed(cells.amount)
        and names_a_sum(words)
        and not cells.label().lower_ascii().contains("% of") {
      return :sum
    }
  }

  if names_a_discount(words) { return :discount }
  is_unmeasured = cells.unit.is_empty() and (cells.quantity.is_empty() or cells.quantity.has('%'))
  if cells.unit != "%" and not is_unmeasured { return :item }
  if names_a_tax(words) { return :tax }
  has_percentage = cells.unit == "%"
    or cells.percentage_cell() is not none
    or not percentages_in(cells.name().description).is_empty()
  if has_percentage { :markup } else { :item }
}

pub fn kind_of(cells: Cells) -> RowKind { kind_by(cells.label(), cells) }

// If the row's name has a qualifier, such as "on" or "after", this is that word, and the kind that
// the row would be without the words that follow it.
pub fn kind_before_qualifier(cells: Cells) -> (RowKind, Text)? {
  (subject, qualifier) = try cut_at_qualifier(cells.label())
  (kind_by(subject, cells), qualifier)
}

// Refuses a row whose name leaves it unclear what kind of row it is.
import ./foot { Cells, is_sum, kind_of, written_name }
import ./foot_names { cut_at_qualifier, is_total_of_discount_or_tax }
import ./numbers { Unreadable }

const name_it_plainly = "Name it for just what it is, such as “Total”, “Discount 10%”, “Overheads "
  + "10%” or “VAT”. If it's work, leave that word out."

const which_total = "It could be either the bid's total or the sum of its discount or tax. If it's "
  + "the bid's, call it just “Total”. Otherwise, take “Total” out of its name."

pub fn check_kind(cells: Cells) {
  label = cells.label()

  // "Discount on total" is no total, but "Tender sum after discount" is no discount either.
  if cut_at_qualifier(label) is some((subject, qualifier))
      and (is_sum(cells, subject) != is_sum(cells, label)
        or kind_of(cells, subject) != kind_of(cells, label)) {
    fail Unreadable {
      why: "Its name has a word for a sum, a discount or tax after “{qualifier}”, so it isn't clear what the row is. {name_it_plainly}",
    }
  }

  if is_sum(cells, label) and is_total_of_discount_or_tax(written_name(cells).description) {
    fail Unreadable { why: which_total }
  }
}

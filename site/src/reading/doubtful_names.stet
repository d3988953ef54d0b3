// Refuses a row whose name leaves it unclear what kind of row it is.
import ./foot { Cells, is_heading, is_sum, kind_of, written_name }
import ./foot_names {
  cut_at_qualifier, has_numeral, is_total_of_discount_or_tax, leads_with_discount, mentions_percent,
}
import ./numbers { Unreadable }

const name_it_plainly = "Name it for just what it is, such as “Total”, “Discount 10%”, “Overheads "
  + "10%” or “VAT”. If it's work, leave that word out."

const which_total = "It could be either the bid's total or the sum of its discount or tax. If it's "
  + "the bid's, call it just “Total”. Otherwise, take “Total” out of its name."

const lost_discount =
  "It looks like a discount with a percentage, but it's laid out as a heading or "
    + "a sum. If it's a discount, put its percentage, such as 2.5%, under Rate. Otherwise, take the "
    + "word “discount” out of its name."

pub fn check_kind(cells: Cells) {
  (label, name) = (cells.label(), written_name(cells).description)

  // "Discount on total" is no total, but "Tender sum after discount" is no discount either.
  if cut_at_qualifier(label) is some((subject, qualifier))
      and (is_sum(cells, subject) != is_sum(cells, label)
        or kind_of(cells, subject) != kind_of(cells, label)) {
    fail Unreadable {
      why: "Its name has a word for a sum, a discount or tax after “{qualifier}”, so it isn't clear what the row is. {name_it_plainly}",
    }
  }

  if is_sum(cells, label) and is_total_of_discount_or_tax(name) {
    fail Unreadable { why: which_total }
  }

  leaves_out_a_figure = is_sum(cells, label) or (is_heading(cells) and has_numeral(name))
  if leaves_out_a_figure and leads_with_discount(label) and mentions_percent(label) {
    fail Unreadable { why: lost_discount }
  }
}

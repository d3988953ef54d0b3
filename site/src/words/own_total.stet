// The question that asks a bidder to accept their corrected total.
import ../rules/audit { Start }
import ../rules/confidence { OwnRow }
import ../rules/figures { Cents }
import ../rules/own_total { OwnTotal }
import ../rules/tender { Currency, SlipRule }
import ./findings { slip_rule }
import ./format

fn as_written(start: Start, currency: Currency) -> Text {
  sum = format.money(start.cents(), currency)
  match start {
    :submitted(_) => "You submitted a total of {sum} before tax."
    :summed(_) => "Your bid states no total before tax, and its amounts add up to {sum}."
  }
}

table counting(markups: Int, has_discount: Bool) -> Str {
  0 | false => ""
  0 | true  => " with your discount,"
  1 | false => " with your markup,"
  1 | true  => " with your markup and discount,"
  _ | false => " with your markups,"
  _ | true  => " with your markups and discount,"
}

fn changed_by(change: Cents, currency: Currency) -> Text {
  if change == 0 { return "unchanged" }
  "{format.money(change.abs(), currency)} {if change > 0 { "more" } else { "less" }}"
}

const no_total = "Your bid leaves a price blank, so this letter can't give your corrected total. "
  + "You will be asked separately to accept it in writing."

pub fn acceptance(own: OwnTotal, slips: SlipRule, foot: [OwnRow], currency: Currency) -> Text {
  var text = as_written(own.start, currency)
  text.add(" Where a rate and its amount disagree, {slip_rule(slips).lower_ascii()}.")
  corrected = own.corrected else return "{text} {no_total}"
  if foot.any(row => row.written.percentage() is not none) {
    text.add(" Each percentage is taken afresh on the corrected amounts above it.")
  }

  counted = counting(
    foot.count(row => row.written is :markup(_)),
    foot.any(row => row.written is :discount(_)),
  )
  total = format.money(corrected.total, currency)
  "{text} On the scheduled quantities,{counted} your corrected total for the work that you priced "
    + "is {total} before tax, which is {changed_by(corrected.change, currency)}. "
    + "Please confirm in writing that you accept this total."
}

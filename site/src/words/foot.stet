// The rows at the foot of a bid, in words.
import ../reading/foot { Role, Sum }
import ../rules/charges { Charge }
import ../rules/tender { Currency }
import ./format

// `total` is the row that was taken as that sheet's total.
pub fn taken_for(role: Role, total: Sum?, currency: Currency) -> Text {
  match role {
    :heading => "a heading, with no unit, quantity or price"
    :sum(sum) => if total == sum { "the total" } else { "a subtotal" }
    :sum_below_tax => "a sum below tax, left out"
    :tax => "tax, left out"
    :markup(_, none) => "a markup, left blank"
    :markup(_, some(given)) => "a markup of {format.percentage(given.percent)}"
    :discount(_, none) => "an empty discount, left out"
    :discount(_, some(:percentage(given))) => "a discount of {format.percentage(given.percent)}"
    :discount(_, some(:fixed(amount))) => "a fixed discount of {format.written(amount, currency)}"
  }
}

pub fn terms(charge: Charge) -> Text {
  match charge {
    :markup(percent) => format.percentage(percent)
    :discount(percent) => "{format.percentage(percent)} off"
    :fixed_discount(_) => "Fixed"
  }
}

// The rows at the foot of a bid, in words.
import ../reading/foot { SheetFoot }
import ../reading/row { Row }
import ../rules/charges { Charge }
import ../rules/tender { Currency }
import ./format

pub fn taken_for(row: Row, foot: SheetFoot, currency: Currency) -> Text {
  match row.content {
    :heading => "a heading, with no unit, quantity or price"
    :sum(_) if foot.total?.at == some(row.at) => "the total"
    :sum(_) if foot.subtotals.any(sum => sum.at == row.at) => "a subtotal"
    :sum(_) => "a sum below tax, left out"
    :item(_) => "an item"
    :tax => "tax, left out"
    :markup(_, none) => "a markup, left blank"
    :markup(_, some(given)) => "a markup of {format.percentage(given.percent)}"
    :discount(_, none) => "an empty discount, left out"
    :discount(_, some(:percentage(given))) => "a discount of {format.percentage(given.percent)}"
    :discount(_, some(:fixed(amount))) => "a fixed discount of {format.written(amount, currency)}"
  }
}

pub fn terms(charge: Charge) -> Text {
  match charge {
    :markup(percent) => format.percentage(percent)
    :discount(percent) => "{format.percentage(percent)} off"
    :fixed_discount(_) => "Fixed"
  }
}

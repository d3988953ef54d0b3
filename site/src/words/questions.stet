// Questions to put to each bidder. Bids are confidential, so a question quotes only that bidder's
// own figures and the schedule, and never the other bid or the engineer's rates.
import ../rules/findings { Finding, findings }
import ../rules/high_rates { HighRate, high_rates }
import ../rules/tender { Item, Side, Tender }
import ./findings as described
import ./format

pub data Question { subject: Text, text: Text }

fn request(finding: Finding) -> Str {
  match finding.place {
    :line(_, :blank) =>
      "Was it left out by mistake, or is its cost included in other rates? If so, in which?"
    :line(_, :slip) => "Which figure did you intend?"
    :line(_, :no_rate) => "What rate would apply if the quantity changed?"
    :line(_, :no_amount) => "Was this item counted in your total?"
    :line(_, :own_quantity) => "Does your price stand for the scheduled quantity?"
    :total(_) => "Does the difference come from an error, or from an adjustment that isn't shown?"
  }
}

fn about_finding(tender: Tender, finding: Finding) -> Question {
  text = "{described.problem(tender, finding)} {request(finding)}"
  Question { subject: described.subject(tender, finding), text }
}

fn about_high_rate(tender: Tender, high: HighRate) -> Question {
  item = tender.items[high.at]
  rate = format.unit_rate(high.price, tender.currency, item.unit)
  text = "How is your rate of {rate} made up of labor, plant, materials and overheads? Does it "
    + "carry costs that wouldn't recur if the quantity rose above {format.measure(item.quantity, item.unit)}?"
  Question { subject: format.label(item), text }
}

fn about_zero_rate(item: Item) -> Question {
  text = "The rate is zero. Will you do this work at no charge, whatever its final quantity?"
  Question { subject: format.label(item), text }
}

pub fn questions(tender: Tender, side: Side) -> List<Question> {
  irregular = findings(tender).filter(it => it.side == side).map(it => about_finding(tender, it))
  high = high_rates(tender).filter(it => it.side == side).map(it => about_high_rate(tender, it))
  free =
    tender.items.filter(it => it.quotes.of(side).rate == some(0)).map(it => about_zero_rate(it))
  irregular + high + free
}

pub fn letter(tender: Tender, side: Side) -> Text {
  var text = "{tender.title}: questions for {tender.name(side)}\n"
  for at, question in questions(tender, side) {
    text.add("\n{at + 1}. {question.subject}\n{question.text}\n")
  }

  text
}

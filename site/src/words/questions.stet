// Questions to put to each bidder. Bids are confidential, so a question quotes only that bidder's
// own bid and what's public, and never the other bid or the engineer's rates.
import ../rules/confidence {
  OwnRow, items_known_to, look_alike_to, nothing_else_is_seen, own_foot, seen_by,
}
import ../rules/corrections { price }
import ../rules/figures { Cents }
import ../rules/findings { Finding, findings, wrong_addition }
import ../rules/high_rates { high_rates }
import ../rules/own_total { own_total }
import ../rules/tender { Addition, Currency, Item, Side, Tender }
import ../rules/written { items_sum, written_sum }
import ./findings as described
import ./format
import ./own_total as total_words

pub data Question { subject: Text, text: Text }

const left_out =
  "Was it left out by mistake, or is its cost included in other rates? If so, in which?"

const which_figure = "Which figure did you intend?"

fn request(finding: Finding) -> Str {
  match finding.place {
    :line(_, :blank) => left_out
    :line(_, :slip) => which_figure
    :line(_, :no_rate) => "What rate would apply if the quantity changed?"
    :line(_, :no_amount) => "Was this item counted in your total?"
    :line(_, :own_quantity) => "Does your price stand for the scheduled quantity?"
    :total(_) => "Does the difference come from an error, or from an adjustment that isn't shown?"
    :blank_markup(_) | :percentage(_, _) => panic("the foot is asked about by about_foot")
  }
}

fn about_finding(tender: Tender, finding: Finding) -> Question {
  text = "{described.problem(tender, finding)} {request(finding)}"
  Question { subject: described.subject(tender, finding), text }
}

// `items` is the sum of the bidder's amounts for the items.
fn about_foot(rows: [OwnRow], items: Cents, currency: Currency) -> List<Question> {
  var asked = List<Question>(), above = items
  for row in rows {
    wrong = row.written.wrong_on(above)
    above += row.written.cents()
    subject = format.foot_label(row.name else continue)
    if row.written == :nothing {
      asked.push(Question { subject, text: "{described.no_percentage} {left_out}" })
    } else if wrong is some(check) {
      ask = if check.written.amount is none {
        "Was it counted in your total?"
      } else {
        which_figure
      }

      asked.push(Question { subject, text: "{described.wrong_percentage(check, currency)} {ask}" })
    }
  }

  asked
}

fn about_high_rate(tender: Tender, at: Int, side: Side) -> Question {
  item = tender.items[at]
  own = price(item, side, tender.policy) else panic("a blank is never a high rate")
  rate = format.unit_rate(own, tender.currency, item.unit)
  text = "How is your rate of {rate} made up of labor, plant, materials and overheads? Does it "
    + "carry costs that wouldn't recur if the quantity rose above {format.measure(item.quantity, item.unit)}?"
  Question { subject: format.label(item), text }
}

fn about_zero_rate(item: Item) -> Question {
  text = "The rate is zero. Will you do this work at no charge, whatever its final quantity?"
  Question { subject: format.label(item), text }
}

fn about_total(tender: Tender, side: Side) -> Question {
  (own, foot) = (own_total(tender, side), own_foot(tender, side))
  text = total_words.acceptance(own, tender.policy.slips, foot, tender.currency)
  Question { subject: "Your corrected total", text }
}

// The positions, among the items that this bidder knows of, of those on which their rate is high.
// It's all that their questions take from the other bid, the engineer's rates or the panel's
// ranges.
fn high_items(tender: Tender, side: Side) -> List<Int> {
  known = Tender { ..tender, items: items_known_to(tender, side) }
  high_rates(known).filter(it => it.side == side).map(it => it.at)
}

fn questions_from(
  seen: Tender,
  side: Side,
  on_foot: [Question],
  addition: Addition?,
  high_at: [Int],
  on_total: Question,
) -> List<Question> {
  found = findings(seen).filter(it => it.side == side and it.place is :line(_, _))
  var irregular = found.map(it => about_finding(seen, it))
  irregular.extend(on_foot)
  if addition is some(wrong) {
    irregular.push(about_finding(seen, Finding { side, place: :total(wrong), is_settled: false }))
  }

  high = high_at.map(at => about_high_rate(seen, at, side))
  free = seen.items.filter(it => it.quotes.of(side).rate == some(0)).map(it => about_zero_rate(it))
  if irregular.is_empty() { high + free } else { irregular + high + free + [on_total] }
}

pub fn questions(tender: Tender, side: Side) -> List<Question> {
  // The panel may have entered this bidder's amount for an item that's left out, so the percentages
  // and the addition are checked on the whole tender.
  questions_from(
    seen_by(tender, side),
    side,
    about_foot(own_foot(tender, side), items_sum(tender, side), tender.currency),
    wrong_addition(tender, side),
    high_items(tender, side),
    about_total(tender, side),
  )
}

// The total that this bidder is asked to accept, if their letter has one.
pub fn total_to_accept(tender: Tender, side: Side) -> Cents? {
  if not questions(tender, side).has(about_total(tender, side)) { return none }
  own_total(tender, side).corrected?.total
}

fn letter_from(title: Str, name: Str, asked: [Question]) -> Text {
  var text = "{title}: questions for {name}\n"
  for at, question in asked {
    text.add("\n{at + 1}. {question.subject}\n{question.text}\n")
  }

  text
}

pub fn letter(tender: Tender, side: Side) -> Text {
  letter_from(tender.title, tender.name(side), questions(tender, side))
}

// Whatever the other bid and the engineer's rates are, they change no word that a bidder is sent,
// except by changing which of that bidder's own rates are asked about.
pub proof fn keeps_confidence(side: Side, one: Tender, other: Tender) {
  require look_alike_to(side, one, other) and high_items(one, side) == high_items(other, side)
  require items_sum(one, side) == items_sum(other, side)
  require written_sum(one, side) == written_sum(other, side)
  claim questions(one, side) == questions(other, side)
  claim letter(one, side) == letter(other, side)

  nothing_else_is_seen(side, one, other)
}

// Questions to put to each bidder. Bids are confidential, so a question quotes only that bidder's
// own bid and what's public, and never the other bid or the engineer's rates.
import ../rules/brief { Brief, brief_for, high_items }
import ../rules/confidence { look_alike_to, nothing_else_is_seen }
import ../rules/corrections { price }
import ../rules/figures { Cents }
import ../rules/findings { Flaw }
import ../rules/tender { Item, Side, Tender }
import ../rules/written { items_sum, written_sum }
import ./findings as described
import ./format
import ./own_total as total_words

pub data Question { subject: Text, text: Text }

const left_out =
  "Was it left out by mistake, or is its cost included in other rates? If so, in which?"

fn request(flaw: Flaw) -> Str {
  match flaw {
    :line(_, _, :blank) | :blank_markup(_) => left_out
    :line(_, _, :no_rate) => "What rate would apply if the quantity changed?"
    :line(_, _, :no_amount) => "Was this item counted in your total?"
    :line(_, _, :own_quantity) => "Does your price stand for the scheduled quantity?"
    :percentage(_, check) if check.written.amount is none => "Was it counted in your total?"
    :line(_, _, :slip) | :percentage(_, _) => "Which figure did you intend?"
    :total(_) => "Does the difference come from an error, or from an adjustment that isn't shown?"
  }
}

fn about_flaw(seen: Tender, flaw: Flaw) -> Question {
  text = "{described.problem(seen, flaw)} {request(flaw)}"
  Question { subject: described.subject(seen, flaw), text }
}

fn about_high_rate(tender: Tender, at: Int, side: Side) -> Question {
  item = tender.items[at]
  own = price(item, side, tender.policy) else panic("a blank is never a high rate")
  rate = format.unit_rate(own, tender.currency, item.unit)
  text = "How is your rate of {rate} made up of labor, plant, materials and overheads? Does it "
    + "carry costs that wouldn't recur if the quantity rose above {format.measure(item.quantity, item.unit)}?"
  Question { subject: format.label(item), text }
}

fn about_zero_rate(item: Item) -> Question {
  text = "The rate is zero. Will you do this work at no charge, whatever its final quantity?"
  Question { subject: format.label(item), text }
}

fn about_total(brief: Brief) -> Question {
  seen = brief.seen
  text = total_words.acceptance(brief.total, seen.policy.slips, brief.foot, seen.currency)
  Question { subject: "Your corrected total", text }
}

// High or zero rates alone don't change the total.
fn asks_about_total(brief: Brief) -> Bool { not brief.flaws.is_empty() }

fn questions_from(brief: Brief) -> List<Question> {
  Brief { seen, side, .. } = brief
  irregular = brief.flaws.map(flaw => about_flaw(seen, flaw))
  high = brief.high_at.map(at => about_high_rate(seen, at, side))
  free = seen.items.filter(it => it.quotes.of(side).rate == some(0)).map(it => about_zero_rate(it))
  asked = irregular + high + free
  if asks_about_total(brief) { asked + [about_total(brief)] } else { asked }
}

pub fn questions(tender: Tender, side: Side) -> List<Question> {
  questions_from(brief_for(tender, side))
}

// The total that this bidder is asked to accept, if their letter has one.
pub fn total_to_accept(tender: Tender, side: Side) -> Cents? {
  brief = brief_for(tender, side)
  if asks_about_total(brief) { brief.total.corrected?.total } else { none }
}

fn letter_from(title: Str, name: Str, asked: [Question]) -> Text {
  var text = "{title}: questions for {name}\n"
  for at, question in asked {
    text.add("\n{at + 1}. {question.subject}\n{question.text}\n")
  }

  text
}

pub fn letter(tender: Tender, side: Side) -> Text {
  letter_from(tender.title, tender.name(side), questions(tender, side))
}

// Whatever the other bid and the engineer's rates are, they change no word that a bidder is sent,
// except by changing which of that bidder's own rates are asked about.
pub proof fn keeps_confidence(side: Side, one: Tender, other: Tender) {
  require look_alike_to(side, one, other) and high_items(one, side) == high_items(other, side)
  require items_sum(one, side) == items_sum(other, side)
  require written_sum(one, side) == written_sum(other, side)
  claim questions(one, side) == questions(other, side)
  claim letter(one, side) == letter(other, side)

  nothing_else_is_seen(side, one, other)
}

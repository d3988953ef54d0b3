// An item as the text in a form's fields, and back again.
import unicode
import ../rules/corrections { fault, quoted_quantity }
import ../rules/figures { Estimate, Money }
import ../rules/tender { Item, Pair, Quote, Side, Wording, fits }
import ../words/format
import ./numbers { Unreadable, has_digit, read_estimate, read_money }

// `quantity` is none until the panel types in that field, or clears it.
pub data QuoteDraft { rate: Text = "", amount: Text = "", quantity: Text? = none }

pub data ItemDraft {
  code: Text = "",
  description: Text = "",
  unit: Text = "",
  quantity: Text = "",
  engineer_rate: Text = "",
  quotes: Pair<QuoteDraft> = Pair { a: QuoteDraft {}, b: QuoteDraft {} },
}

pub fn money_text(figure: Money?) -> Text { "{figure else return ""}" }

fn quote_draft(quote: Quote) -> QuoteDraft {
  QuoteDraft { rate: money_text(quote.rate), amount: money_text(quote.amount) }
}

pub fn draft_of(item: Item) -> ItemDraft {
  ItemDraft {
    code: item.code,
    description: item.description,
    unit: item.unit,
    quantity: format.quantity(item.quantity),
    engineer_rate: money_text(item.engineer_rate),
    quotes: Pair { a: quote_draft(item.quotes.a), b: quote_draft(item.quotes.b) },
  }
}

// A bidder who gave a figure keeps the quantity that they priced when the schedule's is revised.
fn kept_quantity(earlier: Item?, side: Side, scheduled: Estimate?) -> Estimate? {
  was = try earlier
  quote = was.quotes.of(side)
  is_kept = (quote.rate is not none or quote.amount is not none) and scheduled != some(was.quantity)
  if is_kept { quoted_quantity(was, side) } else { quote.quantity }
}

// What the form shows as a bidder's "Quantity priced", which is what saving it would record.
pub fn quantity_priced(draft: ItemDraft, earlier: Item?, side: Side) -> Text {
  if draft.quotes.of(side).quantity is some(typed) { return typed }
  scheduled: Estimate? = some(read_estimate(draft.quantity)) catch _ { none }
  format.quantity(kept_quantity(earlier, side, scheduled) else return "")
}

fn read_quote(draft: QuoteDraft, kept: Estimate?) -> Quote {
  quantity: Estimate? = match draft.quantity {
    none => kept
    some(typed) if typed.is_blank() => none
    some(typed) => read_estimate(typed)
  }

  Quote { rate: read_money(draft.rate), amount: read_money(draft.amount), quantity }
}

// A new unit applies to every figure of the item, so the letters have to use it too.
fn own_words_in(unit: Str, was: Item) -> Pair<Wording?>? {
  var own = try was.own_words
  if unit != was.unit {
    if edit own.a is some(wording) { wording.unit = unit }
    if edit own.b is some(wording) { wording.unit = unit }
  }

  own
}

// `earlier` is the item that's being edited. Its decisions and the bids' own words are kept, and so
// is its range if that still includes the quantity.
pub fn read_item(draft: ItemDraft, earlier: Item?) -> Item {
  // A field with no figure in it leaves a gap, and one that has a figure doesn't.
  claim if succeeds {
    every side: Side {
      (typed, quote) = (draft.quotes.of(side), result.quotes.of(side))
      (quote.rate is not none) == has_digit(typed.rate)
        and (quote.amount is not none) == has_digit(typed.amount)
    }
  }

  // Unless the panel changes a bidder's figures, their line is on the quantity that it was on, and
  // has a slip just if it had one.
  claim if succeeds and earlier is some(was) {
    every side: Side {
      (written, quote) = (was.quotes.of(side), result.quotes.of(side))
      if draft.quotes.of(side).quantity is none
          and (quote.rate, quote.amount) == (written.rate, written.amount) {
        (fault(result, side) == some(:slip)) == (fault(was, side) == some(:slip))
          and if quote.rate is not none or quote.amount is not none {
            quoted_quantity(result, side) == quoted_quantity(was, side)
          }
      }
    }
  }

  // No edit makes a confidential item public, or changes a bidder's number or description for it.
  claim if succeeds and earlier?.own_words is some(was) {
    result.own_words is some(now) and every side: Side {
      now.of(side)?.code == was.of(side)?.code
        and now.of(side)?.description == was.of(side)?.description
    }
  }

  description = unicode.trim(draft.description)
  if description.is_empty() { fail Unreadable { why: "The item needs a description." } }
  quantity = read_estimate(draft.quantity)
  (unit, range) = (unicode.trim(draft.unit), earlier?.range)
  Item {
    code: unicode.trim(draft.code),
    description,
    unit,
    quantity,
    engineer_rate: read_money(draft.engineer_rate),
    range: if fits(range, quantity) { range } else { none },
    quotes: Pair {
      a: read_quote(draft.quotes.a, kept_quantity(earlier, :a, quantity)),
      b: read_quote(draft.quotes.b, kept_quantity(earlier, :b, quantity)),
    },
    agreed: earlier?.agreed else Pair { a: none, b: none },
    own_words: if earlier is some(was) { own_words_in(unit, was) } else { none },
  }
}

// The page tells the bidders apart by name.
pub fn read_names(typed: Pair<Text>) -> Pair<Text> {
  names = Pair { a: Text(unicode.trim(typed.a)), b: Text(unicode.trim(typed.b)) }
  if names.a.is_empty()
      or names.b.is_empty()
      or unicode.name_key(names.a) == unicode.name_key(names.b) {
    fail Unreadable { why: "Each bidder needs a name of their own." }
  }

  names
}

// An item as the text in a form's fields, and back again.
import unicode
import ../rules/corrections { fault, quoted_quantity }
import ../rules/figures { Estimate, Money }
import ../rules/tender { Item, Pair, Quote, Side, fits }
import ../words/format
import ./numbers { Unreadable, has_digit, read_estimate, read_money }

pub data QuoteDraft { rate: Text = "", amount: Text = "", quantity: Text = "" }

pub data ItemDraft {
  code: Text = "",
  description: Text = "",
  unit: Text = "",
  quantity: Text = "",
  engineer_rate: Text = "",
  quotes: Pair<QuoteDraft> = Pair { a: QuoteDraft {}, b: QuoteDraft {} },
}

pub fn money_text(figure: Money?) -> Text { "{figure else return ""}" }

fn quote_draft(quote: Quote) -> QuoteDraft {
  quantity = quote.quantity.map(it => format.quantity(it)) else ""
  QuoteDraft { rate: money_text(quote.rate), amount: money_text(quote.amount), quantity }
}

pub fn draft_of(item: Item) -> ItemDraft {
  ItemDraft {
    code: item.code,
    description: item.description,
    unit: item.unit,
    quantity: format.quantity(item.quantity),
    engineer_rate: money_text(item.engineer_rate),
    quotes: Pair { a: quote_draft(item.quotes.a), b: quote_draft(item.quotes.b) },
  }
}

fn read_quote(draft: QuoteDraft) -> Quote {
  quantity: Estimate? = if draft.quantity.is_blank() { none } else { read_estimate(draft.quantity) }
  Quote { rate: read_money(draft.rate), amount: read_money(draft.amount), quantity }
}

// `earlier` is the item that's being edited. Its decisions are kept, and so is its range if that
// still includes the quantity.
pub fn read_item(draft: ItemDraft, earlier: Item?) -> Item {
  // A field with no figure in it leaves a gap, and one that has a figure doesn't.
  claim if succeeds {
    every side: Side {
      (typed, quote) = (draft.quotes.of(side), result.quotes.of(side))
      (quote.rate is not none) == has_digit(typed.rate)
        and (quote.amount is not none) == has_digit(typed.amount)
    }
  }

  // Unless the panel changes a bidder's figures, their line is on the quantity that it was on, and
  // has a slip just if it had one.
  claim if succeeds and earlier is some(was) {
    every side: Side {
      (written, quote) = (was.quotes.of(side), result.quotes.of(side))
      if draft.quotes.of(side).quantity == draft_of(was).quotes.of(side).quantity
          and (quote.rate, quote.amount) == (written.rate, written.amount) {
        (fault(result, side) == some(:slip)) == (fault(was, side) == some(:slip))
          and if quote.rate is not none or quote.amount is not none {
            quoted_quantity(result, side) == quoted_quantity(was, side)
          }
      }
    }
  }

  description = unicode.trim(draft.description)
  if description.is_empty() { fail Unreadable { why: "The item needs a description." } }
  quantity = read_estimate(draft.quantity)
  range = earlier?.range
  Item {
    code: unicode.trim(draft.code),
    description,
    unit: unicode.trim(draft.unit),
    quantity,
    engineer_rate: read_money(draft.engineer_rate),
    range: if fits(range, quantity) { range } else { none },
    quotes: Pair { a: read_quote(draft.quotes.a), b: read_quote(draft.quotes.b) },
    agreed: earlier?.agreed else Pair { a: none, b: none },
  }
}

// The page tells the bidders apart by name.
pub fn read_names(typed: Pair<Text>) -> Pair<Text> {
  names = Pair { a: Text(unicode.trim(typed.a)), b: Text(unicode.trim(typed.b)) }
  if names.a.is_empty()
      or names.b.is_empty()
      or unicode.name_key(names.a) == unicode.name_key(names.b) {
    fail Unreadable { why: "Each bidder needs a name of their own." }
  }

  names
}

// A markup or a discount as the text in a form's fields, and back again.
import unicode
import ../rules/figures { Money, Percent }
import ../rules/markups { next_place }
import ../rules/tender { Discount, Markup, Name, Offer, Pair, Percentage, Side, Tender }
import ../rules/written { written_above }
import ./cells { Cells }
import ./discount { needs_a_figure }
import ./doubtful_names { check_name }
import ./drafts { money_text }
import ./foot { too_large_a_discount }
import ./foot_names {
  check_markup_name, mentions_percent, names_a_discount, names_a_tax, without_percentage,
}
import ./numbers { Unreadable, has_digit, read_money, read_percent, unsigned }
import ./row { markup_quote }
import ./row_kind { kind_of }

pub data Figures { percent: Text = "", amount: Text = "" }

pub data MarkupDraft {
  name: Name = Name { description: "" },
  engineer_percent: Text = "",
  quotes: Pair<Figures> = Pair { a: Figures {}, b: Figures {} },
}

pub data DiscountDraft {
  name: Name = Name { description: "Discount" },
  figures: Figures = Figures {},
}

fn percent_text(percent: Percent?) -> Text { "{percent else return ""}" }

fn figures_of(written: Percentage?) -> Figures {
  Figures { percent: percent_text(written?.percent), amount: money_text(written?.amount) }
}

pub fn markup_draft(markup: Markup) -> MarkupDraft {
  MarkupDraft {
    name: markup.name,
    engineer_percent: percent_text(markup.engineer_percent),
    quotes: Pair { a: figures_of(markup.quotes.a), b: figures_of(markup.quotes.b) },
  }
}

pub fn discount_draft(discount: Discount) -> DiscountDraft {
  figures = match discount.offer {
    :percentage(written) => figures_of(written)
    :fixed(amount) => Figures { amount: money_text(amount) }
  }

  DiscountDraft { name: discount.name, figures }
}

// A percentage in a markup's name could tell one bidder the other's.
fn read_name(typed: Name, earlier: Name?) -> Name {
  if earlier == typed { return typed }
  description = without_percentage(typed.description)
  if description.is_empty() { fail Unreadable { why: "It needs a description." } }
  Name { code: unicode.trim(typed.code), description }
}

// The row of a bid that a form stands for, as far as that decides what kind of row it is.
fn as_row(name: Name, has_percentage: Bool, amount: Str = "") -> Cells {
  unit = if has_percentage { "%" } else { "" }
  Cells { code: name.code, description: name.description, unit, quantity: "", rate: "", amount }
}

fn read_figures(typed: Figures) -> Percentage? {
  markup_quote(read_percent(typed.percent), read_money(typed.amount))
}

// `earlier` is the markup that's being edited. A new one goes last in both bids.
pub fn read_markup(draft: MarkupDraft, earlier: Markup?, tender: Tender) -> Markup {
  // An empty field leaves a blank, and never a zero.
  claim if succeeds {
    every side: Side {
      (result.quotes.of(side) is not none) == has_digit(draft.quotes.of(side).percent)
    }
  }

  // No edit moves a markup, agrees to anything, or changes who may hear of it or by what name.
  claim if succeeds and earlier is some(was) {
    result.places == was.places and result.agreed == was.agreed and result.origin == was.origin
  }

  claim if succeeds and earlier is none {
    result.origin == :panel and every side: Side {
      result.agreed.of(side) is none and result.places.of(side) == next_place(tender, side)
    }
  }

  name = read_name(draft.name, earlier?.name)
  row = as_row(draft.name, true)
  check_name(row, kind_of(row))
  if names_a_discount(name.description) or names_a_tax(name.description) {
    fail Unreadable { why: "A markup can't be a discount or tax. Bids are compared before tax." }
  }

  check_markup_name(row.label())
  Markup {
    name,
    origin: earlier?.origin else :panel,
    engineer_percent: read_percent(draft.engineer_percent),
    quotes: Pair { a: read_figures(draft.quotes.a), b: read_figures(draft.quotes.b) },
    places: earlier?.places else Pair { a: next_place(tender, :a), b: next_place(tender, :b) },
    agreed: earlier?.agreed else Pair { a: none, b: none },
  }
}

fn discount_offer(percent: Percent?, amount: Money?) -> Offer? {
  if percent is some(given) {
    :percentage(Percentage { percent: given, amount })
  } else {
    :fixed(try amount)
  }
}

// It takes the place of any discount that the bid has, and otherwise goes last.
pub fn read_discount(draft: DiscountDraft, tender: Tender, side: Side) -> Discount {
  // It has the percentage that was typed, and one with a % sign in its name is never frozen.
  claim if succeeds and result.offer is :percentage(given) {
    read_percent(unsigned(draft.figures.percent)) == some(given.percent)
  }

  claim if succeeds and result.offer is :fixed(_) {
    read_percent(unsigned(draft.figures.percent)) is none
      and not draft.name.code.has('%')
      and not draft.name.description.has('%')
  }

  earlier = tender.bidders.of(side).discount
  percent = read_percent(unsigned(draft.figures.percent))
  offer = discount_offer(percent, read_money(unsigned(draft.figures.amount)))
    else fail Unreadable { why: needs_a_figure }

  if offer is :fixed(_) and [draft.name.code, draft.name.description].any(mentions_percent) {
    fail Unreadable {
      why: "Its name says that it's a percentage. Fill in Percentage, or if it's a fixed amount, take that out of its name.",
    }
  }

  // The form shows no sign, which may be what let an import take this name for a discount's.
  if earlier?.name != draft.name {
    row = as_row(draft.name, percent is not none, amount: draft.figures.amount)
    check_name(row, kind_of(row))
  }

  discount = Discount {
    name: read_name(draft.name, earlier?.name),
    offer,
    place: earlier?.place else next_place(tender, side),
    agreed: earlier?.agreed,
  }

  var changed = copy tender
  changed.bidders.of(side).discount = discount
  if offer is :fixed(amount) and amount.units > written_above(changed, side, :discount) {
    fail Unreadable { why: too_large_a_discount }
  }

  discount
}

// The text in the import form, and the tender that it makes.
import csv
import ../rules/corrections { quoted_quantity }
import ../rules/tender { Currency, Pair, Side, Tender }
import ../words/format
import ./drafts { money_text, read_names }
import ./line_up { LinedUp, are_in_own_words, has_feet, is_lined_up, line_up }
import ./numbers { Unreadable }
import ./sheet { Bid, Document, Sheet, read_sheet }

pub data Pasted {
  title: Text = "",
  names: Pair<Text> = Pair { a: "Bidder A", b: "Bidder B" },
  bids: Pair<Text> = Pair { a: "", b: "" },
  schedule: Text = "",
}

fn sheet_of(whose: Str, document: Document, text: Str) -> Sheet {
  claim if succeeds { identical(result, read_sheet(text, document: document)) }

  read_sheet(text, document: document) catch e {
    fail Unreadable { why: "{whose} can't be read. {e.why}" }
  }
}

// The currency whose symbol appears in the text, or whose code heads some prices, if there is one.
fn Pasted.currency(self, headed: [Currency]) -> Currency? {
  text = @bids.a + @bids.b + @schedule
  used = Currency.all.filter(currency => text.contains(currency.symbol) or headed.has(currency))
  names = used.map(it => if headed.has(it) { "{it.symbol} ({it.code})" } else { Text(it.symbol) })
  if names is [one, other, ..] {
    fail Unreadable { why: "Both {one} and {other} appear. Give every price in one currency." }
  }

  used.first()
}

// `usual` is the currency for prices that name none.
pub fn Pasted.read(self, usual: Currency) -> LinedUp {
  claim if succeeds {
    council = if @schedule.is_blank() {
      none
    } else {
      some(read_sheet(@schedule, document: :schedule))
    }

    is_lined_up(result.tender.items, read_sheet(@bids.a), read_sheet(@bids.b), council)
      and has_feet(result.tender, read_sheet(@bids.a), read_sheet(@bids.b), council)
  }

  claim if succeeds and @schedule.is_blank() {
    are_in_own_words(result.tender.items, Pair { a: read_sheet(@bids.a), b: read_sheet(@bids.b) })
  }

  names = read_names(@names)
  bids = Pair {
    a: Bid { name: names.a, sheet: sheet_of("{names.a}'s bid", :bid, @bids.a) },
    b: Bid { name: names.b, sheet: sheet_of("{names.b}'s bid", :bid, @bids.b) },
  }

  council = if @schedule.is_blank() {
    none
  } else {
    some(sheet_of("The schedule", :schedule, @schedule))
  }

  var lined_up = line_up(bids, council)
  headed = bids.a.sheet.currencies + bids.b.sheet.currencies + (council?.currencies else [])
  lined_up.set_currency(@currency(headed) else usual)
  if not @title.is_blank() { lined_up.set_title(@title.trim()) }
  lined_up
}

// A tender written out as it would be pasted in, to show the layout.
pub fn as_pasted(tender: Tender) -> Pasted {
  Pasted {
    title: tender.title,
    names: Pair { a: tender.bidders.a.name, b: tender.bidders.b.name },
    bids: Pair { a: bid_text(tender, :a), b: bid_text(tender, :b) },
    schedule: schedule_text(tender),
  }
}

fn bid_text(tender: Tender, side: Side) -> Text {
  var out = csv.Writer.for_programs(',', line_ending: :lf)
  out.write_row(["Item", "Description", "Unit", "Quantity", "Rate", "Amount"])
  for item in tender.items {
    quote = item.quotes.of(side)
    quantity = format.quantity(quoted_quantity(item, side))
    out.write_row([
      item.code,
      item.description,
      item.unit,
      quantity,
      money_text(quote.rate),
      money_text(quote.amount),
    ])
  }

  out.write_row(["", "Total", "", "", "", money_text(tender.bidders.of(side).stated_total)])
  out.take_text()
}

fn schedule_text(tender: Tender) -> Text {
  var out = csv.Writer.for_programs(',', line_ending: :lf)
  out.write_row(["Item", "Description", "Unit", "Quantity", "Rate"])
  for item in tender.items {
    quantity = format.quantity(item.quantity)
    out.write_row([
      item.code,
      item.description,
      item.unit,
      quantity,
      money_text(item.engineer_rate),
    ])
  }

  out.take_text()
}

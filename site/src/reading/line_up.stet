// Matches the items of two bids, which may be in different orders, against one schedule.
import unicode
import ../rules/agreements { has_no_agreement }
import ../rules/tender { Bidder, Currency, Item, Pair, Quote, Side, Tender }
import ../rules/units { unit_key }
import ../words/format
import ./numbers { Unreadable }
import ./sheet { Sheet, SheetItem, Sum }

pub data Bid { name: Text, sheet: Sheet }

// `total_rows` and `notes` are things to check by eye, which don't stop the comparison.
pub type LinedUp {
  pub readonly tender: Tender,
  pub readonly total_rows: Pair<Sum?>,
  pub readonly notes: List<Text>,
}
  claim has_no_agreement(@tender)

pub fn LinedUp.set_currency(edit self, currency: Currency) { @tender.currency = currency }
pub fn LinedUp.set_title(edit self, title: Str) { @tender.title = title }

type ByKey = Map<Text, SheetItem>

fn label(item: SheetItem) -> Text { "“{"{item.code} {item.description}".trim()}”" }

fn by_key(sheet: Sheet, whose: Str, uses_codes: Bool) -> ByKey {
  var items = ByKey()
  for item in sheet.items {
    key = unicode.name_key(if uses_codes { item.code } else { item.description })
    if items.has(key) {
      fail Unreadable { why: "{whose} lists “{key}” twice. Give every item a number of its own." }
    }

    items[key] = item
  }

  items
}

// With no schedule from the council, the bids stand in for one, but only where they agree.
fn schedule_from(bids: Pair<ByKey>) -> ByKey {
  var schedule = ByKey()
  for side in Side.all {
    for key, item in bids.of(side) {
      first = schedule.get_or_insert(key, SheetItem { ..item, rate: none })
      if first.quantity != item.quantity {
        quantities = "{format.quantity(first.quantity)} and {format.quantity(item.quantity)}"
        fail Unreadable {
          why: "The bids give {label(item)} quantities of {quantities}. Add the council's schedule to say which is right.",
        }
      }
    }
  }

  schedule
}

// An item that a bid leaves out is a blank.
fn quote_for(scheduled: SheetItem, offered: SheetItem?, whose: Str) -> Quote {
  item = offered else return Quote {}
  if not item.unit.is_empty()
      and not scheduled.unit.is_empty()
      and unit_key(item.unit) != unit_key(scheduled.unit) {
    fail Unreadable {
      why: "{whose} measures {label(item)} in {item.unit}, and not in {scheduled.unit}.",
    }
  }

  quantity = if item.quantity == scheduled.quantity { none } else { some(item.quantity) }
  Quote { rate: item.rate, amount: item.amount, quantity }
}

fn notes_on(bid: Bid, offered: ByKey, schedule: ByKey) -> List<Text> {
  var notes = List<Text>()
  for key, item in offered {
    scheduled = schedule.get(key)
      else fail Unreadable { why: "{bid.name} prices {label(item)}, which isn't in the schedule." }
    if unicode.name_key(item.description) != unicode.name_key(scheduled.description) {
      notes.push("{bid.name} calls {label(scheduled)} “{item.description}”.")
    }
  }

  if not bid.sheet.subtotals.is_empty() {
    notes.push("Left out of {bid.name}'s items, as subtotals: {bid.sheet.subtotals.join(", ")}.")
  }

  notes
}

// Items are matched by number if every one has a number, and otherwise by description.
pub fn line_up(bids: Pair<Bid>, council: Sheet?) -> LinedUp {
  all_items = bids.a.sheet.items + bids.b.sheet.items + (council?.items else [])
  uses_codes = all_items.all(item => not item.code.is_empty())
  offered = Pair {
    a: by_key(bids.a.sheet, bids.a.name, uses_codes),
    b: by_key(bids.b.sheet, bids.b.name, uses_codes),
  }

  schedule = if council is some(sheet) {
    by_key(sheet, "The schedule", uses_codes)
  } else {
    schedule_from(offered)
  }

  notes = notes_on(bids.a, offered.a, schedule) + notes_on(bids.b, offered.b, schedule)

  var tender = Tender.empty()
  tender.bidders = Pair { a: bidder(bids.a), b: bidder(bids.b) }
  for key, item in schedule {
    SheetItem { code, description, unit, quantity, rate, .. } = item
    quotes = Pair {
      a: quote_for(item, offered.a.get(key), bids.a.name),
      b: quote_for(item, offered.b.get(key), bids.b.name),
    }

    tender.items.push(Item { code, description, unit, quantity, engineer_rate: rate, quotes })
  }

  LinedUp { tender, total_rows: Pair { a: bids.a.sheet.total, b: bids.b.sheet.total }, notes }
}

fn bidder(bid: Bid) -> Bidder {
  Bidder { name: bid.name, stated_total: bid.sheet.total?.amount }
}

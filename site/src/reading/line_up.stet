// Builds one tender from two bids, whose rows may be in different orders, and from any schedule.
import ../rules/agreements { has_no_agreement }
import ../rules/figures { Estimate }
import ../rules/tender { Bidder, Currency, Item, Pair, Quote, Side, Tender, Wording }
import ../rules/units { unit_key }
import ../words/format
import ./foot { SheetFoot }
import ./line_up_feet { discount_in, has_markups, line_up_markups }
import ./matching { ByKey, Matching, key_of, match_rows }
import ./notes { import_notes }
import ./numbering { check_item_numbers, check_markup_numbers, keeps_item_numbers }
import ./numbers { Unreadable }
import ./row { SheetItem }
import ./sheet { Bid, Sheet }

// All but `tender` are things to check by eye, which don't stop the comparison.
pub type LinedUp {
  pub readonly tender: Tender,
  pub readonly feet: Pair<SheetFoot>,
  pub readonly schedule_foot: SheetFoot,
  pub readonly notes: List<Text>,
}
  claim has_no_agreement(@tender)

pub fn LinedUp.set_currency(edit self, currency: Currency) { @tender.currency = currency }
pub fn LinedUp.set_title(edit self, title: Str) { @tender.title = title }

spec fn is_keyed(items: ByKey, matching: Matching) -> Bool {
  every key, item in items { key == key_of(item.code, item.description, matching) }
}

fn by_key(sheet: Sheet, whose: Str, matching: Matching) -> ByKey {
  claim if succeeds {
    is_keyed(result, matching)
      and (every _, item in result { sheet.items.has(item) })
      and every item in sheet.items {
        result.get(key_of(item.code, item.description, matching)) == some(item)
      }
  }

  var items = ByKey()
  for item in sheet.items {
    key = matching.key(item.code, item.description)
    if items.has(key) {
      fail Unreadable { why: "{whose} lists “{key}” twice. Give every item a number of its own." }
    }

    items[key] = item
  }

  items
}

spec fn is_drawn_from(schedule: ByKey, bids: Pair<ByKey>) -> Bool {
  every key, item in schedule {
    any side: Side {
      bids.of(side).get(key) is some(offered) and item == SheetItem { ..offered, rate: none }
    }
  }
}

// With no schedule from the council, the bids stand in for one, but only where they agree.
fn schedule_from(bids: Pair<ByKey>) -> ByKey {
  claim if succeeds { is_drawn_from(result, bids) }

  var schedule = ByKey()
  for side in Side.all {
    invariant is_drawn_from(schedule, bids)

    for key, item in bids.of(side) {
      first = schedule.get_or_insert(key, SheetItem { ..item, rate: none })
      if first.quantity != item.quantity {
        quantities = "{format.quantity(first.quantity)} and {format.quantity(item.quantity)}"
        fail Unreadable {
          why: "The bids give “{item.label()}” quantities of {quantities}. Add the council's schedule to say which is right.",
        }
      }
    }
  }

  schedule
}

// The quote has the row's figures. It's on the row's quantity, and in its unit if it gives one.
spec fn has_figures_of(quote: Quote, quantity: Estimate, unit: Str, offered: SheetItem) -> Bool {
  quote.rate == offered.rate
    and quote.amount == offered.amount
    and (quote.quantity else quantity) == offered.quantity
    and (offered.unit.is_empty() or unit_key(offered.unit) == unit_key(unit))
}

spec fn is_quote_of(quote: Quote, quantity: Estimate, unit: Str, offered: SheetItem?) -> Bool {
  if offered is some(item) {
    has_figures_of(quote, quantity, unit, item)
  } else {
    quote == Quote {}
  }
}

// Where the schedule gives no unit, a bid's stands in.
fn with_unit(scheduled: SheetItem, a: SheetItem?, b: SheetItem?) -> SheetItem {
  given: List<Text> = [scheduled.unit, a?.unit else "", b?.unit else ""]
  SheetItem { ..scheduled, unit: given.first_where(unit => not unit.is_empty()) else "" }
}

// An item that a bid leaves out is a blank.
fn quote_for(scheduled: SheetItem, offered: SheetItem?, whose: Str) -> Quote {
  claim if succeeds {
    is_quote_of(result, scheduled.quantity, scheduled.unit, offered)
  }

  item = offered else return Quote {}
  if not item.unit.is_empty() and unit_key(item.unit) != unit_key(scheduled.unit) {
    fail Unreadable {
      why: "{whose} measures “{item.label()}” in {item.unit}, and not in {scheduled.unit}.",
    }
  }

  quantity = if item.quantity == scheduled.quantity { none } else { some(item.quantity) }
  Quote { rate: item.rate, amount: item.amount, quantity }
}

fn wording_of(offered: SheetItem?) -> Wording? {
  item = try offered
  Wording { code: item.code, description: item.description, unit: item.unit }
}

// `listed` is the schedule's row under this key. Unless that's the council's, it's confidential.
fn item_for(
  key: Str,
  listed: SheetItem,
  offered: Pair<ByKey>,
  names: Pair<Text>,
  is_public: Bool,
) -> Item {
  (a, b) = (offered.a.get(key), offered.b.get(key))
  scheduled = with_unit(listed, a, b)
  SheetItem { code, description, unit, quantity, rate, .. } = scheduled
  Item {
    code,
    description,
    unit,
    quantity,
    engineer_rate: rate,
    quotes: Pair { a: quote_for(scheduled, a, names.a), b: quote_for(scheduled, b, names.b) },
    own_words: if is_public { none } else { some(Pair { a: wording_of(a), b: wording_of(b) }) },
  }
}

fn check_scheduled(whose: Str, offered: ByKey, schedule: ByKey) {
  claim if succeeds {
    every key, _ in offered { schedule.has(key) }
  }

  for key, item in offered {
    if not schedule.has(key) {
      fail Unreadable { why: "{whose} prices “{item.label()}”, which isn't in the schedule." }
    }
  }
}

spec fn is_same_work(item: Item, offered: SheetItem, matching: Matching) -> Bool {
  key_of(item.code, item.description, matching)
    == key_of(offered.code, offered.description, matching)
}

// Each item has the figures and the unit that this bid gave it, gaps and all, and has no figures if
// the bid left it out. Nothing in the bid is missing from the tender.
spec fn has_bid(items: [Item], side: Side, sheet: Sheet, matching: Matching) -> Bool {
  (every item in items {
    quote = item.quotes.of(side)
    (quote == Quote {} or sheet.items.any(offered => is_same_work(item, offered, matching)))
      and every offered in sheet.items {
        if is_same_work(item, offered, matching) {
          has_figures_of(quote, item.quantity, item.unit, offered)
        }
      }
  }) and every offered in sheet.items { items.any(item => is_same_work(item, offered, matching)) }
}

// The tender has both bids as they were read, and every item of the council's schedule.
pub spec fn is_lined_up(items: [Item], a: Sheet, b: Sheet, council: Sheet?) -> Bool {
  opaque

  matching = match_rows(a, b, council)
  has_bid(items, :a, a, matching)
    and has_bid(items, :b, b, matching)
    and (if council is some(sheet) {
      every scheduled in sheet.items { items.any(item => is_same_work(item, scheduled, matching)) }
    })
}

// Every item is confidential, and the words that it has for each bidder are from a row of their
// bid.
pub spec fn are_in_own_words(items: [Item], sheets: Pair<Sheet>) -> Bool {
  every item in items {
    item.own_words is some(own) and every side: Side {
      if own.of(side) is some(words) {
        sheets.of(side).items.any(row => {
          (row.code, row.description, row.unit) == (words.code, words.description, words.unit)
        })
      }
    }
  }
}

// The tender has each bid's markups and discount, and none that weren't read.
pub spec fn has_feet(tender: Tender, a: Sheet, b: Sheet, council: Sheet?) -> Bool {
  has_markups(tender.markups, Pair { a: a.foot.rows, b: b.foot.rows }, council?.foot.rows else [])
    and tender.bidders.a.discount == discount_in(a.foot.rows)
    and tender.bidders.b.discount == discount_in(b.foot.rows)
}

pub fn line_up(bids: Pair<Bid>, council: Sheet?) -> LinedUp {
  claim if succeeds {
    is_lined_up(result.tender.items, bids.a.sheet, bids.b.sheet, council)
  }

  claim if succeeds { has_feet(result.tender, bids.a.sheet, bids.b.sheet, council) }
  claim if succeeds and council is none {
    are_in_own_words(result.tender.items, Pair { a: bids.a.sheet, b: bids.b.sheet })
  }

  claim if succeeds {
    keeps_item_numbers(bids.a.sheet, council else bids.b.sheet)
      and keeps_item_numbers(bids.b.sheet, council else bids.a.sheet)
  }

  matching = match_rows(bids.a.sheet, bids.b.sheet, council)
  offered = Pair {
    a: by_key(bids.a.sheet, bids.a.name, matching),
    b: by_key(bids.b.sheet, bids.b.name, matching),
  }

  check_item_numbers(bids, council)
  schedule = if council is some(sheet) {
    by_key(sheet, "The schedule", matching)
  } else {
    schedule_from(offered)
  }

  check_markup_numbers(bids, council)
  feet = Pair { a: bids.a.sheet.foot, b: bids.b.sheet.foot }
  schedule_foot = council?.foot else SheetFoot {}
  names = Pair { a: bids.a.name, b: bids.b.name }
  var tender = Tender.empty()
  tender.bidders = Pair { a: bidder(bids.a), b: bidder(bids.b) }
  tender.markups =
    line_up_markups(names, Pair { a: feet.a.rows, b: feet.b.rows }, schedule_foot.rows)
  check_scheduled(names.a, offered.a, schedule)
  check_scheduled(names.b, offered.b, schedule)
  prove is_keyed(schedule, matching)
  for key, listed in schedule {
    // Each item so far has both bids' figures for its key, and no key has been passed over.
    invariant every added in tender.items {
      own_key = key_of(added.code, added.description, matching)
      is_quote_of(added.quotes.a, added.quantity, added.unit, offered.a.get(own_key))
        and is_quote_of(added.quotes.b, added.quantity, added.unit, offered.b.get(own_key))
    }

    invariant every done, _ in schedule {
      _rest.has(done)
        or tender.items.any(added => key_of(added.code, added.description, matching) == done)
    }

    tender.items.push(item_for(key, listed, offered, names, council is not none))
  }

  prove has_bid(tender.items, :a, bids.a.sheet, matching)
  prove has_bid(tender.items, :b, bids.b.sheet, matching)
  prove if council is some(sheet) {
    every scheduled in sheet.items {
      tender.items.any(item => is_same_work(item, scheduled, matching))
    }
  }

  notes = import_notes(bids, council, offered, schedule, tender.markups)
  LinedUp { tender, feet, schedule_foot, notes }
}

fn bidder(bid: Bid) -> Bidder {
  Bidder {
    name: bid.name,
    stated_total: bid.sheet.foot.total?.amount,
    discount: discount_in(bid.sheet.foot.rows),
  }
}

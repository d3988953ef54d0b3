// Refuses a bid that has one row's number beside another row's description, since matching it by
// number would price the wrong work.
import unicode
import ../rules/tender { Name, Pair, Side }
import ./matching { Label, label_of }
import ./numbers { Unreadable }
import ./sheet { Bid, Sheet }

spec fn is_alike(one: Str, other: Str) -> Bool { unicode.name_key(one) == unicode.name_key(other) }

// No row has one item's number and another's description, unless that's a real item too.
spec fn keeps_numbers(rows: [Name], standard: [Name]) -> Bool {
  opaque

  every row in rows {
    numbered = standard.filter(it => not it.code.is_empty())
    if numbered.any(it => is_alike(it.code, row.code))
        and numbered.any(it => is_alike(it.description, row.description)) {
      numbered.any(it => is_alike(it.code, row.code) and is_alike(it.description, row.description))
    }
  }
}

pub spec fn keeps_item_numbers(bid: Sheet, standard: Sheet) -> Bool {
  keeps_numbers(
    bid.items.map(it => Name { code: it.code, description: it.description }),
    standard.items.map(it => Name { code: it.code, description: it.description }),
  )
}

// `standard` is from the schedule or the other bid, and `whose` is what to call that.
fn check_numbers(bidder: Str, rows: [Name], standard: [Name], whose: Str) {
  claim if succeeds { keeps_numbers(rows, standard) }

  numbered = standard.filter(it => not it.code.is_empty())
  var labels = Set<Label>(), numbers = Set<Text>(), number_of = Map<Text, Text>()
  for at, name in numbered {
    invariant every it in numbered[..at] {
      numbers.has(unicode.name_key(it.code)) and number_of.has(unicode.name_key(it.description))
    }

    invariant every known in labels {
      numbered.any(
        it => (unicode.name_key(it.code), unicode.name_key(it.description))
          == (known.number, known.wording)
      )
    }

    label = label_of(name.code, name.description)
    numbers.add(label.number)
    number_of[label.wording] = name.code
    labels.add(label)
  }

  for row in rows {
    label = label_of(row.code, row.description)
    prove if labels.has(label) {
      numbered.any(it => is_alike(it.code, row.code) and is_alike(it.description, row.description))
    }

    if numbers.has(label.number)
        and not labels.has(label)
        and number_of.get(label.wording) is some(other) {
      fail Unreadable {
        why: "{bidder} gives “{row.description}” the number {row.code}, but it's item {other} in {whose}. Give each item the same number in both.",
      }
    }
  }
}

// Each bid's items are held to the schedule's, or to the other bid's if there's none.
pub fn check_item_numbers(bids: Pair<Bid>, council: Sheet?) {
  claim if succeeds {
    keeps_item_numbers(bids.a.sheet, council else bids.b.sheet)
      and keeps_item_numbers(bids.b.sheet, council else bids.a.sheet)
  }

  (a, b) = (bids.a.sheet.item_names(), bids.b.sheet.item_names())
  if council is some(sheet) {
    scheduled = sheet.item_names()
    check_numbers(bids.a.name, a, scheduled, "the schedule")
    check_numbers(bids.b.name, b, scheduled, "the schedule")
  } else {
    check_numbers(bids.b.name, b, a, "{bids.a.name}'s bid")
    check_numbers(bids.a.name, a, b, "{bids.b.name}'s bid")
  }
}

// A markup needn't be in the schedule, so the bids are always held to each other too.
pub fn check_markup_numbers(bids: Pair<Bid>, council: Sheet?) {
  scheduled = council?.foot.markup_names() else []
  for side in [Side.b, :a] {
    (own, rival) = (bids.of(side), bids.of(side.other()))
    markups = own.sheet.foot.markup_names()
    check_numbers(own.name, markups, scheduled, "the schedule")
    check_numbers(own.name, markups, rival.sheet.foot.markup_names(), "{rival.name}'s bid")
  }
}

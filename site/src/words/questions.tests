import ../example { example }
import ../reading/drafts { ItemDraft, draft_of, read_item }
import ../reading/pasted { Pasted }
import ../reading/samples { ash, birch, from_ash_and_birch, headings }
import ../rules/figures { Money }
import ../rules/findings { settle }
import ../rules/helpers { item, quote, tender_of }
import ../rules/tender { Pair, Policy, Quote }

test "a letter gives away nothing of the other bid or the engineer's rates" {
  tender = example()
  side = each(Side.a, Side.b)
  text = letter(tender, side)
  expect not text.contains(tender.name(side.other()))
  for item in tender.items {
    rival = item.quotes.of(side.other())
    for secret in [rival.rate, rival.amount, item.engineer_rate].filter_map(it => it) {
      expect not text.contains(format.written(secret, :dollar))
    }
  }
}

test "a missing figure and a rate of zero each get a question" {
  tender = tender_of([
    item(10, Quote { amount: 50 }, Quote { rate: 5 }),
    item(10, quote(5, 50), quote(0, 0)),
  ])
  expect questions(tender, :a).map(it => it.text) == [
    "The amount is $50.00, but no rate is given. What rate would apply if the quantity changed?",
  ]
  expect questions(tender, :b).map(it => it.text) == [
    "The rate is $5.00, but no amount is given. Was this item counted in your total?",
    "The rate is zero. Will you do this work at no charge, whatever its final quantity?",
  ]
}

test "with an engineer's rate to judge by, no other bid changes a letter at all" (
  own: Quote,
  rivals: (Quote, Quote),
  engineer_rate: Money,
  policy: Policy,
) {
  letters = [rivals.0, rivals.1].map(rival => {
    rock = Item {
      ..item(10, own, rival),
      description: "Rock",
      engineer_rate: max(engineer_rate, 0.01),
    }

    var tender = Tender { ..tender_of([rock]), policy }
    for finding in findings(tender) { settle(edit tender, finding) }
    letter(tender, :a)
  })

  expect letters[0] == letters[1]
}

test "without one, the other bid decides whether a rate is asked about, but isn't quoted" {
  letters = [quote(80, 800), quote(7, 70), quote(81, 810)].map(rival => {
    letter(tender_of([Item { ..item(10, quote(100, 1000), rival), description: "Rock" }]), :a)
  })

  expect letters[0].contains("your rate of $100.00") and letters[0] == letters[1]
  expect letters[2] == "Untitled tender: questions for Bidder A\n"
}

test "with no schedule, an item that only the other bid lists isn't asked about" {
  both = "Item,Description,Unit,Quantity,Rate,Amount\n1,Dig,m,5,2,10\n"
  tender = Pasted { bids: Pair { a: both + "2,Fill,m,4,3,12\n", b: both } }.read(:dollar).tender
  expect questions(tender, :b).is_empty()
}

test "the first bid's wording stays out of the second bidder's letter, schedule or no schedule" {
  top = "Item,Description,Unit,Quantity,Rate,Amount\n"
  bids = Pair { a: top + "1,Rock (sublet to Smith),m,5,10,50", b: top + "1,Rock,m,5" }
  schedule = each("", top + "1,Rock,m,5")
  tender = Pasted { bids, schedule }.read(:dollar).tender
  expect questions(tender, :b).map(it => it.subject) == ["1 Rock"]
}

table Prices | cells: Str {
  sound      | "5,50"
  slip       | "5,60"
  blank      | ","
  no_rate    | ",50"
  no_amount  | "5,"
  free       | "0,0"
}

data Row { prices: Prices, has_unit: Bool }
type Rows = List<Pair<Row?>> where it.size <= 4

// The bids differ in each word that they can differ in and still line up.
fn worded_bid(drawn: Rows, side: Side, is_by_number: Bool) -> Text {
  var bid = headings + "{if is_by_number { "99" } else { "" }},Setup,LS,1,5,5\n"
  for at, rows in drawn {
    row = rows.of(side) else continue
    (letter, work, unit) = if side == :a { ("a", "Work", "m3") } else { ("A", "WORK", "M³") }
    named = if is_by_number {
      "{at}{letter},{work} {at} by {side.name}"
    } else {
      "{side.name}{at},{work} {at}"
    }

    bid.add("{named},{if row.has_unit { unit } else { "" }},10,{row.prices.cells}\n")
  }

  bid + ",Total,,,,55\n"
}

fn sorted_questions(tender: Tender, side: Side) -> List<Text> {
  questions(tender, side).map(it => "{it.subject}: {it.text}").sorted()
}

// No work here is likely to grow, so no rate is high.
test "with no schedule, a bidder is asked just what they would be if there were no other bid" (
  drawn: Rows,
  is_by_number: Bool,
  is_reworded: Bool,
) {
  bids = Pair { a: worded_bid(drawn, :a, is_by_number), b: worded_bid(drawn, :b, is_by_number) }
  var tender = from_ash_and_birch(bids.a, bids.b).read(:dollar).tender
  if is_reworded {
    tender.items = tender.items.map(was => {
      read_item(ItemDraft { ..draft_of(was), description: "{was.description} Ltd" }, was)
    })
  }

  for side in Side.all {
    alone = from_ash_and_birch(bids.of(side), bids.of(side)).read(:dollar).tender
    expect sorted_questions(tender, side) == sorted_questions(alone, side)
  }
}

const night_work = "3,Night working by Smith,LS,1,50,50\n"

test "a high rate is asked about on the right item, past one that's left out" {
  a = headings + night_work + "2,Rock,m3,10,20,200\n"
  tender = from_ash_and_birch(a, headings + "2,Hard rock,m3,10,30,300\n").read(:dollar).tender
  expect questions(tender, :b).map(it => it.subject) == ["2 Hard rock"]
}

test "an amount that the panel enters for an item that's left out counts in the addition" {
  var tender = from_ash_and_birch(ash + night_work, birch + ",Total,,,,1460").read(:dollar).tender
  tender.items[2].quotes.b = quote(60, 60)
  expect questions(tender, :b).is_empty()
  tender.items[2].quotes.b = quote(60, 70)
  expect questions(tender, :b).map(it => it.subject) == ["Bid total"]
  expect letter(tender, :b).contains("The amounts add up to $1,470.00")
}

test "a unit that the panel changes, and an item that it types in, reach both letters" {
  bid = headings + "1,Dig,m2,100,,\n"
  var tender = from_ash_and_birch(bid, bid).read(:dollar).tender
  dig = tender.items[0]
  tender.items = [
    read_item(ItemDraft { ..draft_of(dig), unit: "m3" }, dig),
    read_item(ItemDraft { description: "Kerb", unit: "m", quantity: "5" }, none),
  ]

  text = letter(tender, each(Side.a, Side.b))
  expect text.contains("1 Dig\nNo price is given for 100 m3.")
  expect text.contains("Kerb\nNo price is given for 5 m.")
}

import ../example { example }
import ../reading/drafts { ItemDraft, draft_of, read_item }
import ../reading/pasted { Pasted }
import ../reading/samples { ash, birch, from_ash_and_birch, headings }
import ../rules/drawn { Drawn }
import ../rules/figures { Money }
import ../rules/findings { findings, flaw_of, settle }
import ../rules/helpers { dig_and_rock, discount, item, markup, percentage, quote, tender_of }
import ../rules/tender { Markup, Name, Pair, Policy, Quote }

test "a letter gives away nothing of the other bid or the engineer's rates" {
  tender = example()
  side = each(Side.a, Side.b)
  text = letter(tender, side)
  expect not text.contains(tender.name(side.other()))
  for item in tender.items {
    rival = item.quotes.of(side.other())
    for secret in [rival.rate, rival.amount, item.engineer_rate].filter_map(it => it) {
      expect not text.contains(format.written(secret, :dollar))
    }
  }
}

test "a missing figure and a rate of zero each get a question" {
  tender = tender_of([
    item(10, Quote { amount: 50 }, Quote { rate: 5 }),
    item(10, quote(5, 50), quote(0, 0)),
  ])
  expect questions(tender, :a).map(it => it.text) == [
    "The amount is $50.00, but no rate is given. What rate would apply if the quantity changed?",
    about_total(brief_for(tender, :a)).text,
  ]
  expect questions(tender, :b).map(it => it.text) == [
    "The rate is $5.00, but no amount is given. Was this item counted in your total?",
    "The rate is zero. Will you do this work at no charge, whatever its final quantity?",
    about_total(brief_for(tender, :b)).text,
  ]
}

test "with an engineer's rate to judge by, no other bid changes a letter at all" (
  own: Quote,
  rivals: (Quote, Quote),
  engineer_rate: Money,
  policy: Policy,
) {
  letters = [rivals.0, rivals.1].map(rival => {
    rock = Item {
      ..item(10, own, rival),
      description: "Rock",
      engineer_rate: max(engineer_rate, 0.01),
    }

    var tender = Tender { ..tender_of([rock]), policy }
    for finding in findings(tender) { settle(edit tender, finding) }
    letter(tender, :a)
  })

  expect letters[0] == letters[1]
}

test "without one, the other bid decides whether a rate is asked about, but isn't quoted" {
  letters = [quote(80, 800), quote(7, 70), quote(81, 810)].map(rival => {
    letter(tender_of([Item { ..item(10, quote(100, 1000), rival), description: "Rock" }]), :a)
  })

  expect letters[0].contains("your rate of $100.00") and letters[0] == letters[1]
  expect letters[2] == "Untitled tender: questions for Bidder A\n"
}

test "with no schedule, an item that only the other bid lists isn't asked about" {
  both = headings + "1,Dig,m,5,2,10\n"
  tender = Pasted { bids: Pair { a: both + "2,Fill,m,4,3,12\n", b: both } }.read(:dollar).tender
  expect questions(tender, :b).is_empty()
}

test "the first bid's wording stays out of the second bidder's letter, schedule or no schedule" {
  bids = Pair { a: headings + "1,Rock (sublet to Smith),m,5,10,50", b: headings + "1,Rock,m,5" }
  schedule = each("", headings + "1,Rock,m,5")
  tender = Pasted { bids, schedule }.read(:dollar).tender
  expect questions(tender, :b).map(it => it.subject) == ["1 Rock", "Your corrected total"]
}

table Prices | cells: Str {
  sound      | "5,50"
  slip       | "5,60"
  blank      | ","
  no_rate    | ",50"
  no_amount  | "5,"
  free       | "0,0"
}

data Row { prices: Prices, has_unit: Bool }
type Rows = List<Pair<Row?>> where it.size <= 4

// The bids differ in each word that they can differ in and still line up.
fn worded_bid(drawn: Rows, side: Side, is_by_number: Bool) -> Text {
  var bid = headings + "{if is_by_number { "99" } else { "" }},Setup,LS,1,5,5\n"
  for at, rows in drawn {
    row = rows.of(side) else continue
    (letter, work, unit) = if side == :a { ("a", "Work", "m3") } else { ("A", "WORK", "M³") }
    named = if is_by_number {
      "{at}{letter},{work} {at} by {side.name}"
    } else {
      "{side.name}{at},{work} {at}"
    }

    bid.add("{named},{if row.has_unit { unit } else { "" }},10,{row.prices.cells}\n")
  }

  bid + ",Total,,,,55\n"
}

fn sorted_questions(tender: Tender, side: Side) -> List<Text> {
  questions(tender, side).map(it => "{it.subject}: {it.text}").sorted()
}

// No work here is likely to grow, so no rate is high.
test "with no schedule, a bidder is asked just what they would be if there were no other bid" (
  drawn: Rows,
  is_by_number: Bool,
  is_reworded: Bool,
) {
  bids = Pair { a: worded_bid(drawn, :a, is_by_number), b: worded_bid(drawn, :b, is_by_number) }
  var tender = from_ash_and_birch(bids.a, bids.b).read(:dollar).tender
  if is_reworded {
    tender.items = tender.items.map(was => {
      read_item(ItemDraft { ..draft_of(was), description: "{was.description} Ltd" }, was)
    })
  }

  for side in Side.all {
    alone = from_ash_and_birch(bids.of(side), bids.of(side)).read(:dollar).tender
    expect sorted_questions(tender, side) == sorted_questions(alone, side)
  }
}

const night_work = "3,Night working by Smith,LS,1,50,50\n"

test "a high rate is asked about on the right item, past one that's left out" {
  a = headings + night_work + "2,Rock,m3,10,20,200\n"
  tender = from_ash_and_birch(a, headings + "2,Hard rock,m3,10,30,300\n").read(:dollar).tender
  expect questions(tender, :b).map(it => it.subject) == ["2 Hard rock"]
}

test "an amount that the panel enters for an item that's left out counts in the addition" {
  var tender = from_ash_and_birch(ash + night_work, birch + ",Total,,,,1460").read(:dollar).tender
  tender.items[2].quotes.b = quote(60, 60)
  expect questions(tender, :b).is_empty()
  tender.items[2].quotes.b = quote(60, 70)
  expect questions(tender, :b).map(it => it.subject) == ["Bid total", "Your corrected total"]
  expect letter(tender, :b).contains("The amounts add up to $1,470.00")
}

test "a unit that the panel changes, and an item that it types in, reach both letters" {
  bid = headings + "1,Dig,m2,100,,\n"
  var tender = from_ash_and_birch(bid, bid).read(:dollar).tender
  dig = tender.items[0]
  tender.items = [
    read_item(ItemDraft { ..draft_of(dig), unit: "m3" }, dig),
    read_item(ItemDraft { description: "Kerb", unit: "m", quantity: "5" }, none),
  ]

  text = letter(tender, each(Side.a, Side.b))
  expect text.contains("1 Dig\nNo price is given for 100 m3.")
  expect text.contains("Kerb\nNo price is given for 5 m.")
}

test "a wrong or missing amount for a percentage is asked about, and so is a schedule's blank" {
  var tender = Tender { ..dig_and_rock(), markups: [markup(0, percentage(10, 125), none)] }
  tender.bidders.a.discount = discount(1, :percentage(percentage(2.5)))
  expect questions(tender, :a)[..2].map(it => "{it.subject}: {it.text}") == [
    "Overheads: 10% of $1,300.00 is $130.00, but the bid says $125.00. Which figure did you intend?",
    "Discount: 2.5% of $1,425.00 is $35.63, but no amount is given. Was it counted in your total?",
  ]
  expect questions(tender, :b).map(it => "{it.subject}: {it.text}") == [
    "Overheads: No percentage is given. {left_out}",
    "Your corrected total: {about_total(brief_for(tender, :b)).text}",
  ]
}

test "the other bid's markups and discount change no word of a letter" (
  drawn: Drawn,
  is_listed: [Bool; 4],
  is_typed: Bool,
  side: Side,
) {
  var both = drawn.tender(), alone = drawn.tender()
  both.bidders.of(side).stated_total = 1
  alone.bidders.of(side).stated_total = 1
  alone.bidders.of(side.other()).discount = none
  var kept = List<Markup>()
  for at in 0..both.markups.size {
    edit shared = both.markups[at]
    var names: Pair<Name?> = Pair { a: none, b: none }
    names.of(side) = if is_listed[at] { Name { description: "Own {at}" } } else { none }
    shared.origin = if is_typed { :panel } else { :bids(names) }
    if not is_listed[at] {
      shared.quotes.of(side) = none
      continue
    }

    var own = copy shared
    own.quotes.of(side.other()) = none
    if not is_typed { own.name = Name { description: "Other words" } }
    kept.push(own)
  }

  alone.markups = kept
  expect letter(both, side) == letter(alone, side)
}

test "the questions on a foot are about just what Settle lists" (
  drawn: Drawn,
  amounts: [Money?; 4],
) {
  var tender = drawn.tender()
  for at in 0..tender.markups.size {
    if edit tender.markups[at].quotes.a is some(written) { written.amount = amounts[at] }
  }

  listed = findings(tender).filter(it => it.side == :a and it.row() is not none)
  asked = questions(tender, :a).filter(it => it.subject is "Overheads" | "Discount")
  expect asked.size == listed.size
  for at, finding in listed {
    expect asked[at].text.starts_with(described.problem(tender, flaw_of(tender, finding)))
  }
}

// Each sum of money in the text, in cents.
fn sums_in(text: Str) -> List<Int> {
  text.words().list().filter(word => word.has('$')).map(word => {
    digits = word.bytes.filter(c => c.is_digit()).utf8_lossy().to_int() else panic("it's a sum")
    if word.starts_with("−") { -digits } else { digits }
  })
}

test "the figures in the last question agree with one another, and with the slow model" (
  drawn: Drawn,
  stated: Money?,
  side: Side,
) {
  var tender = drawn.tender()
  tender.bidders.of(side).stated_total = stated
  asked = questions(tender, side).last() else panic("no drawn item has an amount")
  sums = sums_in(asked.text)
  if stated is some(total) { expect sums[0] == total.units }
  expect sums[1] == drawn.total(side, tender.items.map(it => it.quantity))
  if sums[0] == sums[1] {
    expect sums.size == 2 and asked.text.contains("which is unchanged.")
  } else {
    expect sums[2..] == [(sums[1] - sums[0]).abs()]
    expect asked.text.contains(if sums[1] > sums[0] { " more." } else { " less." })
  }
}

test "any irregularity brings the question on the total, and a rate of zero doesn't" {
  prices = each(Prices.all)
  tender = from_ash_and_birch(ash, birch + "3,Kerb,m,10,{prices.cells}").read(:dollar).tender
  expect questions(tender, :b).any(it => it.subject == "Your corrected total")
    == (prices is not :sound | :free)
}

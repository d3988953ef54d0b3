import ./samples { refusal, with_only }

test "items are matched in any order, and one that's left out is a blank" {
  items = with_only("1,Dig,m3,5,2,10\n2,Fill,m,4,3,12", "3,Pave,m,1,9,9\n1,Dig,m³,5,4,20")
    .read(:dollar).tender.items
  expect items.map(it => (it.code, it.quotes.a.rate, it.quotes.b.rate))
    == [("1", some(2), some(4)), ("2", some(3), none), ("3", none, some(9))]
  expect items.all(it => it.engineer_rate is none)
}

test "without numbers, items are matched by description" {
  items = with_only(",Dig,m,5,2,10\n,Fill,m,4,3,12", "8,FILL,m,4,1,4\n9,dig,m,5,4,20")
    .read(:dollar).tender.items
  expect items.map(it => it.quotes.b.rate) == [some(4), some(1)]
}

test "neither bidder's quantity is preferred, so only the schedule can settle a difference" {
  (a, b) = ("1,Dig,m,5,2,10", "1,Dig,m,6,2,12")
  expect refusal(with_only(a, b)).contains("quantities of 5 and 6")
  item = with_only(a, b, council: "1,Dig,m,6,2.50,").read(:dollar).tender.items[0]
  expect item.quantity == 6 and item.engineer_rate == some(2.50)
  expect item.quotes.a.quantity == some(5) and item.quotes.b.quantity is none
}

test "a repeated item, another unit or an extra item is refused" {
  dig = "1,Dig,m,5,2,10\n"
  expect refusal(with_only(dig, dig + dig)).contains("Birch lists “1” twice")
  expect refusal(with_only(dig, "1,Dig,ft,5,2,10")).contains("in ft, and not in m")
  expect refusal(with_only(dig + "2,Extra,m,1,1,1", dig, council: dig))
    .contains("Ash prices “2 Extra”")
}

test "a different description is matched by its number, and noted" {
  expect with_only("1,Dig,m,5,2,10", "1,Pave,m,5,2,10").read(:dollar).notes
    == ["Birch calls “1 Dig” “Pave”."]
}

test "bids in different units are refused, even if the schedule gives no unit" {
  expect refusal(with_only("1,Pipe,m,100,10,1000", "1,Pipe,ft,100,4,400", council: "1,Pipe,,100"))
    .contains("in ft, and not in m")
}

test "a lump sum is known as one, whichever bid gives its unit" {
  (a, b) = each(("", "LS"), ("LS", ""))
  expect with_only("1,Setup,{a},1,9,9", "1,Setup,{b},1,5,5").read(:dollar).tender.items[0].unit
    == "LS"
}

type Number = usual | other | missing
type Term = dig | excavate | trench

// How one list has a piece of work, and whether it gives that number to a further row.
data Entry { number: Number, term: Term, is_repeated: Bool }
data Entries { a: Entry, b: Entry, council: Entry }
type Works = List<Entries> where 1 <= it.size <= 2

// The rate tells the works apart, and is 9 for any further row.
fn entry_rows(work: Int, entry: Entry, whose: Str) -> Text {
  number = if entry.number == :missing { "" } else { "{work}.{Int(entry.number)}" }
  further = if entry.is_repeated { "{number},{whose}'s extra {work},m,1,9,9\n" } else { "" }
  "{number},{entry.term.name} {work},m,1,{work},{work}\n{further}"
}

fn is_one_item(one: Entry, other: Entry, lists: [Entry]) -> Bool {
  is_repeated = lists.any(it => it.is_repeated and it.number == one.number)
  one.term == other.term
    or (one.number != :missing and one.number == other.number and not is_repeated)
}

test "work is counted once if its wording agrees, or else a number that no list repeats" (
  works: Works,
) {
  has_schedule = each(false, true)
  setup = ",Setup,LS,1,9,9\n"
  var a = Text(setup), b = Text(setup), council = Text(setup)
  for work, drawn in works {
    a.add(entry_rows(work, drawn.a, "Ash"))
    b = entry_rows(work, drawn.b, "Birch") + b
    council.add(entry_rows(work, drawn.council, "The council"))
    council.add(",Ash's extra {work},m,1\n,Birch's extra {work},m,1\n")
  }

  are_counted_once = works.map(drawn => {
    if not has_schedule { return is_one_item(drawn.a, drawn.b, [drawn.a, drawn.b]) }

    // A bid's row is the schedule's, or is the other bid's row that has the schedule's wording.
    lists = [drawn.a, drawn.b, drawn.council]
    scheduled = lists.filter(it => it.term == drawn.council.term)
    [drawn.a, drawn.b].all(own => scheduled.any(it => is_one_item(own, it, lists)))
  })

  found = with_only(a, b, council: if has_schedule { council } else { none })
      .read(:dollar) catch e {
    expect has_schedule and are_counted_once.has(false) and e.why.contains("isn't in the schedule")
    return
  }

  for work, drawn in works {
    priced = found.tender.items.filter(item => {
      Side.all.any(side => item.quotes.of(side).rate?.units == some(work * 100))
    })

    expect priced.size == (if are_counted_once[work] { 1 } else { 2 })
    standard = if has_schedule { drawn.council } else { drawn.a }
    is_noted = found.notes.any(it => it.ends_with(" “{drawn.b.term.name} {work}”."))
    expect is_noted == (are_counted_once[work] and drawn.b.term != standard.term)
  }
}

test "a row that lines up by its wording isn't taken by another that has its number" {
  items = with_only("2,Rock,m,5,1,5", "2,Fill,m,5,2,10\n,Rock,m,5,3,15").read(:dollar).tender.items
  expect items.map(it => (it.description, it.quotes.a.rate, it.quotes.b.rate))
    == [("Rock", some(1), some(3)), ("Fill", none, some(2))]
}

test "rows that line up by number are held to one unit and one quantity" {
  rock = ",Setup,LS,1,5,5\n2,Rock,m,5,1,5"
  expect refusal(with_only(rock, "2,Stone,ft,5,1,5"))
    == "Birch measures “2 Stone” in ft, and not in m."
  expect refusal(with_only(rock, "2,Stone,m,6,1,6")).contains("quantities of 5 and 6")
}

test "a reworded row is refused if the schedule and the other bid give its number to two items" {
  expect refusal(with_only("2,Rock,m,5,1,5", "2,Stone,m,5,1,5", council: ",Rock,m,5\n2,Fill,m,5"))
    == "Birch prices “2 Stone”, which isn't in the schedule."
}

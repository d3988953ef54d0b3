import ../rules/findings { findings }
import ../rules/figures { Money }
import ../rules/tender { Quote }
import ./samples { from_ash_and_birch, headings, no_refusal, refusal }

// This bid from Ash, beside an ordinary one from Birch.
fn from_ash(bid: Str) -> Pasted { from_ash_and_birch(bid, headings + "1,Dig,m3,100,12,1200\n") }

fn import_from_ash(bid: Str) -> LinedUp { from_ash(bid).read(:dollar) }

fn stated_total(bid: Str) -> Money? { import_from_ash(bid).tender.bidders.a.stated_total }

fn item_row(number: Int) -> Text { "{number},Dig,m3,100,10,1000\n" }

type Word = base | bid | price | tender | sum | grand | vat
type Words = List<Word> where it.size <= 2

test "the total at the foot of a bid is read, whatever it's called, unless it may be the tax's" (
  before: Words,
  after: Words,
  total: Money,
) {
  var bid = copy headings
  has_subtotals = each(false, true)
  for section in 1..=each(1..=3) {
    bid.add(",Section {section}\n{item_row(section)}")
    if has_subtotals { bid.add(",Total of section {section},,,,1000\n") }
  }

  label = (before.map(it => it.name) + ["total"] + after.map(it => it.name)).join(" ")
  bid.add(",{label},,,,{total}\n,Signed for Ash\n")
  expect if label is "total vat" | "total vat vat" {
    refusal(from_ash(bid)).contains("either the bid's total or the sum of its discount or tax")
  } else {
    stated_total(bid) == some(total)
  }
}

type Line = item | title | total | grand_total | other_sum
type Lines = List<Line> where it.size <= 7

// The README's rule, as a position in `lines`.
fn model_total(lines: [Line]) -> Int? {
  is_total_alone = lines.count(it => it == :total) == 1
  named = lines.find_last_where(it => it == :grand_total or (it == :total and is_total_alone))
  if named is not none { return named }

  last = try lines.find_last_where(it => it is not :item | :title)
  if lines[last..].has(:item) { return none }
  previous = lines[..last].find_last_where(it => it is not :item | :title) else return last
  if lines[previous..last].has(:item) { none } else { last }
}

test "the row that's taken as the total agrees with a plain model" (drawn: Lines) {
  lines = if each(true, false) { [Line.item] + drawn } else { drawn + [Line.item] }

  // A sum row's amount is its position, which tells the rows apart.
  var bid = copy headings
  for at, line in lines {
    bid.add(match line {
      :item => item_row(at)
      :title => ",Drainage\n"
      :total => ",Total,,,,{at}\n"
      :grand_total => ",Grand total,,,,{at}\n"
      :other_sum => ",{if at % 2 == 0 { "Subtotal" } else { "Carried forward" }},,,,{at}\n"
    })
  }

  expect stated_total(bid).map(it => it.units / 100) == model_total(lines)
}

type Heading = known | unknown | blank | no_column
type Extra = no_column | words | numbers

// `name` is what a refusal calls the column, if it holds figures that the page can't place.
data DrawnColumn { heading: Text, cell: Text, name: Text? = none }

fn price_column(heading: Heading, known: Str, price: Money, position: Int) -> List<DrawnColumn> {
  cell = format.written(price, :dollar)
  match heading {
    :known => [DrawnColumn { heading: known, cell }]
    :unknown => [DrawnColumn { heading: "Our {known}", cell, name: "“Our {known}”" }]
    :blank => [DrawnColumn { heading: "", cell, name: "column {position}" }]
    :no_column => []
  }
}

test "a bid is read as written, or refused with the columns at fault" (
  rate: Money,
  amount: Money,
  rates: Heading,
  amounts: Heading,
  extra: Extra,
) {
  var columns: List<DrawnColumn> = match extra {
    :no_column => []
    :words => [DrawnColumn { heading: "Spec", cell: "See drawing 12" }]
    :numbers => [DrawnColumn { heading: "Spec", cell: "2301", name: "“Spec”" }]
  }

  columns += price_column(rates, "Rate", rate, 5 + columns.size)
  columns += price_column(amounts, "Amount", amount, 5 + columns.size)

  // Only the middle item is priced, so a look at just the first or the last would miss it.
  bid = "Item\tDescription\tUnit\tQuantity{columns.map(it => "\t{it.heading}").join("")}\n"
    + "2\tRock\tm3\t10\n"
    + "1\tDig\tm3\t100{columns.map(it => "\t{it.cell}").join("")}\n"
    + "3\tFill\tm3\t10\n"
  names = columns.filter_map(it => it.name)
  found = [rates, amounts].count(it => it == :known)
  if found == 2 or (found == 1 and names.is_empty()) {
    expect import_from_ash(bid).tender.items[1].quotes.a == Quote {
      rate: if rates == :no_column { none } else { some(rate) },
      amount: if amounts == :no_column { none } else { some(amount) },
    }
  } else {
    why = refusal(from_ash(bid))
    expect why.starts_with("Ash's bid") and names.all(name => why.contains(name))
    expect why.contains("“Spec”") == (extra == :numbers)
    expect why.contains("“Rate” for rates") == (rates != :known)
    expect why.contains("“Amount” for amounts") == (amounts != :known)
  }
}

const rates_only = "Item\tDescription\tUnit\tQuantity\tRate\tOther\n1\tDig\tm3\t100\t10\t"

test "an unread figure counts even if it's written in a way that the page wouldn't accept" {
  cell = each(
    "0",
    ".5",
    " 1,200.50 ",
    "£ 12",
    "12.3456",
    "-500",
    "(500)",
    "-$500",
    "12,50 €",
    "1.200,50",
    "1 200",
    "$12/m3",
    "999999999999999999999",
  )
  expect refusal(from_ash(rates_only + cell)).contains("“Other”")
}

test "words, references and numbers outside an item's row aren't unread figures" {
  cell = each("", "-", "$ -", "incl", "A12", "2.1.3", "03 30 00", "2027-01-09", "\n\tPage\t\t\t\t2")
  expect refusal(from_ash(rates_only + cell)) == no_refusal
}

test "the council's schedule needs no prices, whatever other columns it has" {
  bid = headings + item_row(1)
  schedule = "Item,Description,Unit,Quantity"
    + each("\n1,Dig,m3,100", ",Budget\n1,Dig,m3,100,9", ",Rate,Spec\n1,Dig,m3,100,,2301")
  tender = Pasted { bids: Pair { a: bid, b: bid }, schedule }.read(:dollar).tender
  expect tender.items.map(it => it.engineer_rate) == [none]
}

type Gap = empty | spaces | dash | symbol | word
type Cell = figure(Money) | gap(Gap)
type Entry = row(rate: Cell, amount: Cell) | cut_short | left_out
type Entries = List<(Entry, Entry)> where it.size <= 4

fn cell_text(cell: Cell) -> Text {
  match cell {
    :figure(money) => format.written(money, :dollar)
    :gap(gap) => ["", " \u{a0}", "-", "$", "Incl."][Int(gap)]
  }
}

fn entry_text(number: Int, entry: Entry) -> Text {
  start = "{number}\tWork {number}\tm\t10"
  match entry {
    :row(rate, amount) => "{start}\t{cell_text(rate)}\t{cell_text(amount)}\n"
    :cut_short => "{start}\n"
    :left_out => ""
  }
}

fn model_quote(entry: Entry) -> Quote {
  :row(rate, amount) = entry else return Quote {}
  Quote {
    rate: if rate is :figure(money) { some(money) } else { none },
    amount: if amount is :figure(money) { some(money) } else { none },
  }
}

test "each figure reaches its own bidder and item, and each gap is a blank to settle" (
  drawn: Entries,
) {
  has_schedule = each(false, true)

  // The first item keeps each bid from being empty, and the second bid lists the rest backward.
  top = "Item\tDescription\tUnit\tQuantity\tRate\tAmount\n99\tSetup\tLS\t1\t5\t5\n"
  var bids: Pair<Text> = Pair { a: "", b: "" }, schedule = ""
  for number, (a, b) in drawn {
    bids.a += entry_text(number, a)
    bids.b = entry_text(number, b) + bids.b
    schedule += entry_text(number, :cut_short)
  }

  pasted = Pasted {
    bids: Pair { a: top + bids.a, b: top + bids.b },
    schedule: if has_schedule { top + schedule } else { "" },
  }

  tender = pasted.read(:dollar).tender
  for number, (a, b) in drawn {
    place = tender.items.find_where(item => item.code == "{number}")
    expect (place is none) == (a == :left_out and b == :left_out and not has_schedule)
    at = place else continue
    for (side, entry) in [(Side.a, a), (Side.b, b)] {
      quote = model_quote(entry)
      expect tender.items[at].quotes.of(side) == quote
      is_open_blank = findings(tender)
        .any(it => it.side == side and it.place == :line(at, :blank) and not it.is_settled)
      expect is_open_blank == (quote == Quote {} or quote == Quote { amount: 0 })
    }
  }
}

fn dig_under(price_headings: Str, prices: Str) -> Text {
  "Item,Description,Unit,Quantity,{price_headings}\n1,Dig,m3,100,{prices}\n"
}

test "the engineer's rate on a bid form isn't taken for the bidder's" {
  bid = dig_under("Engineer's rate,Price,Amount", "11,10,1000")
  expect import_from_ash(bid).tender.items[0].quotes.a == Quote { rate: 10, amount: 1000 }
}

test "an empty column of rates doesn't hide the one that the bidder filled in" {
  expect refusal(from_ash(dig_under("Rate,Tendered Rate,Amount", ",13,1000")))
    == "Ash's bid can't be read. No column of rates was found. There are unread figures in “Tendered Rate”. Delete the empty column “Rate”. Use the heading “Rate” for rates."
}

test "nor does it hide the engineer's rates in the schedule" {
  bid = headings + item_row(1)
  schedule = dig_under("Engineer's rate,Rate,Amount", "7,,")
  tender = Pasted { bids: Pair { a: bid, b: bid }, schedule }.read(:dollar).tender
  expect tender.items[0].engineer_rate == some(7)
}

// A column that looks like one of the bidder's prices, but isn't.
table Decoy  | heading: Str      | cell: Str {
  engineer   | "Engineer's rate" | "11"
  rate       | "Rate"            | ""
  unit_price | "Unit price"      | "-"
  amount     | "Amount"          | ""
  total      | "Total"           | "$ -"
}

test "whatever other price columns a form has, a bid gets its own prices or is refused" (
  drawn: List<(Decoy, Bool)>,
) {
  rates = each("Rate", "Price", "Tendered Rate")
  amounts = each("Amount", "Extension", "Extended Amount")
  var columns: List<(Str, Str)> = [(rates, "13"), (amounts, "1000")], has_empty = false
  for (decoy, is_first) in drawn[..min(drawn.size, 3)] {
    if columns.any(it => it.0 == decoy.heading) { continue }
    columns.insert(if is_first { 0 } else { columns.size }, (decoy.heading, decoy.cell))
    has_empty = has_empty or decoy != :engineer
  }

  bid = dig_under(columns.map(it => it.0).join(","), columns.map(it => it.1).join(","))
  lined_up = import_from_ash(bid) catch _ {
    expect has_empty or rates == "Tendered Rate" or amounts == "Extended Amount"
    return
  }

  expect lined_up.tender.items[0].quotes.a == Quote { rate: 13, amount: 1000 }
}

test "the usual longer headings for a unit and a description are read" {
  top = "Item,Description of Works,Unit of Measure,Quantity,Rate,Amount\n"
  item = import_from_ash(top + "1,Dig,m3,100,10,1000").tender.items[0]
  expect (item.code, item.description, item.unit) == ("1", "Dig", "m3")
  expect refusal(from_ash(top + "1,Dig,yd3,100,10,1000")).contains("in m3, and not in yd3")
}

test "a column that wasn't read is named before the import" {
  bid = dig_under("Tendered Rate,Amount,Remarks", "USD 13,1000,")
  expect import_from_ash(bid).notes == ["In Ash's bid, nothing was read from “Tendered Rate”."]
}

test "so are priced rows above the headings" {
  above = "Ash's tender\nItem,Description,Amount\nP1,Site setup,5000\nP2,Insurance,800\n"
  expect import_from_ash(above + headings + item_row(1)).notes == [
    "In Ash's bid, 2 rows with figures are above the headings and went unread, starting at “P1 Site setup 5000”.",
  ]
}

type Source = first_bid | second_bid | schedule

// `text` stands in for one of three sheets that are otherwise alike.
fn import_with(source: Source, text: Str) -> LinedUp {
  sheets = Source.all.map(it => if it == source { Text(text) } else { headings + item_row(1) })
  Pasted { bids: Pair { a: sheets[0], b: sheets[1] }, schedule: sheets[2] }.read(:dollar)
}

test "whatever a sheet has that isn't read, the panel is told before it accepts the import" (
  source: Source,
  is_unknown: [Bool; 6],
  above: Money?,
) {
  var names: List<Text> = headings.trim().split(',').list().map(it => Text(it))
  for at, edit name in names {
    if is_unknown[at] { name = "Our {name}" }
  }

  top = above.map(amount => "P1,Site setup,{amount}\n") else "Mill Lane, phase 2\n"
  lined_up = import_with(source, "{top}{names.join(",")}\n{item_row(1)}") catch _ {
    expect is_unknown.has(true)
    return
  }

  said = lined_up.notes.join(" ")
  for at, name in names { expect said.contains("“{name}”") == is_unknown[at] }
  expect said.contains("Site setup") == (above is not none)
}

// What a heading may have in brackets, and the sign that it stands for.
table Mark   | text: Str | sign: Str {
  usd        | "USD"     | "$"
  eur        | "EUR"     | "€"
  gbp        | "GBP"     | "£"
  dollar     | "$"       | "$"
  euro       | "€"       | "€"
  pound      | "£"       | "£"
  lower_case | "in gbp"  | "£"
  per_unit   | "EUR/m3"  | "€"
  other      | "CAD"     | ""
  in_a_word  | "Europe"  | ""
}

type Headed = rate | amount | engineer_rate
type Marks = List<(Source, Headed, Mark)> where it.size <= 3

fn currency_of(sheets: [Text], usual: Currency) -> Currency? {
  pasted = Pasted { bids: Pair { a: sheets[0], b: sheets[1] }, schedule: sheets[2] }
  some(pasted.read(usual).tender.currency) catch e {
    expect e.why.ends_with("Give every price in one currency.")
    none
  }
}

test "a currency in the heading of a price column that's read counts as its sign in a cell does" (
  marks: Marks,
  in_cell: Currency?,
  usual: Currency,
) {
  var headed = List<Text>(), signed = List<Text>()
  for source in Source.all {
    var names: List<Text> = ["Rate", "Amount", "Engineer's rate"], signs = ""
    for (_, column, mark) in marks.filter(it => it.0 == source) {
      names[Int(column)].add(" ({mark.text})")

      // The engineer's rate is read only in the schedule, where it takes the other rate's place.
      is_read = column != (if source == :schedule { Headed.rate } else { :engineer_rate })
      if is_read or mark.text == mark.sign { signs.add(mark.sign) }
    }

    prices = "{if source == :first_bid { in_cell?.symbol else "" } else { "" }}10,1000,9"
    headed.push(dig_under(names.join(","), prices))
    signed.push(dig_under("Rate,Amount,Engineer's rate,Note", "{prices},{signs}"))
  }

  expect currency_of(headed, usual) == currency_of(signed, usual)
}

test "a currency's letters count nowhere else" {
  bid = "Item,Description (EUR),Unit,Quantity,Rate,Amount,Fee (EUR)\n1,EUR pallets,m3,100,10,1000,5"
  expect import_from_ash(bid).tender.currency == :dollar
}

table Filler | text: Str  | has_letter: Bool {
  empty      | ""         | false
  dash       | "–"        | false
  symbol     | "$ -"      | false
  included   | "Included" | true
  incl       | "$ incl."  | true
  nil        | "NIL"      | true
  not_apply  | "n/a"      | true
  to_confirm | "TBC"      | true
}

type Fillers = List<(Filler, Filler)> where it.size <= 4

// The rows differ only at the end of a long description, so a name that's cut short won't do.
fn long_name(number: Int) -> Text { "Traffic control on all of the approaches to gate {number}" }

test "each row that's taken for a heading is named just if a letter stands in for its price" (
  source: Source,
  drawn: Fillers,
) {
  var text = headings + "1,Dig,m3,100,Included,\n"
  for number, (rate, amount) in drawn {
    text.add(",{long_name(number)},,,{rate.text},{amount.text}\n{headings}")
  }

  lined_up = import_with(source, text)
  whose = ["Bidder A's bid", "Bidder B's bid", "the schedule"][Int(source)]
  expect lined_up.tender.items.size == 1
  expect lined_up.notes.size
    == drawn.count(((rate, amount)) => rate.has_letter or amount.has_letter)
  for number, (rate, amount) in drawn {
    is_named = lined_up.notes.any(note => note.contains(whose) and note.contains(long_name(number)))
    expect is_named == (rate.has_letter or amount.has_letter)
  }
}

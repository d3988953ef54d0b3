import ../rules/helpers { percentage }
import ./samples { ash, bid_refusal, headings, no_refusal, roles }
import ./sheet { Document, read_sheet }

const bond = Name { description: "Bond" }

test "a percentage is the rate, or else the quantity, or else the one in the name" {
  row = each(
    ",Bond 7%,%,8,10,130",
    ",Bond 7%,%,10,,130",
    ",Bond 7%,%,10,-,130",
    ",Bond 7%,,,10%,130",
    ",Bond 7%,,10%,1300,130",
    ",Bond 10%,,,130,130",
    ",Bond 10%,%,,,130",
    "Bond (10%),,,,,130",
  )
  expect roles(row) == [:markup(bond, percentage(10, amount: 130))]
}

test "a markup may be left empty, or lack its amount" {
  expect roles(each(",Bond,%", ",Bond,%,,nil,-", ",Bond,%,,,0.00")) == [:markup(bond, none)]
  expect roles(",Bond,,,10%") == [:markup(bond, percentage(10))]
}

// The row's roles, or else the reason that it's refused, which follows the row's own cells.
fn outcome(row: Str, document: Document) -> (List<Role>, Text) {
  found = read_sheet(ash + row, document: document) catch e {
    return ([], e.why.cut(':').1 else "")
  }

  (found.foot.map(line => line.role), "")
}

test "beside the unit %, a quantity of 1 changes nothing, and any other is the percentage" (
  rate: Percent?,
  amount: Money?,
  other: Percent,
) {
  document = each(Document.bid, :schedule)
  start = "3,{each("Bond", "Bond 5%", "Discount", "Discount 5%", "VAT")},%"
  prices = "{rate.map(it => "{it}") else "-"},{amount.map(it => "{it}") else ""}"
  expect outcome("{start},{each("1", "1.000", "01")},{prices}", document)
    == outcome("{start},,{prices}", document)
  expect outcome("{start},{other}{if other == 1 { "%" } else { "" }},,", document)
    == outcome("{start},,{other},", document)
}

test "headings, sums and items stay what they are" {
  expect roles(each(",Discount", ",Bond 10%", ",VAT,,,,nil")) == [:heading]
  expect roles(each(",Discount (%)", ",Total less 10% discount", ",Rates include a 5% discount"))
    == [:heading]
  expect roles(",Total less 10% discount,,,,5") is [:sum(_)]
  expect roles(each(",Total after discount,,,,5", ",Total with 20% VAT,,,,5")) is [:sum(_)]
  expect roles(each("3,Landfill tax,t,2,50,100", "3,Fill compacted to 100%,m3,10,5,50")).is_empty()
  expect roles(",Bond (10% of subtotal),,,,130") is [:markup(_, _)]
}

test "tax is left out, whatever its figures" {
  expect roles(each(",VAT,,,,260", ",GST,%,,10", ",Sales tax 8.875%,,,,115.38", ",VAT,,20%,,260"))
    == [:tax]
}

test "a fixed discount may be as large as the amounts above it, and no larger" {
  expect bid_refusal(ash + ",Bond 10%,,,,130\n,Discount,,,,1430") == no_refusal
  expect bid_refusal(ash + ",Discount,,,,1300.01\n,Bond 10%,,,,130")
    == "In the row “Discount”: The discount is larger than the amounts above it."
}

table Drawn | text: Str {
  item      | "1,Dig,m3,1,99,99"
  title     | ",Notes"
  sum       | ",Total,,,,"
  markup    | ",Bond,%,,0,0"
  discount  | ",Discount,,,,0"
  tax       | ",VAT,,,,0"
}

type Rows = List<Drawn> where it.size <= 6

test "any run of rows is refused, or has its total found, as a plain model says" (drawn: Rows) {
  var bid = headings + Drawn.item.text, last_item = -1
  for at, row in drawn {
    bid.add("\n{row.text}{if row == :sum { "{at}" } else { "" }}")
    if row == :item { last_item = at }
  }

  tax = drawn.find(:tax) else drawn.size
  is_refused = drawn[..last_item + 1].any(it => it is :markup | :discount | :tax)
    or drawn[tax..].any(it => it is :markup | :discount)
    or drawn.count(it => it == :discount) > 1
  expect (bid_refusal(bid) != no_refusal) == is_refused
  if is_refused { return }

  // Every sum is called "Total", so one of several is the bid's only if it follows another.
  from = (drawn.find_last_where(it => it is :markup | :discount) else -1) + 1
  sums = List.filled_by(tax, at => at).filter(at => at >= from and drawn[at] == :sum)
  is_found = sums.size == 1 or (sums.size > 1 and sums[sums.size - 2] > last_item)
  sheet = read_sheet(bid)
  expect sheet.total.map(it => it.amount.units / 100) == (if is_found { sums.last() } else { none })
  expect sheet.foot.size == drawn.size - last_item - 1
}

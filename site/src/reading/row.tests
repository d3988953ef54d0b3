import ../rules/helpers { percentage }
import ./samples { ash, contents }
import ./sheet { Document, read_sheet }

const bond = Name { description: "Bond" }

test "a percentage is the rate, or else the quantity, or else the one in the name" {
  row = each(
    ",Bond 7%,%,8,10,130",
    ",Bond 7%,%,10,,130",
    ",Bond 7%,%,10,-,130",
    ",Bond 7%,,,10%,130",
    ",Bond 7%,,10%,1300,130",
    ",Bond 10%,,,130,130",
    ",Bond 10%,%,,,130",
    "Bond (10%),,,,,130",
  )
  expect contents(row) == [:markup(bond, percentage(10, amount: 130))]
}

test "a markup may be left empty, or lack its amount" {
  expect contents(each(",Bond,%", ",Bond,%,,nil,-", ",Bond,%,,,0.00")) == [:markup(bond, none)]
  expect contents(",Bond,,,10%") == [:markup(bond, percentage(10))]
}

// The row's contents, or else the reason that it's refused, which follows the row's own cells.
fn outcome(row: Str, document: Document) -> (List<Content>, Text) {
  found = read_sheet(ash + row, document: document) catch e {
    return ([], e.why.cut(':').1 else "")
  }

  (found.foot.rows.map(it => it.content), "")
}

test "beside the unit %, a quantity of 1 changes nothing, and any other is the percentage" (
  rate: Percent?,
  amount: Money?,
  other: Percent,
) {
  document = each(Document.bid, :schedule)
  start = "3,{each("Bond", "Bond 5%", "Discount", "Discount 5%", "VAT")},%"
  prices = "{rate.map(it => "{it}") else "-"},{amount.map(it => "{it}") else ""}"
  expect outcome("{start},{each("1", "1.000", "01")},{prices}", document)
    == outcome("{start},,{prices}", document)
  expect outcome("{start},{other}{if other == 1 { "%" } else { "" }},,", document)
    == outcome("{start},,{other},", document)
}

test "headings, sums and items stay what they are" {
  expect contents(each(",Discount", ",Bond 10%", ",VAT,,,,nil")) == [:heading]
  expect contents(each(",Discount (%)", ",Total less 10% discount", ",Rates include a 5% discount"))
    == [:heading]
  expect contents(",Total less 10% discount,,,,5") is [:sum(_)]
  expect contents(each(",Total after discount,,,,5", ",Total with 20% VAT,,,,5")) is [:sum(_)]
  expect contents(each("3,Landfill tax,t,2,50,100", "3,Fill compacted to 100%,m3,10,5,50"))
    .is_empty()
  expect contents(",Bond (10% of subtotal),,,,130") is [:markup(_, _)]
}

test "tax is left out, whatever its figures" {
  expect contents(
    each(",VAT,,,,260", ",GST,%,,10", ",Sales tax 8.875%,,,,115.38", ",VAT,,20%,,260")
  ) == [:tax]
}

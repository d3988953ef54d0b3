import ./samples { ash, bid_refusal, headings, no_refusal }
import ./sheet { Document, read_sheet }

fn roles(rows: Str) -> List<Role> { read_sheet(ash + rows).foot.map(line => line.role) }

fn ten_percent(amount: Money?) -> Percentage { Percentage { percent: 10, amount } }

const bond = Name { description: "Bond" }

test "a percentage is the rate, or else the quantity, or else the one in the name" {
  row = each(
    ",Bond 7%,%,8,10,130",
    ",Bond 7%,%,10,,130",
    ",Bond 7%,%,10,-,130",
    ",Bond 7%,,,10%,130",
    ",Bond 7%,,10%,1300,130",
    ",Bond 10%,,,130,130",
    ",Bond 10%,%,,,130",
    "Bond (10%),,,,,130",
  )
  expect roles(row) == [:markup(bond, ten_percent(130))]
}

test "a markup may be left empty, or lack its amount" {
  expect roles(each(",Bond,%", ",Bond,%,,nil,-", ",Bond,%,,,0.00")) == [:markup(bond, none)]
  expect roles(",Bond,,,10%") == [:markup(bond, ten_percent(none))]
}

// The row's roles, or else the reason that it's refused, which follows the row's own cells.
fn outcome(row: Str, document: Document) -> (List<Role>, Text) {
  found = read_sheet(ash + row, document: document) catch e {
    return ([], e.why.cut(':').1 else "")
  }

  (found.foot.map(line => line.role), "")
}

test "beside the unit %, a quantity of 1 changes nothing, and any other is the percentage" (
  rate: Percent?,
  amount: Money?,
  other: Percent,
) {
  document = each(Document.bid, :schedule)
  start = "3,{each("Bond", "Bond 5%", "Discount", "Discount 5%", "VAT")},%"
  prices = "{rate.map(it => "{it}") else "-"},{amount.map(it => "{it}") else ""}"
  expect outcome("{start},{each("1", "1.000", "01")},{prices}", document)
    == outcome("{start},,{prices}", document)
  expect outcome("{start},{other}{if other == 1 { "%" } else { "" }},,", document)
    == outcome("{start},,{other},", document)
}

fn offer(row: Str) -> Offer? {
  [:discount(_, given)] = roles(row) else panic("the row is a discount")
  given
}

test "a discount is a percentage if it has one, and otherwise a fixed amount" {
  expect offer(
    each(",Less discount 10%,,,,-130", ",Discount,%,,-10,130", ",Discount,LS,1,10%,(130)")
  ) == some(:percentage(ten_percent(130)))
  expect offer(
    each(
      ",Discount,,,,500",
      "9,Discount,LS,1,-500,-500",
      "9,Discount,LS,1,-500",
      ",Discount on total,,,,-500",
    )
  ) == some(:fixed(500))
  expect offer(each(",Discount,%", "9,Discount,LS,1,,")) is none
  expect bid_refusal(ash + "9,Discount,,100,-1,").contains("needs a percentage or an amount")
}

test "a discount with a quantity and a unit could be work, so it's refused wherever it stands" {
  row = each(
    "3,Paving at the discount store,m2,10,20,200",
    "3,Paving at the discount store,m2,10,,",
    "3,Paving at the discount store,m2,1,20,20",
    "3,Discount store signs,item,4,50,200",
    "3,Discount 5%,m2,10,20,200",
    "9,Discount,m3,100,-1,",
  )
  expect bid_refusal(ash + row + each("", "\n4,Kerb,m,5,2,10")).ends_with(work_or_discount)
}

test "a discount may be a percentage or a lump sum, or lack either a quantity or a unit" {
  expect offer(
    each("3,Discount,%,10,,130", "3,Discount,sum,10%,,130", "3,Discount,sum,1300,10%,130")
  ) == some(:percentage(ten_percent(130)))
  expect offer(
    each(
      "3,Discount,sum,1,50,50",
      "3,Discount,Item,1.00,50,50",
      "3,Discount,L.S.,-1,50,-50",
      "3,Discount,m2,,,50",
      "3,Discount,m2,-,,50",
      "3,Discount,,10,5,50",
      "3,Discount,-,1,50,50",
    )
  ) == some(:fixed(50))
}

test "a fixed discount is refused just if its rate and amount differ, signs aside" (
  rate: Money,
  other: Money,
) {
  amount = each(rate, other)
  (start, count) = each(("3,Discount,sum,1", 1), (",Discount,,", 1), ("3,Discount,,10", 10))
  figures = each("{rate},{amount}", "-{rate},({amount})", "{rate},{amount}-")
  said = bid_refusal("{headings}1,Dig,m3,1,,100000000000\n{start},{figures}")
  expect if rate.units * count == amount.units {
    said == no_refusal
  } else {
    figures.split(',').list().all(figure => said.contains("“{figure}”"))
  }
}

table Spelling | text: Str         | percent: Percent? {
  plain        | "2.5%"            | 2.5
  spaced       | "(10 %)"          | 10
  fraction     | "2½%"             | none
  half         | "½ %"             | none
  slashed      | "2 1/2%"          | none
  wide         | "10％"            | none
  one_word     | "10 Percent"      | none
  two_words    | "10 per cent"     | none
  hyphened     | "10 PER-CENT"     | none
  backward     | "%10"             | none
  long         | "percentage (10)" | none
}

test "a discount with a percentage in it has that percentage or is refused, however it's laid out" {
  for spelling in Spelling.all {
    for layout in [
      ",Discount *,,,,35",
      ",Discount *,,,35,",
      ",Discount *,,,,",
      ",Discount * from the total,,,,35",
      "Discount *,,,,,-35",
      "3,* discount,sum,1,35,35",
      "3,Discount *,sum,1,,",
      "3,Discount *,%,,,",
      "3,Discount,%,*,,",
      "3,Discount,,*,,35",
      "3,Discount,,,*,35",
    ] {
      row = layout.replace("*", spelling.text)
      found = roles(row) catch _ { continue }
      percent = if found is [:discount(_, some(:percentage(given)))] {
        some(given.percent)
      } else {
        none
      }

      expect (row, percent is not none and percent == spelling.percent) == (row, true)
    }
  }
}

test "with a bare sign for its percentage, a discount is refused unless it's empty" {
  sign = each("%", "percent", "per cent")
  start = each("3,Discount ({sign}),sum,1", "3,Discount ({sign}),-,", "3,Discount,{sign} off,")
  expect offer(start + each(",,", ",nil,-")) is none
  expect bid_refusal(ash + start + each(",10,", ",,140", ",140,140", ",,0.00"))
    .contains("under Rate")
}

test "headings, sums and items stay what they are" {
  expect roles(each(",Discount", ",Bond 10%", ",VAT,,,,nil")) == [:heading]
  expect roles(each(",Discount (%)", ",Total less 10% discount", ",Rates include a 5% discount"))
    == [:heading]
  expect roles(",Total less 10% discount,,,,5") is [:sum(_)]
  expect roles(each(",Total after discount,,,,5", ",Total with 20% VAT,,,,5")) is [:sum(_)]
  expect roles(each("3,Landfill tax,t,2,50,100", "3,Fill compacted to 100%,m3,10,5,50")).is_empty()
  expect roles(",Bond (10% of subtotal),,,,130") is [:markup(_, _)]
}

test "tax is left out, whatever its figures" {
  expect roles(each(",VAT,,,,260", ",GST,%,,10", ",Sales tax 8.875%,,,,115.38", ",VAT,,20%,,260"))
    == [:tax]
}

test "a fixed discount may be as large as the amounts above it, and no larger" {
  expect bid_refusal(ash + ",Bond 10%,,,,130\n,Discount,,,,1430") == no_refusal
  expect bid_refusal(ash + ",Discount,,,,1300.01\n,Bond 10%,,,,130")
    == "In the row “Discount”: The discount is larger than the amounts above it."
}

table Drawn | text: Str {
  item      | "1,Dig,m3,1,99,99"
  title     | ",Notes"
  sum       | ",Total,,,,"
  markup    | ",Bond,%,,0,0"
  discount  | ",Discount,,,,0"
  tax       | ",VAT,,,,0"
}

type Rows = List<Drawn> where it.size <= 6

test "any run of rows is refused, or has its total found, as a plain model says" (drawn: Rows) {
  var bid = headings + Drawn.item.text, last_item = -1
  for at, row in drawn {
    bid.add("\n{row.text}{if row == :sum { "{at}" } else { "" }}")
    if row == :item { last_item = at }
  }

  tax = drawn.find(:tax) else drawn.size
  is_refused = drawn[..last_item + 1].any(it => it is :markup | :discount | :tax)
    or drawn[tax..].any(it => it is :markup | :discount)
    or drawn.count(it => it == :discount) > 1
  expect (bid_refusal(bid) != no_refusal) == is_refused
  if is_refused { return }

  // Every sum is called "Total", so one of several is the bid's only if it follows another.
  from = (drawn.find_last_where(it => it is :markup | :discount) else -1) + 1
  sums = List.filled_by(tax, at => at).filter(at => at >= from and drawn[at] == :sum)
  is_found = sums.size == 1 or (sums.size > 1 and sums[sums.size - 2] > last_item)
  sheet = read_sheet(bid)
  expect sheet.total.map(it => it.amount.units / 100) == (if is_found { sums.last() } else { none })
  expect sheet.foot.size == drawn.size - last_item - 1
}

import ./samples { ash, bid_refusal, headings, no_refusal }
import ./sheet { read_sheet }

test "a fixed discount may be as large as the amounts above it, and no larger" {
  expect bid_refusal(ash + ",Bond 10%,,,,130\n,Discount,,,,1430") == no_refusal
  expect bid_refusal(ash + ",Discount,,,,1300.01\n,Bond 10%,,,,130")
    == "In the row “Discount”: The discount is larger than the amounts above it."
}

table Drawn | text: Str {
  item      | "1,Dig,m3,1,99,99"
  title     | ",Notes"
  sum       | ",Total,,,,"
  markup    | ",Bond,%,,0,0"
  discount  | ",Discount,,,,0"
  tax       | ",VAT,,,,0"
}

type Rows = List<Drawn> where it.size <= 6

test "any run of rows is refused, or has its total found, as a plain model says" (drawn: Rows) {
  var bid = headings + Drawn.item.text, last_item = -1
  for at, row in drawn {
    bid.add("\n{row.text}{if row == :sum { "{at}" } else { "" }}")
    if row == :item { last_item = at }
  }

  tax = drawn.find(:tax) else drawn.size
  is_refused = drawn[..last_item + 1].any(it => it is :markup | :discount | :tax)
    or drawn[tax..].any(it => it is :markup | :discount)
    or drawn.count(it => it == :discount) > 1
  expect (bid_refusal(bid) != no_refusal) == is_refused
  if is_refused { return }

  // Every sum is called "Total", so one of several is the bid's only if it follows another.
  from = (drawn.find_last_where(it => it is :markup | :discount) else -1) + 1
  sums = List.filled_by(tax, at => at).filter(at => at >= from and drawn[at] == :sum)
  is_found = sums.size == 1 or (sums.size > 1 and sums[sums.size - 2] > last_item)
  sheet = read_sheet(bid)
  expect sheet.foot.total.map(it => it.amount.units / 100)
    == (if is_found { sums.last() } else { none })
  expect sheet.foot.rows.size == drawn.size - last_item - 1
}

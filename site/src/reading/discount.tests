import ../rules/figures { Percent }
import ../rules/helpers { percentage }
import ./samples { ash, bid_refusal, contents, headings, no_refusal }

fn offer(row: Str) -> Offer? {
  [:discount(_, given)] = contents(row) else panic("the row is a discount")
  given
}

test "a discount is a percentage if it has one, and otherwise a fixed amount" {
  expect offer(
    each(",Less discount 10%,,,,-130", ",Discount,%,,-10,130", ",Discount,LS,1,10%,(130)")
  ) == some(:percentage(percentage(10, amount: 130)))
  expect offer(
    each(
      ",Discount,,,,500",
      "9,Discount,LS,1,-500,-500",
      "9,Discount,LS,1,-500",
      ",Discount on total,,,,-500",
    )
  ) == some(:fixed(500))
  expect offer(each(",Discount,%", "9,Discount,LS,1,,")) is none
  expect bid_refusal(ash + "9,Discount,,100,-1,").contains("needs a percentage or an amount")
}

test "a discount with a quantity and a unit could be work, so it's refused wherever it stands" {
  row = each(
    "3,Paving at the discount store,m2,10,20,200",
    "3,Paving at the discount store,m2,10,,",
    "3,Paving at the discount store,m2,1,20,20",
    "3,Discount store signs,item,4,50,200",
    "3,Discount 5%,m2,10,20,200",
    "9,Discount,m3,100,-1,",
  )
  expect bid_refusal(ash + row + each("", "\n4,Kerb,m,5,2,10")).ends_with(work_or_discount)
}

test "a discount may be a percentage or a lump sum, or lack either a quantity or a unit" {
  expect offer(
    each("3,Discount,%,10,,130", "3,Discount,sum,10%,,130", "3,Discount,sum,1300,10%,130")
  ) == some(:percentage(percentage(10, amount: 130)))
  expect offer(
    each(
      "3,Discount,sum,1,50,50",
      "3,Discount,Item,1.00,50,50",
      "3,Discount,L.S.,-1,50,-50",
      "3,Discount,m2,,,50",
      "3,Discount,m2,-,,50",
      "3,Discount,,10,5,50",
      "3,Discount,-,1,50,50",
    )
  ) == some(:fixed(50))
}

test "a fixed discount is refused just if its rate and amount differ, signs aside" (
  rate: Money,
  other: Money,
) {
  amount = each(rate, other)
  (start, count) = each(("3,Discount,sum,1", 1), (",Discount,,", 1), ("3,Discount,,10", 10))
  figures = each("{rate},{amount}", "-{rate},({amount})", "{rate},{amount}-")
  said = bid_refusal("{headings}1,Dig,m3,1,,100000000000\n{start},{figures}")
  expect if rate.units * count == amount.units {
    said == no_refusal
  } else {
    figures.split(',').list().all(figure => said.contains("“{figure}”"))
  }
}

table Spelling | text: Str         | percent: Percent? {
  plain        | "2.5%"            | 2.5
  spaced       | "(10 %)"          | 10
  fraction     | "2½%"             | none
  half         | "½ %"             | none
  slashed      | "2 1/2%"          | none
  wide         | "10％"            | none
  one_word     | "10 Percent"      | none
  two_words    | "10 per cent"     | none
  hyphened     | "10 PER-CENT"     | none
  backward     | "%10"             | none
  long         | "percentage (10)" | none
}

test "a discount with a percentage in it has that percentage or is refused, however it's laid out" {
  for spelling in Spelling.all {
    for layout in [
      ",Discount *,,,,35",
      ",Discount *,,,35,",
      ",Discount *,,,,",
      ",Discount * from the total,,,,35",
      "Discount *,,,,,-35",
      "3,* discount,sum,1,35,35",
      "3,Discount *,sum,1,,",
      "3,Discount *,%,,,",
      "3,Discount,%,*,,",
      "3,Discount,,*,,35",
      "3,Discount,,,*,35",
    ] {
      row = layout.replace("*", spelling.text)
      found = contents(row) catch _ { continue }
      percent = if found is [:discount(_, some(:percentage(given)))] {
        some(given.percent)
      } else {
        none
      }

      expect (row, percent is not none and percent == spelling.percent) == (row, true)
    }
  }
}

test "with a bare sign for its percentage, a discount is refused unless it's empty" {
  sign = each("%", "percent", "per cent")
  start = each("3,Discount ({sign}),sum,1", "3,Discount ({sign}),-,", "3,Discount,{sign} off,")
  expect offer(start + each(",,", ",nil,-")) is none
  expect bid_refusal(ash + start + each(",10,", ",,140", ",140,140", ",,0.00"))
    .contains("under Rate")
}

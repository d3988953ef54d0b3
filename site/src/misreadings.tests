// Rows that could be misread, and so mislead the panel about the low bid.
import test_tabs { BrowserTab, css, role }
import ./pages { accept, break_evens, go_to, paste, summary, totals }
import ./reading/samples { ash, birch, from_ash_and_birch, headings, schedule, with_added }

with test_tabs

// The import is refused with the row's name, and with `advice` on how to rewrite it.
fn expect_refused(tab: BrowserTab, rows: Str, name: Str, advice: Str) {
  tab.type("Second bid", birch + rows)
  expect summary(tab).starts_with("Birch's bid can't be read. In the row “{name}")
  expect summary(tab).contains(advice) and tab.is_disabled("Compare these bids")
}

const setup = ",Setup,LS,1,50,50\n"

test "a reworded item is one item, though another has no number" {
  set_time_limit(120s)
  reworded = headings + "1,Dig,m3,100,11,1100\n2,Rock excavation,m3,10,10,100\n"
  council = each("", schedule + ",Setup,LS,1")
  tab = paste(from_ash_and_birch(ash + setup, reworded + setup, council: council))
  expect tab.texts(css(".summary li")) == ["Birch calls “2 Rock” “Rock excavation”."]
  accept(tab, items: 3)
  expect totals(tab) == ["$1,350.00", "$1,250.00"]
}

test "beside an item with no number, another may be renumbered, but two can't be swapped" {
  set_time_limit(120s)
  swapped = birch.replace("1,Dig", "2,Dig").replace("2,Rock", "1,Rock")
  tab = paste(from_ash_and_birch(ash + setup, swapped + setup))
  expect summary(tab).starts_with("Birch gives “Dig” the number 2, but it's item 1 in Ash's bid.")
  tab.type("Second bid", birch.replace("2,Rock", "5,Rock") + setup)
  accept(tab, items: 3)
  expect totals(tab) == ["$1,350.00", "$1,450.00"]
}

test "a row isn't taken for what one doubtful word in its name says" {
  set_time_limit(120s)
  tab = paste(with_added("", ""))
  for (row, name, advice) in [
    (",Tender sum after discount,,,,1260", "Tender sum after discount", "just what it is"),
    (",Discount 10% on total,,,,140", "Discount 10% on total", "just what it is"),
    (",Overheads 10% (excl. VAT),,,,140", "Overheads 10% (excl. VAT)", "just what it is"),
    (",VAT 20% on total,,,,280", "VAT 20% on total", "just what it is"),
    (",Total discount,,,,140", "Total discount", "call it just “Total”"),
    (",Total VAT,,,,280", "Total VAT", "call it just “Total”"),
    (",Less 10%,,,,140", "Less 10%", "call it “Discount”"),
    (",Rebate,%,,10,140", "Rebate", "call it “Discount”"),
    ("3,Adjustment (-10%),%,,,140", "3 Adjustment (-10%)", "call it “Discount”"),
    ("3,Adjustment (−10%),%,,,140", "3 Adjustment (−10%)", "call it “Discount”"),
  ] {
    expect_refused(tab, ",Total,,,,1400\n{row}", name, advice)
  }
}

test "HST is tax, and a total may say what it's before or after" {
  set_time_limit(120s)
  tab = paste(
    with_added(
      ",Total excl VAT,,,,1300\n,HST 13%,,,,169\n,Grand total,,,,1469",
      ",Total before discount,,,,1400\n,Discount 10% of total,,,,140\n,Total after 10% discount,,,,1260",
    )
  )
  expect tab.is_visible("“HST 13%”: tax, left out.")
  accept(tab)
  expect totals(tab) == ["$1,300.00", "$1,260.00"]
}

test "work may have “less” in its name, and a markup a dash that stands apart" {
  set_time_limit(120s)
  trench = "3,Trench less than 2 m deep,m,5,4,20\n"
  tab = paste(with_added(trench + ",Overheads - 10%,,,,132", trench + ",Overheads - 5%,,,,71"))
  accept(tab, items: 3)
  expect totals(tab) == ["$1,452.00", "$1,491.00"]
}

test "a lump-sum discount whose rate and amount differ is refused, with both" {
  set_time_limit(120s)
  tab = paste(with_added("", ""))
  for amount in ["15", "0.00"] {
    expect_refused(tab, "3,Discount,sum,1,150,{amount}", "3 Discount", "under both Rate and Amount")
    expect summary(tab).contains("Its rate is “150”, but its amount is “{amount}”.")
  }

  tab.type("Second bid", birch + "3,Discount,sum,1,150,{each("(150)", "")}")
  expect tab.is_visible("“3 Discount”: a fixed discount of $150.00.")
  accept(tab)
  expect totals(tab) == ["$1,300.00", "$1,250.00"]
}

test "a discount that's written as a percentage is refused if none can be read" {
  set_time_limit(120s)
  tab = paste(with_added("", ""))
  for (row, name) in [
    (",Discount 2½%,,,,35", "Discount 2½%"),
    ("3,Discount 2½%,%,,,", "3 Discount 2½%"),
    (",Discount 10 per cent,,,,140", "Discount 10 per cent"),
    (",Discount (%),,,10,", "Discount (%)"),
  ] {
    expect_refused(tab, row, name, "such as 2.5%, under Rate")
  }

  tab.type("Second bid", birch + ",Discount (%),,,,")
  accept(tab)
  expect totals(tab) == ["$1,300.00", "$1,400.00"]

  go_to(tab, "Line up")
  tab.click("Add a discount for Birch")
  tab.type("Description", "Discount 10%")
  tab.type("Amount from Birch", "140")
  tab.click("Save")
  expect tab.has_text(role(:alert), "Fill in Percentage")
  tab.type("Percentage from Birch", "10")
  tab.click("Save")
  expect totals(tab) == ["$1,300.00", "$1,260.00"]
}

test "written as 2.5%, it follows the quantities" {
  set_time_limit(120s)
  tab = paste(with_added("", ",Discount 2.5%,,,,35"))
  accept(tab)
  expect totals(tab) == ["$1,300.00", "$1,365.00"]
  expect break_evens(tab)[..2] == ["Dig", "61.76 m3"]
}

const overheads = "3,Overheads,%,1,10,130"

test "a markup with just a quantity of 1 is a blank, and its bidder is asked to accept no total" {
  set_time_limit(120s)
  council = each("", schedule + "3,Overheads,%,1")
  tab = paste(from_ash_and_birch(ash + overheads, birch + "3,Overheads,%,1,,", council: council))
  expect tab.is_visible("“3 Overheads”: a markup, left blank.")
  tab.click("Compare these bids")
  expect tab.texts(css(".finding .byline")) == ["Birch · Blank markup"]
  expect totals(tab) == ["No total yet", "No total yet"]
  go_to(tab, "Report")
  expect tab.has_text(css(".questions.side-b"), "this letter can't give your corrected total")
  go_to(tab, "Settle")
  tab.click("Use the other bidder's rate")
  tab.click("Settle 3 Overheads for Birch")
  expect totals(tab) == ["$1,430.00", "$1,540.00"]
}

test "a quantity of 1 is no discount either, but one of 1% is a percentage" {
  set_time_limit(120s)
  tab = paste(with_added(overheads, ""))
  expect_refused(tab, "3,Discount,%,1,,140", "3 Discount", "such as 2.5%, under Rate")
  expect_refused(tab, "3,Overheads,%,1,,14", "3 Overheads", "such as 1%")
  tab.type("Second bid", birch + "3,Overheads,%,1%,,14")
  accept(tab)
  expect totals(tab) == ["$1,430.00", "$1,414.00"]
}

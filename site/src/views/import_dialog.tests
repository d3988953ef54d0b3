import test_tabs { BrowserTab, css, open_tab, role }
import ../pages { accept, go_to, headline, no_totals, open_step, paste, summary, totals }
import ../reading/samples { ash, birch, from_ash_and_birch, headings, schedule, with_added }

with test_tabs

const first_bid =
  "Item\tDescription\tUnit\tQty\tRate\tAmount\n1\tDig\tm\t100\t10\t1,000\n2\tRock\tm\t10\t30\t300\n"

const second_bid =
  "Item,Description,Unit,Qty,Rate,Amount\r\n2,Rock,m,10,20,200\r\n1,Dig,m,100,12,1200\r\n"

test "one bid pasted and one from a file are compared" {
  tab = open_tab("/")
  tab.click("Import bids")
  tab.type("First bidder", "Ash")
  tab.type("First bid", first_bid)
  expect tab.is_disabled("Compare these bids")
  tab.add_file("birch.csv", "text/csv", second_bid.bytes)
  tab.drop_files("Second bid", ["birch.csv"])
  expect tab.is_visible("2 items line up, with 0 irregularities to settle.")
  tab.click("Compare these bids")
  expect headline(tab) == "Ash is $100.00 cheaper, until Dig shrinks by 50.1%."
  expect totals(tab) == ["$1,300.00", "$1,400.00"]
}

test "the sample comes in with nothing settled, and reaches the example's totals" {
  tab = open_tab("/")
  tab.click("Import bids")
  tab.click("Fill in a sample")
  expect tab.is_visible("13 items line up, with 5 irregularities to settle.")
  tab.click("Compare these bids")
  expect totals(tab) == no_totals
  tab.click("Use the other bidder's rate")
  tab.click("Settle 2.4 Dewatering for Harlow Civil")
  expect totals(tab) == ["$954,427.50", "$964,058.00"]
}

test "a mistake says whose bid and which row, and closing the form keeps what was pasted" {
  tab = open_tab("/")
  tab.click("Import bids")
  tab.type("First bid", first_bid)
  tab.type("Second bid", second_bid.replace("20,200", "2O,200"))
  expect tab.has_text(css(".summary"), "Bidder B's bid can't be read. In the row “2 Rock")
  expect tab.is_disabled("Compare these bids")
  tab.press("escape")
  tab.click("Import bids")
  expect tab.value("First bid") == first_bid
}

test "declining to replace earlier work keeps both it and the form" {
  tab = open_step("Settle")
  tab.click("The amount prevails")
  tab.click("Import bids")
  tab.click("Fill in a sample")
  tab.click("Compare these bids")
  tab.click("Cancel")
  expect tab.is_enabled("Compare these bids")
  tab.click("Close")
  expect totals(tab) == ["$949,027.50", "$959,558.00"]
}

test "a file that isn't text is refused" {
  tab = open_tab("/")
  tab.click("Import bids")
  tab.add_file("bid.xlsx", "application/zip", [0x50, 0x4b, 0xff, 0xfe])
  tab.drop_files("First bid", ["bid.xlsx"])
  expect tab.has_text(css("dialog"), "isn't UTF-8 text") and tab.value("First bid") == ""
}

test "the bids' own currency is used, and two currencies aren't compared" {
  tab = open_tab("/")
  tab.click("Import bids")
  tab.type("First bid", first_bid.replace("1,000", "£1,000"))
  tab.type("Second bid", second_bid.replace("1200", "€1200"))
  expect tab.has_text(css(".summary"), "Both € and £ appear.")
  tab.type("Second bid", second_bid + ",Total,,,,1400")
  expect tab.is_visible("The row “Total”, £1,400.00, was taken as Bidder B's total.")
  tab.click("Compare these bids")
  expect totals(tab) == ["£1,300.00", "£1,400.00"]
}

const dig = "1,Dig,m3,100,10,1000\n"
const rock = "2,Rock,m3,10,30,300\n"

const in_sections =
  headings + dig + ",Total Section A,,,,1000\n" + rock + ",Total Section B,,,,300\n"

// Fills in the form with this bid from Ash, and one of 1,400 from Birch that has no total.
fn paste_from_ash(bid: Str) -> BrowserTab { paste(from_ash_and_birch(bid, birch)) }

fn expect_addition_slip_of_50(tab: BrowserTab, label: Str) {
  expect tab.texts(css(".total-row")) == [
    "The row “{label}”, $1,250.00, was taken as Ash's total.",
    "No row was taken as Birch's total.",
  ]
  expect tab.is_visible("2 items line up, with 1 irregularity to settle.")
  tab.click("Compare these bids")
  expect tab.texts(css(".finding .byline")) == ["Ash · Addition slip"]
  go_to(tab, "Report")
  expect tab.texts(css(".audit.side-a dt"))[0] == "As submitted"
  expect tab.texts(css(".audit.side-a dd")) == ["$1,250.00", "+$50.00", "$1,300.00"]

  // The question on rock is about its high rate.
  expect tab.texts(css(".questions strong")) == ["Bid total.", "2 Rock.", "Your corrected total."]
  expect tab.texts(css(".questions.side-a li"))[0]
    .contains("The amounts add up to $1,300.00, but the bid's total is $1,250.00.")
}

test "a wrong total is found, whatever its row is called" {
  set_time_limit(120s)
  label = each("Total Base Bid", "TOTAL BID PRICE", "Total Tender Sum", "Total (excl. VAT)")
  tab = paste_from_ash(headings + dig + rock + ",{label},,,,1250\n")
  expect_addition_slip_of_50(tab, label)
}

test "a wrong total is found below the sections' totals" {
  tab = paste_from_ash(in_sections + ",Total Tender Sum,,,,1250\n")
  expect tab.is_visible("Left out of Ash's items, as subtotals: Total Section A, Total Section B.")
  expect_addition_slip_of_50(tab, "Total Tender Sum")
}

test "a bid's addition is said to be unchecked until its total is entered" {
  tab = paste_from_ash(in_sections)
  expect tab.texts(css(".total-row"))
    == ["No row was taken as Ash's total.", "No row was taken as Birch's total."]
  expect tab.is_visible("2 items line up, with 0 irregularities to settle.")
  tab.click("Compare these bids")
  go_to(tab, "Settle")
  expect tab.texts(css(".agenda [role=status]"))
    == ["Every item is priced, and each amount is right to the cent."]
  expect tab.texts(css(".unchecked")) == ["Ash", "Birch"].map(
    name => "{name}'s addition wasn't checked, since the page has no stated total for that bid. Enter it under “Names and totals”, in the Line up step."
  )
  expect tab.count(css(".finding")) == 0 and tab.count(css(".provisional")) == 0
  go_to(tab, "Report")
  expect tab.texts(css(".audit dl > :first-child > *"))
    == ["Sum of the amounts", "$1,300.00", "Sum of the amounts", "$1,400.00"]

  go_to(tab, "Line up")
  tab.click("Names and totals")
  tab.type("First bid's total", "1,300")
  tab.type("Second bid's total", "1,400")
  tab.click("Save")
  go_to(tab, "Settle")
  expect tab.is_visible("Every item is priced, and the arithmetic is right to the cent.")
  expect tab.count(css(".unchecked")) == 0
  go_to(tab, "Report")
  expect tab.texts(css(".audit dl > :first-child > *"))
    == ["As submitted", "$1,300.00", "As submitted", "$1,400.00"]
}

// Ash wrote 100 at 12, with an amount of 1,000.
fn slip_under(price_headings: Str) -> Text {
  "Item,Description,Unit,Quantity,{price_headings}\n1,Dig,m3,100,12,1000\n{rock}"
}

test "prices under a heading that isn't known are refused, and count once it's changed" {
  tab = paste_from_ash(slip_under("Tendered Rate,Amount"))
  expect tab.is_disabled("Compare these bids")
  expect tab.texts(css(".summary")) == [
    "Ash's bid can't be read. No column of rates was found. There are unread figures in “Tendered Rate”. Use the heading “Rate” for rates.",
  ]
  tab.type("First bid", slip_under("Unit Price,Extended Amount"))
  expect tab.texts(css(".summary")) == [
    "Ash's bid can't be read. No column of amounts was found. There are unread figures in “Extended Amount”. Use the heading “Amount” for amounts.",
  ]
  tab.type("First bid", slip_under("Bid Unit Price,Bid Amount"))
  expect tab.texts(css(".summary")) == [
    "Ash's bid can't be read. No column of rates or amounts was found. There are unread figures in “Bid Unit Price” and “Bid Amount”. Use the heading “Rate” for rates and “Amount” for amounts.",
  ]

  tab.type("First bid", slip_under("Rate,Amount"))
  tab.click("Compare these bids")
  expect tab.texts(css(".finding .byline")) == ["Ash · Arithmetic slip"]
  expect totals(tab) == ["$1,500.00", "$1,400.00"]
  expect headline(tab).starts_with("Birch is $100.00 cheaper")
}

test "a bid with only rates comes in, and so does one with a further column of numbers" {
  tab = paste_from_ash("{headings.trim()},Spec\n{dig.trim()},2301\n{rock.trim()},2302\n")
  expect tab.is_visible("2 items line up, with 0 irregularities to settle.")
  expect tab.texts(css(".summary li")) == ["In Ash's bid, nothing was read from “Spec”."]
  tab.type("First bid", "Item,Description,Unit,Quantity,Rate\n1,Dig,m3,100,10\n2,Rock,m3,10,30\n")
  tab.click("Compare these bids")
  expect tab.texts(css(".finding .byline")) == ["Ash · Missing amount", "Ash · Missing amount"]
  expect totals(tab) == ["$1,300.00", "$1,400.00"]
}

test "a renumbered bid is refused, and one that's only reworded gets a note" {
  renumbered = headings + "1,Rock,m3,10,20,200\n2,Dig,m3,100,12,1200\n"
  tab = paste(from_ash_and_birch(ash, renumbered, council: schedule))
  expect tab.texts(css(".summary")) == [
    "Birch gives “Rock” the number 1, but it's item 2 in the schedule. Give each item the same number in both.",
  ]
  expect tab.is_disabled("Compare these bids")
  tab.type("Schedule", "")
  expect tab.texts(css(".summary")) == [
    "Birch gives “Rock” the number 1, but it's item 2 in Ash's bid. Give each item the same number in both.",
  ]

  tab.type("Schedule", schedule)
  tab.type("Second bid", birch.replace("Rock", "Hard rock"))
  expect tab.texts(css(".summary li")) == ["Birch calls “2 Rock” “Hard rock”."]
  tab.click("Compare these bids")
  expect totals(tab) == ["$1,300.00", "$1,400.00"]
}

fn priced_in(code: Str, bid: Str) -> Text {
  bid.replace("Rate,Amount", "Rate ({code}),Amount ({code})")
}

test "a currency that's named in the price headings is used, and two aren't compared" {
  tab = paste(from_ash_and_birch(priced_in("USD", ash), priced_in("EUR", birch)))
  expect tab.texts(css(".summary"))
    == ["Both $ (USD) and € (EUR) appear. Give every price in one currency."]
  expect tab.is_disabled("Compare these bids")
  tab.type("First bid", priced_in("EUR", ash))
  tab.click("Compare these bids")
  expect totals(tab) == ["€1,300.00", "€1,400.00"]
}

test "work that's marked as included, with no unit or quantity, is named before the import" {
  bids = [ash, birch].map(bid => {
    bid.replace("1,Dig", "A,Earthworks,,,,-\n1,Dig") + "3,Traffic control,,,Included,\n"
  })

  tab = paste(from_ash_and_birch(bids[0], bids[1]))
  expect tab.is_visible("2 items line up, with 0 irregularities to settle.")
  expect tab.texts(css(".summary li")) == ["Ash", "Birch"].map(
    name => "In {name}'s bid, the row “3 Traffic control Included” was taken for a heading, since it has no unit, quantity or price."
  )
  tab.click("Compare these bids")
  expect totals(tab) == ["$1,300.00", "$1,400.00"]
}

test "tax is left out, with the sums below it" {
  set_time_limit(120s)
  tab = paste(
    with_added(",Total excl VAT,,,,1300\n,VAT 20%,,,,260\n,Grand total,,,,1560", ",Total,,,,1400")
  )
  expect tab.texts(css(".foot p"))[..3] == [
    "“Total excl VAT”: the total.",
    "“VAT 20%”: tax, left out.",
    "“Grand total”: a sum below tax, left out.",
  ]
  expect tab.is_visible("The row “Total excl VAT”, $1,300.00, was taken as Ash's total.")
  accept(tab)
  expect totals(tab) == ["$1,300.00", "$1,400.00"]
}

test "measured work is an item, whatever its name has" {
  set_time_limit(120s)
  rows = "3,Landfill tax,t,2,50,100\n4,Fill compacted to 95%,m3,10,5,50"
  tab = paste(with_added(rows, rows))
  accept(tab, items: 4)
  expect totals(tab) == ["$1,450.00", "$1,550.00"]
}

test "a foot that can't be priced is refused, with the bidder and the row" {
  set_time_limit(120s)
  tab = paste(with_added("", ""))
  for (bid, row, reason) in [
    (ash.replace("2,Rock", "1a,Profit,%,,10,100\n2,Rock"), "1a Profit", "after the last item"),
    (ash + "3,Overheads,%,,,130", "3 Overheads", "needs a percentage"),
    (ash + "3,Overheads,%,,100,1300", "3 Overheads", "below 100"),
    (ash + ",Discount,,,,1300.01", "Discount", "larger than the amounts above it"),
    (ash + ",Discount,,,,50\n,Further discount 1%,,,,12.50", "Further discount 1%", "only one"),
    (ash + ",VAT 20%,,,,260\n,Discount,,,,50", "Discount", "before the tax"),
  ] {
    tab.type("First bid", bid)
    said = summary(tab)
    expect said.starts_with("Ash's bid can't be read. In the row “{row}") and said.contains(reason)
    expect tab.is_disabled("Compare these bids")
  }
}

test "work with “discount” in its name is refused, and comes in once it's reworded either way" {
  set_time_limit(120s)
  tab = paste(with_added("3,Paving at the discount store,m2,10,20,200", ""))
  said = summary(tab)
  expect said.starts_with("Ash's bid can't be read. In the row “3 Paving at the discount store")
  expect said.contains("take the word “discount” out") and said.contains("as a lump sum")
  expect tab.is_disabled("Compare these bids")

  tab.type("First bid", ash + "3,Paving at the store,m2,10,20,200")
  expect tab.has_text(css(".summary"), "3 items line up")
  tab.type("Schedule", schedule + "3,Paving at the discount store,m2,10")
  expect tab.has_text(css(".summary"), "The schedule can't be read. In the row “3 Paving")

  tab.type("Schedule", "")
  tab.type("First bid", ash + "3,Discount,sum,1,50,50")
  expect tab.texts(css(".foot p")) == ["“3 Discount”: a fixed discount of $50.00."]
  accept(tab)
  expect totals(tab) == ["$1,250.00", "$1,400.00"]
}

// The import is refused with the row's name, and with `advice` on how to rewrite it.
fn expect_refused(tab: BrowserTab, rows: Str, name: Str, advice: Str) {
  tab.type("Second bid", birch + rows)
  expect summary(tab).starts_with("Birch's bid can't be read. In the row “{name}")
  expect summary(tab).contains(advice) and tab.is_disabled("Compare these bids")
}

const setup = ",Setup,LS,1,50,50\n"

test "a reworded item is one item, though another has no number" {
  set_time_limit(120s)
  reworded = headings + "1,Dig,m3,100,11,1100\n2,Rock excavation,m3,10,10,100\n"
  council = each("", schedule + ",Setup,LS,1")
  tab = paste(from_ash_and_birch(ash + setup, reworded + setup, council: council))
  expect tab.texts(css(".summary li")) == ["Birch calls “2 Rock” “Rock excavation”."]
  accept(tab, items: 3)
  expect totals(tab) == ["$1,350.00", "$1,250.00"]
}

test "beside an item with no number, another may be renumbered, but two can't be swapped" {
  set_time_limit(120s)
  swapped = birch.replace("1,Dig", "2,Dig").replace("2,Rock", "1,Rock")
  tab = paste(from_ash_and_birch(ash + setup, swapped + setup))
  expect summary(tab).starts_with("Birch gives “Dig” the number 2, but it's item 1 in Ash's bid.")
  tab.type("Second bid", birch.replace("2,Rock", "5,Rock") + setup)
  accept(tab, items: 3)
  expect totals(tab) == ["$1,350.00", "$1,450.00"]
}

test "a row isn't taken for what one doubtful word in its name says" {
  set_time_limit(120s)
  tab = paste(with_added("", ""))
  for (row, name, advice) in [
    (",Tender sum after discount,,,,1260", "Tender sum after discount", "just what it is"),
    (",Discount 10% on total,,,,140", "Discount 10% on total", "just what it is"),
    (",Overheads 10% (excl. VAT),,,,140", "Overheads 10% (excl. VAT)", "just what it is"),
    (",VAT 20% on total,,,,280", "VAT 20% on total", "just what it is"),
    (",Total discount,,,,140", "Total discount", "call it just “Total”"),
    (",Total VAT,,,,280", "Total VAT", "call it just “Total”"),
    (",Less 10%,,,,140", "Less 10%", "call it “Discount”"),
    (",Rebate,%,,10,140", "Rebate", "call it “Discount”"),
    ("3,Adjustment (-10%),%,,,140", "3 Adjustment (-10%)", "call it “Discount”"),
    ("3,Adjustment (−10%),%,,,140", "3 Adjustment (−10%)", "call it “Discount”"),
  ] {
    expect_refused(tab, ",Total,,,,1400\n{row}", name, advice)
  }
}

test "HST is tax, and a total may say what it's before or after" {
  set_time_limit(120s)
  tab = paste(
    with_added(
      ",Total excl VAT,,,,1300\n,HST 13%,,,,169\n,Grand total,,,,1469",
      ",Total before discount,,,,1400\n,Discount 10% of total,,,,140\n,Total after 10% discount,,,,1260",
    )
  )
  expect tab.is_visible("“HST 13%”: tax, left out.")
  accept(tab)
  expect totals(tab) == ["$1,300.00", "$1,260.00"]
}

test "work may have “less” in its name, and a markup a dash that stands apart" {
  set_time_limit(120s)
  trench = "3,Trench less than 2 m deep,m,5,4,20\n"
  tab = paste(with_added(trench + ",Overheads - 10%,,,,132", trench + ",Overheads - 5%,,,,71"))
  accept(tab, items: 3)
  expect totals(tab) == ["$1,452.00", "$1,491.00"]
}

test "a lump-sum discount whose rate and amount differ is refused, with both" {
  set_time_limit(120s)
  tab = paste(with_added("", ""))
  for amount in ["15", "0.00"] {
    expect_refused(tab, "3,Discount,sum,1,150,{amount}", "3 Discount", "under both Rate and Amount")
    expect summary(tab).contains("Its rate is “150”, but its amount is “{amount}”.")
  }

  tab.type("Second bid", birch + "3,Discount,sum,1,150,{each("(150)", "")}")
  expect tab.is_visible("“3 Discount”: a fixed discount of $150.00.")
  accept(tab)
  expect totals(tab) == ["$1,300.00", "$1,250.00"]
}

test "a discount that's written as a percentage is refused if none can be read" {
  set_time_limit(120s)
  tab = paste(with_added("", ""))
  for (row, name) in [
    (",Discount 2½%,,,,35", "Discount 2½%"),
    ("3,Discount 2½%,%,,,", "3 Discount 2½%"),
    (",Discount 10 per cent,,,,140", "Discount 10 per cent"),
    (",Discount (%),,,10,", "Discount (%)"),
  ] {
    expect_refused(tab, row, name, "such as 2.5%, under Rate")
  }

  tab.type("Second bid", birch + ",Discount (%),,,,")
  accept(tab)
  expect totals(tab) == ["$1,300.00", "$1,400.00"]

  go_to(tab, "Line up")
  tab.click("Add a discount for Birch")
  tab.type("Description", "Discount 10%")
  tab.type("Amount from Birch", "140")
  tab.click("Save")
  expect tab.has_text(role(:alert), "Fill in Percentage")
  tab.type("Percentage from Birch", "10")
  tab.click("Save")
  expect totals(tab) == ["$1,300.00", "$1,260.00"]
}

const overheads = "3,Overheads,%,1,10,130"

test "a markup with just a quantity of 1 is a blank, and its bidder is asked to accept no total" {
  set_time_limit(120s)
  council = each("", schedule + "3,Overheads,%,1")
  tab = paste(from_ash_and_birch(ash + overheads, birch + "3,Overheads,%,1,,", council: council))
  expect tab.is_visible("“3 Overheads”: a markup, left blank.")
  tab.click("Compare these bids")
  expect tab.texts(css(".finding .byline")) == ["Birch · Blank markup"]
  expect totals(tab) == no_totals
  go_to(tab, "Report")
  expect tab.has_text(css(".questions.side-b"), "this letter can't give your corrected total")
  go_to(tab, "Settle")
  tab.click("Use the other bidder's rate")
  tab.click("Settle 3 Overheads for Birch")
  expect totals(tab) == ["$1,430.00", "$1,540.00"]
}

test "a quantity of 1 is no discount either, but one of 1% is a percentage" {
  set_time_limit(120s)
  tab = paste(with_added(overheads, ""))
  expect_refused(tab, "3,Discount,%,1,,140", "3 Discount", "such as 2.5%, under Rate")
  expect_refused(tab, "3,Overheads,%,1,,14", "3 Overheads", "such as 1%")
  tab.type("Second bid", birch + "3,Overheads,%,1%,,14")
  accept(tab)
  expect totals(tab) == ["$1,430.00", "$1,414.00"]
}

test "the notes start with what went unread, and end with the markups" {
  set_time_limit(120s)
  a = "Deposit,500\n{ash},Contingency 10%,,,,"
  b = headings
    + "1,Dig,m3,100,12,1200\n,Pumping,,,Included,\n2,Hard rock,m3,10,20,200\n,Subtotal,,,,1400\n"
    + "3,Bond,%,,1,14"
  tab = paste(from_ash_and_birch(a, b, council: schedule))
  expect tab.texts(css(".summary li")) == [
    "In Ash's bid, 1 row with figures is above the headings and went unread, starting at “Deposit 500”.",
    "In Birch's bid, the row “Pumping Included” was taken for a heading, since it has no unit, quantity or price.",
    "In Ash's bid, the percentage in “Contingency 10%” isn't counted. If it should be, give that row the unit %.",
    "Birch calls “2 Rock” “Hard rock”.",
    "Left out of Birch's items, as subtotals: Subtotal.",
    "Birch has the markup “3 Bond”, which isn't in the schedule.",
  ]
  accept(tab, irregularities: 1)
}

test "a row of headings that's repeated below the last item is listed as a heading" {
  set_time_limit(120s)
  tab = paste(with_added("", headings + ",Total,,,,1400"))
  expect tab.texts(css(".foot p"))
    == ["“Item Description”: a heading, with no unit, quantity or price.", "“Total”: the total."]
  accept(tab)
}

test "a discount with just a quantity is empty, unless its unit is %" {
  set_time_limit(120s)
  (row, taken_for, problems, total) = each(
    (",Discount,,10,,", "“Discount”: an empty discount, left out.", List<Text>(), "$1,400.00"),
    (
      "3,Discount,%,-1,,140",
      "“3 Discount”: a discount of 1%.",
      List<Text>() + ["1% of $1,400.00 is $14.00, but the bid says $140.00."],
      "$1,386.00",
    ),
  )
  tab = paste(with_added("", row))
  expect tab.texts(css(".foot p")) == [taken_for]
  accept(tab, irregularities: problems.size)
  go_to(tab, "Settle")
  expect tab.texts(css(".finding .problem")) == problems and totals(tab) == ["$1,300.00", total]
}

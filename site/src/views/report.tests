import test_tabs { css }
import ../pages {
  accept, asked_of, break_evens, go_to, headline, open_feet, open_step, paste, totals,
}
import ../reading/samples { ash, birch, from_ash_and_birch, with_added }

with test_tabs

test "each bid's corrections lead from what was submitted to its corrected total" {
  tab = open_step("Report")
  expect tab.texts(css(".audit.side-a dd"))
    == ["$935,077.50", "+$13,950.00", "+$5,400.00", "$954,427.50"]
  expect tab.texts(css(".audit.side-b dd"))
    == ["$957,508.00", "+$4,500.00", "+$1,050.00", "+$1,000.00", "$964,058.00"]
  expect tab.texts(css(".audit.side-a small")) == ["Blank item", "Arithmetic slip, not yet settled"]
  expect tab.texts(css(".policy"))
    == ["For slips in either bid: the rate prevails. For blanks: use the other bidder's rate."]
}

test "every item has a break-even, or the reason that it hasn't" {
  tab = open_step("Report")
  expect tab.texts(css("tbody td"))[..7] == [
    "2.2", "Rock excavation", "380 m³", "300 to 560 m³", "450.82 m³", "+18.7%", "Inside the range",
  ]
  expect tab.texts(css("tbody td:nth-child(5)"))[1..7]
    == ["2,848.42 m²", "163.06 m", "929.81 m³", "175", "2,860.12 m", "None"]
  remarks = tab.texts(css("tbody td:nth-child(7)"))
  expect remarks.size == 13
  expect [1, 3, 6, 7, 12].map(at => remarks[at]) == [
    "Outside the range",
    "No range given",
    "Can't reverse it alone",
    "Same rate in both bids",
    "Lump sum",
  ]
}

test "quantities that are only being tried stay out of the report" {
  tab = open_step("What if")
  tab.click("Try it: The worst case")
  go_to(tab, "Report")
  expect tab.texts(css(".total dd")) == ["$954,427.50", "$964,058.00"]
}

test "the spreadsheet has the corrected amounts" {
  tab = open_step("Report")
  tab.click("Download CSV")
  lines = tab.downloads()[0].text().lines()
  expect lines[3] == "2.2,Rock excavation,m³,380.000,94240.00,42560.00,450.820,Inside the range"
  expect lines[8].starts_with("3.3,Pipe bedding,t,1150.000,38237.50,45310.00,,")
  expect lines[14] == ",Corrected total,,,954427.50,964058.00,,Provisional: 4 to settle"
}

test "totals are marked provisional on screen, on paper and in a file, until all is settled" {
  set_time_limit(120s)
  tab = open_step("Settle")
  is_settled = each(false, true)
  if is_settled { tab.click("Settle all but blanks") }
  go_to(tab, "Report")
  tab.click("Download CSV")
  on_screen = tab.screen()
  tab.set_printing(true)
  for text in [on_screen, tab.screen(), tab.downloads()[0].text()] {
    expect text.contains("Corrected total") and text.contains("Provisional") != is_settled
  }
}

test "a percentage discount follows the quantities, and a fixed one doesn't" {
  set_time_limit(120s)
  is_fixed = each(false, true)
  row = if is_fixed { ",Discount,,,,(140.00)" } else { ",Less discount 10%,,,,-140" }
  tab = paste(with_added("", ",Subtotal,,,,1400\n{row}\n,Total tender sum,,,,1260"))
  expect tab.texts(css(".foot p")) == [
    "“Subtotal”: a subtotal.",
    if is_fixed {
      "“Discount”: a fixed discount of $140.00."
    } else {
      "“Less discount 10%”: a discount of 10%."
    },
    "“Total tender sum”: the total.",
  ]
  accept(tab)
  expect totals(tab) == ["$1,300.00", "$1,260.00"]
  if is_fixed {
    expect break_evens(tab) == ["Dig", "120.01 m3", "Rock", "5.99 m3"]
  } else {
    expect headline(tab) == "Birch is $40.00 cheaper, until Rock shrinks by 33.4%."
    expect break_evens(tab) == ["Rock", "6.66 m3", "Dig", "150.01 m3"]
  }

  expect not asked_of(tab, :a).contains("discount")
}

test "a discount that's written as 2.5% follows the quantities" {
  set_time_limit(120s)
  tab = paste(with_added("", ",Discount 2.5%,,,,35"))
  accept(tab)
  expect totals(tab) == ["$1,300.00", "$1,365.00"]
  expect break_evens(tab)[..2] == ["Dig", "61.76 m3"]
}

test "an item's slip is listed once, and the report shows what it does to the percentage" {
  set_time_limit(120s)
  slipped = ash.replace("30,300", "30,250") + "3,Overheads,%,,10,125\n,Total,,,,1375"
  tab = paste(from_ash_and_birch(slipped, birch + "3,Overheads,%,,5,60\n,Total,,,,1460"))
  accept(tab, irregularities: 2)
  expect tab.texts(css(".finding h3")) == ["2 Rock", "3 Overheads"]
  expect tab.texts(css(".finding.side-b p")) == [
    "Birch · Arithmetic slip",
    "5% of $1,400.00 is $70.00, but the bid says $60.00.",
    "The percentage prevails, so it counts as 5% of the corrected amounts above it.",
  ]
  expect totals(tab) == ["$1,430.00", "$1,470.00"]
  expect asked_of(tab, :b).contains("5% of $1,400.00 is $70.00")
  expect tab.texts(css(".audit.side-a dd")) == ["$1,375.00", "+$50.00", "+$5.00", "$1,430.00"]
  expect tab.texts(css(".audit.side-a dt"))[2] == "Percentages Effect of the corrections to items"
  expect tab.texts(css(".audit.side-b dd")) == ["$1,460.00", "+$10.00", "$1,470.00"]
  go_to(tab, "Settle")
  tab.click("The amount prevails")
  expect totals(tab) == ["$1,375.00", "$1,470.00"]
}

test "rates that the percentages make equal have no break-even, and the report says why" {
  set_time_limit(120s)
  tab = open_feet("3,Overheads,%,,20,260", "3,Overheads,%,,0,0")
  go_to(tab, "Report")
  expect tab.texts(css(".break-evens tbody td:nth-child(7)"))
    == ["Same rate after percentages", "Can't reverse it alone"]
}

import test_tabs { css }
import ../pages { go_to, open_step }

with test_tabs

test "each bid's corrections lead from what was submitted to its corrected total" {
  tab = open_step("Report")
  expect tab.texts(css(".audit.side-a dd"))
    == ["$935,077.50", "+$13,950.00", "+$5,400.00", "$954,427.50"]
  expect tab.texts(css(".audit.side-b dd"))
    == ["$957,508.00", "+$4,500.00", "+$1,050.00", "+$1,000.00", "$964,058.00"]
  expect tab.texts(css(".audit.side-a small")) == ["Blank item", "Arithmetic slip, not yet settled"]
  expect tab.texts(css(".policy"))
    == ["For slips in either bid: the rate prevails. For blanks: use the other bidder's rate."]
}

test "every item has a break-even, or the reason that it hasn't" {
  tab = open_step("Report")
  expect tab.texts(css("tbody td"))[..7] == [
    "2.2", "Rock excavation", "380 m³", "300 to 560 m³", "450.82 m³", "+18.7%", "Inside the range",
  ]
  expect tab.texts(css("tbody td:nth-child(5)"))[1..7]
    == ["2,848.42 m²", "163.06 m", "929.81 m³", "175", "2,860.12 m", "None"]
  remarks = tab.texts(css("tbody td:nth-child(7)"))
  expect remarks.size == 13
  expect [1, 3, 6, 7, 12].map(at => remarks[at]) == [
    "Outside the range",
    "No range given",
    "Can't reverse it alone",
    "Same rate in both bids",
    "Lump sum",
  ]
}

test "quantities that are only being tried stay out of the report" {
  tab = open_step("What if")
  tab.click("Try it: The worst case")
  go_to(tab, "Report")
  expect tab.texts(css(".total dd")) == ["$954,427.50", "$964,058.00"]
}

test "the spreadsheet has the corrected amounts" {
  tab = open_step("Report")
  tab.click("Download CSV")
  lines = tab.downloads()[0].text().lines()
  expect lines[3] == "2.2,Rock excavation,m³,380.000,94240.00,42560.00,450.820,Inside the range"
  expect lines[8].starts_with("3.3,Pipe bedding,t,1150.000,38237.50,45310.00,,")
  expect lines[14] == ",Corrected total,,,954427.50,964058.00,,Provisional: 4 to settle"
}

test "totals are marked provisional on screen, on paper and in a file, until all is settled" {
  set_time_limit(120s)
  tab = open_step("Settle")
  is_settled = each(false, true)
  if is_settled { tab.click("Settle all but blanks") }
  go_to(tab, "Report")
  tab.click("Download CSV")
  on_screen = tab.screen()
  tab.set_printing(true)
  for text in [on_screen, tab.screen(), tab.downloads()[0].text()] {
    expect text.contains("Corrected total") and text.contains("Provisional") != is_settled
  }
}

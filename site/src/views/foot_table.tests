import test_tabs { BrowserTab, css }
import ../pages { accept, go_to, open_feet, paste }
import ../reading/samples { discount_first, discount_last, with_added }

with test_tabs

fn foot_cells(tab: BrowserTab, side: Str) -> List<Text> {
  tab.texts(css(".foot-table.side-{side} tbody td"))
}

test "each bid's foot is in its own order, in Line up, on paper and in the download" {
  set_time_limit(120s)
  tab = open_feet(discount_first, discount_last)
  for step in ["Line up", "Report"] {
    go_to(tab, step)
    tab.set_printing(step == "Report")
    expect foot_cells(tab, "a").join("|")
      == "All items|||$1,300.00|Discount|Fixed|−$50.00|$1,250.00|3 Bond|2.25%|$28.13|$1,278.13"
    expect foot_cells(tab, "b").join("|")
      == "All items|||$1,400.00|3 Bond|2.25%|$31.50|$1,431.50|Discount|Fixed|−$150.00|$1,281.50"
    expect tab.screen().contains("$1,431.50")
  }

  tab.set_printing(false)
  tab.click("Download CSV")
  expect tab.downloads()[0].text().replace("\"", "").lines()[3..] == [
    ",Discount,,,-50.00,,,Ash: a fixed amount",
    "3,Bond,,,28.13,,,Ash: 2.25%, taken on 1250.00",
    "3,Bond,,,,31.50,,Birch: 2.25%, taken on 1400.00",
    ",Discount,,,,-150.00,,Birch: a fixed amount",
    ",Corrected total,,,1278.13,1281.50,,",
  ]
}

test "a foot has no corrected figures until its blank is settled, and then shows each beside what was written" {
  set_time_limit(120s)
  tab = paste(with_added(",Bond 10%,,,,125", ",Discount 5%,,,,70"))
  accept(tab, irregularities: 2)
  go_to(tab, "Line up")
  expect foot_cells(tab, "b").join("|")
    == "All items||||Discount|5% off|−$70.00 as written||Bond|Blank|No amount|"
  go_to(tab, "Settle")
  tab.click("Use the other bidder's rate")
  tab.click("Settle Bond for Birch")
  go_to(tab, "Line up")
  expect foot_cells(tab, "a")[4..] == ["Bond", "10%", "$125.00 $130.00", "$1,430.00"]
  expect foot_cells(tab, "b")[8..] == ["Bond", "blank 10%", "blank $133.00", "$1,463.00"]
  tab.resize(360, 740)
  expect not tab.overflows_horizontally(css("html"))
}

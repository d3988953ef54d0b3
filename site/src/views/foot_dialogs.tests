import test_tabs { BrowserTab, css, open_tab, role }
import ../pages { go_to, no_totals, open_feet, open_tender, totals }
import ../reading/samples { discount_first, discount_last }
import ../rules/helpers { dig_and_rock, discount, markup, percentage }
import ../rules/tender { Tender }

with test_tabs

fn line_up(tender: Tender) -> BrowserTab {
  tab = open_tender(tender)
  go_to(tab, "Line up")
  tab
}

test "a markup can be added, edited and removed, and only a bidder who has it hears of it" {
  set_time_limit(120s)
  tab = line_up(dig_and_rock())
  tab.click("Add a markup")
  tab.type("Description", "Bond")
  tab.type("Amount from Bidder A", "120")
  tab.click("Save")
  expect tab.has_text(role(:alert), "needs a percentage")
  tab.type("Percentage from Bidder A", "10%")
  tab.click("Save")
  expect totals(tab) == no_totals
  go_to(tab, "Report")
  expect tab.has_text(css(".questions.side-a"), "Bond")
  expect not tab.has_text(css(".questions.side-b"), "Bond")

  go_to(tab, "Line up")
  tab.click("Edit Bond for Bidder B")
  tab.type("Percentage from Bidder B", "2.5")
  tab.click("Save")
  expect totals(tab) == ["$1,430.00", "$1,435.00"]
  tab.click("Edit Bond for Bidder A")
  tab.click("Remove")
  expect totals(tab) == ["$1,300.00", "$1,400.00"]
  tab.click("Undo")
  expect totals(tab) == ["$1,430.00", "$1,435.00"]
}

fn with_foot(markups: Int) -> Tender {
  var tender = dig_and_rock()
  for at in 0..markups {
    tender.markups.push(markup(at, percentage(0, 0), percentage(0, 0)))
  }

  tender.bidders.a.discount = discount(9, :fixed(50))
  tender
}

test "there's no way to add a fifth markup or a second discount, even from two tabs" {
  set_time_limit(120s)
  (opener, refusal) = each(
    ("Add a markup", "A tender can have only four markups."),
    ("Add a discount for Bidder B", "another tab"),
  )
  first = line_up(with_foot(3))
  second = open_tab("/")
  go_to(second, "Line up")
  for tab in [first, second] {
    tab.click(opener)
    tab.type("Description", "Extra")
    tab.type("Percentage from Bidder B", "1")
  }

  first.click("Save")
  second.click("Save")
  expect second.has_text(role(:alert), refusal)
  expect first.screen().contains("edit it. A tender can have only four markups.")
    == (opener == "Add a markup")
  expect first.count(opener) == 0 or first.is_disabled(opener)
}

test "a row that another tab has removed isn't brought back, and no other is removed for it" {
  set_time_limit(120s)
  opener = each("Edit Overheads for Bidder A", "Edit Discount for Bidder A")
  first = line_up(with_foot(1))
  second = open_tab("/")
  go_to(second, "Line up")
  first.click(opener)
  second.click(opener)
  second.click("Remove")
  first.click(each("Save", "Remove"))
  expect first.has_text(role(:alert), "This was changed in another tab. Cancel, and open it again.")
}

test "a foot survives a reload and a file, and a discount can be removed and added" {
  set_time_limit(120s)
  first = open_feet(discount_first, discount_last)
  first.reload()
  expect totals(first) == ["$1,278.13", "$1,281.50"]
  first.click("Save to a file")
  tab = open_tab("/", browser: "laptop")
  tab.add_file("tender.json", "application/json", first.downloads()[0].text().bytes)
  tab.type(css("input[type=file]"), "tender.json")
  expect totals(tab) == ["$1,278.13", "$1,281.50"]

  tab.click("Edit Discount for Birch")
  tab.click("Remove")
  expect totals(tab) == ["$1,278.13", "$1,431.50"]
  tab.click("Add a discount for Birch")
  tab.type("Percentage from Birch", "10")
  tab.type("Amount from Birch", "143.15")
  tab.click("Save")
  expect totals(tab) == ["$1,278.13", "$1,288.35"] and tab.count(css(".provisional")) == 0
}

test "the form takes a markup that the tender already has, and it's charged again" {
  set_time_limit(120s)
  tab = open_feet("3,Overheads,%,,20,260", "3,Overheads,%,,5,70")
  go_to(tab, "Line up")
  tab.click("Add a markup")
  tab.type("Item number", "3")
  tab.type("Description", "Overheads")
  tab.type("Percentage from Ash", "20")
  tab.type("Percentage from Birch", "5")
  tab.click("Save")
  expect totals(tab) == ["$1,872.00", "$1,543.50"]
}

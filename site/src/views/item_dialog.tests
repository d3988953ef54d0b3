import test_tabs { css, open_tab, role }
import ../pages { open_step, row, totals }

with test_tabs

test "a new item with an empty price is a blank" {
  tab = open_step("Line up")
  tab.click("Add an item")
  tab.type("Description", "Topsoil")
  tab.type("Quantity", "1,200.5")
  tab.type("Rate from Harlow Civil", "$4")
  tab.click("Save")
  expect row(tab, 14)[4..8] == ["$4.00", "blank $4,802.00", "Blank", "No price"]
  expect totals(tab) == ["No total yet", "No total yet"]
}

test "saving an item unchanged keeps it settled, and changing what it was settled on doesn't" {
  tab = open_step("Line up")
  tab.click("Edit 2.4 Dewatering")
  tab.click("Save")
  expect totals(tab) == ["$954,427.50", "$964,058.00"]
  tab.click("Edit 2.4 Dewatering")
  tab.type("Rate from Okafor Works", "500")
  tab.click("Save")
  expect totals(tab) == ["No total yet", "No total yet"]
}

test "a figure that can't be read keeps the form open, and Cancel changes nothing" {
  tab = open_step("Line up")
  tab.click("Edit 2.2 Rock excavation")
  tab.type("Rate from Okafor Works", "1")
  tab.type("Rate from Harlow Civil", "12,50")
  tab.click("Save")
  expect tab.has_text(role(:alert), "“12,50” isn't a price")
  tab.click("Cancel")
  expect totals(tab) == ["$954,427.50", "$964,058.00"]
}

test "a quantity outside its range clears the range, and says so" {
  tab = open_step("Line up")
  tab.click("Edit 2.2 Rock excavation")
  tab.type("Quantity", "600")
  tab.click("Save")
  expect tab.has_text(css(".toast"), "range was cleared")
  expect totals(tab) == ["$1,008,987.50", "$988,698.00"]
}

test "an item that another tab has moved isn't overwritten" {
  first = open_step("Line up")
  second = open_step("Line up")
  first.click("Edit 2.2 Rock excavation")
  second.click("Edit 1.1 Site setup")
  second.click("Remove")
  first.click(each("Save", "Remove"))
  expect first.has_text(role(:alert), "changed in another tab")
  expect totals(open_tab("/")) == ["$912,927.50", "$912,058.00"]
}

test "the bidders can be renamed, but not to the same name" {
  tab = open_step("Line up")
  tab.click("Names and totals")
  tab.type("First bidder", "okafor works")
  tab.click("Save")
  expect tab.has_text(role(:alert), "a name of their own")
  tab.type("First bidder", "Birch")
  tab.type("Currency", "€")
  tab.type("Second bid's total", "958,508")
  tab.click("Save")
  expect tab.has_text(css("h1"), "Birch is €9,630.50 cheaper")
  expect tab.is_visible("Provisional: 3 to settle")
}

test "names and totals that were left open aren't put on another tab's new tender" {
  (first, second) = (open_step("Line up"), open_step("Line up"))
  first.click("Names and totals")
  second.click("New")
  second.click("An empty tender")
  first.click("Save")
  expect second.texts(css(".bid-total .bidder")) == ["Bidder A", "Bidder B"]
  expect first.has_text(role(:alert), "changed in another tab")
}

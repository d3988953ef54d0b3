import test_tabs { BrowserTab, css, open_tab, role }
import ../pages { go_to, headline, no_totals, open_import, open_step, row, totals }
import ../reading/samples { ash, birch, from_ash_and_birch, schedule }

with test_tabs

test "a new item with an empty price is a blank" {
  tab = open_step("Line up")
  tab.click("Add an item")
  tab.type("Description", "Topsoil")
  tab.type("Quantity", "1,200.5")
  tab.type("Rate from Harlow Civil", "$4")
  tab.click("Save")
  expect row(tab, 14)[4..8] == ["$4.00", "blank $4,802.00", "Blank", "No price"]
  expect totals(tab) == no_totals
}

test "saving an item unchanged keeps it settled, and changing what it was settled on doesn't" {
  tab = open_step("Line up")
  tab.click("Edit 2.4 Dewatering")
  tab.click("Save")
  expect totals(tab) == ["$954,427.50", "$964,058.00"]
  tab.click("Edit 2.4 Dewatering")
  tab.type("Rate from Okafor Works", "500")
  tab.click("Save")
  expect totals(tab) == no_totals
}

test "a figure that can't be read keeps the form open, and Cancel changes nothing" {
  tab = open_step("Line up")
  tab.click("Edit 2.2 Rock excavation")
  tab.type("Rate from Okafor Works", "1")
  tab.type("Rate from Harlow Civil", "12,50")
  tab.click("Save")
  expect tab.has_text(role(:alert), "“12,50” isn't a price")
  tab.click("Cancel")
  expect totals(tab) == ["$954,427.50", "$964,058.00"]
}

test "a quantity outside its range clears the range, and says so" {
  tab = open_step("Line up")
  tab.click("Edit 2.2 Rock excavation")
  tab.type("Quantity", "600")
  tab.click("Save")
  expect tab.has_text(css(".toast"), "range was cleared")
  expect totals(tab) == ["$1,008,987.50", "$988,698.00"]
}

test "an item that another tab has moved isn't overwritten" {
  first = open_step("Line up")
  second = open_step("Line up")
  first.click("Edit 2.2 Rock excavation")
  second.click("Edit 1.1 Site setup")
  second.click("Remove")
  first.click(each("Save", "Remove"))
  expect first.has_text(
    role(:alert),
    "This item was changed in another tab. Cancel, and open it again.",
  )
  expect totals(open_tab("/")) == ["$912,927.50", "$912,058.00"]
}

// Opens an item's form and types a new quantity, without saving it.
fn revise(tab: BrowserTab, label: Str, quantity: Str) {
  go_to(tab, "Line up")
  tab.click("Edit {label}")
  tab.type("Quantity", quantity)
}

fn quantities_priced(tab: BrowserTab) -> List<Text> {
  ["Ash", "Birch"].map(name => tab.value("Quantity priced by {name}"))
}

fn irregularities(tab: BrowserTab) -> List<Text> {
  go_to(tab, "Settle")
  tab.texts(css(".finding :is(.byline, .problem)"))
}

fn both_priced_10(scheduled: Str) -> List<Text> {
  problem = "The bid is for 10 m3, but the schedule has {scheduled}."
  ["Ash · Altered quantity", problem, "Birch · Altered quantity", problem]
}

test "a revised quantity changes the schedule, and leaves both bids as they were priced" {
  set_time_limit(120s)
  tab = open_import(from_ash_and_birch(ash, birch, council: schedule))
  go_to(tab, "Settle")
  tab.click(each("The rate prevails", "The amount prevails"))
  revise(tab, "2 Rock", "25")
  expect quantities_priced(tab) == ["10", "10"]
  tab.click("Save")
  expect totals(tab) == ["$1,750.00", "$1,700.00"]
  expect headline(tab) == "Birch is $50.00 cheaper, until Rock shrinks by 20.1%."
  expect irregularities(tab) == both_priced_10("25")

  revise(tab, "2 Rock", "40")
  tab.click("Save")
  expect totals(tab) == ["$2,200.00", "$2,000.00"] and irregularities(tab) == both_priced_10("40")

  revise(tab, "2 Rock", "10")
  tab.click("Save")
  expect totals(tab) == ["$1,300.00", "$1,400.00"] and irregularities(tab).is_empty()
}

test "a mistyped quantity is mended by clearing the quantities priced, as the form says" {
  set_time_limit(120s)
  tab = open_import(from_ash_and_birch(ash, birch, council: schedule))
  go_to(tab, "Line up")
  tab.click("Add an item")
  tab.type("Item number", "3")
  tab.type("Description", "Kerb")
  tab.type("Unit", "m")
  tab.type("Quantity", "5")
  tab.type("Rate from Ash", "4")
  tab.type("Amount from Ash", "200")
  tab.type("Rate from Birch", "3")
  tab.type("Amount from Birch", "150")
  tab.click("Save")
  go_to(tab, "Settle")
  expect tab.texts(css(".finding .byline")) == ["Ash · Arithmetic slip", "Birch · Arithmetic slip"]

  revise(tab, "3 Kerb", "50")
  expect tab.has_text(css("dialog"), "To mend a typing mistake, clear “Quantity priced”")
  tab.type("Quantity priced by Ash", "")
  tab.type("Quantity priced by Birch", "")
  expect quantities_priced(tab) == ["", ""]
  tab.click("Save")
  expect totals(tab) == ["$1,500.00", "$1,550.00"] and irregularities(tab).is_empty()
}

const slipped = birch.replace("20,200", "20,250")

test "a revised quantity that happens to fit a wrong amount doesn't hide the slip" {
  set_time_limit(120s)
  tab = open_import(from_ash_and_birch(ash, slipped, council: schedule))
  revise(tab, "2 Rock", "12.5")
  tab.click("Save")
  expect irregularities(tab)[2..] == [
    "Birch · Arithmetic slip",
    "10 m3 × $20.00 is $200.00, but the bid says $250.00. The bid is for 10 m3, but the schedule has 12.5.",
  ]
  expect totals(tab) == ["$1,375.00", "$1,450.00"]
  tab.click("The amount prevails")
  expect totals(tab) == ["$1,375.00", "$1,512.50"]
}

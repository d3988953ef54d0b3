import test_tabs { css, open_tab }
import ../pages { go_to, no_totals, open_feet, open_step, totals }

with test_tabs

const example_totals: List<Text> = ["$954,427.50", "$964,058.00"]
const amount_totals: List<Text> = ["$949,027.50", "$959,558.00"]

test "a change can be undone and redone" {
  tab = open_step("Settle")
  expect tab.is_disabled("Undo")
  tab.click("The amount prevails")
  tab.click("Undo")
  expect totals(tab) == example_totals and tab.is_checked("The rate prevails")
  tab.click("Redo")
  expect totals(tab) == amount_totals and tab.is_disabled("Redo")
}

test "two tabs keep each other's changes, and Undo can't erase the other's" {
  (first, second) = (open_step("Settle"), open_step("Settle"))
  first.click("Settle 3.3 Pipe bedding for Harlow Civil")
  second.click("Settle 4.1 Road base for Okafor Works")
  expect first.is_visible("Provisional: 2 to settle") and first.is_disabled("Undo")
}

test "replacing someone's work asks first" {
  tab = open_step("Settle")
  tab.click("The amount prevails")
  tab.click("New")
  tab.click("An empty tender")
  tab.click("Cancel")
  expect totals(tab) == amount_totals
  tab.click("New")
  tab.click("An empty tender")
  tab.click("Replace")
  expect tab.is_visible("Add an item") and totals(tab) == no_totals
  tab.click("Undo")
  expect totals(tab) == amount_totals
}

test "a saved file opens in another browser, and a damaged one is refused" {
  tab = open_step("Settle")
  tab.click("The amount prevails")
  tab.click("Save to a file")
  saved = tab.downloads()[0].text()
  other = open_tab("/", browser: "laptop")
  other.add_file("damaged.json", "application/json", saved.replace("380.000", "0").bytes)
  other.type(css("input[type=file]"), "damaged.json")
  expect other.has_text(css(".toast"), "isn't a tender") and totals(other) == example_totals
  other.add_file("tender.json", "application/json", saved.bytes)
  other.type(css("input[type=file]"), "tender.json")
  expect totals(other) == amount_totals
}

test "storage that can't be read is reported" {
  tab = open_tab("/")
  tab.store(:local, "tender", "[1, 2")
  tab.reload()
  expect tab.has_text(css(".alert"), "couldn't be read")
}

test "quantities being tried don't pass to other items when one is removed" {
  tab = open_tab("/")
  tab.click("Try it: The worst case")
  go_to(tab, "Line up")
  tab.click("Edit 2.1 Trench digging")
  tab.click("Remove")
  go_to(tab, "What if")
  expect tab.is_visible("Every quantity is as estimated.")
}

test "Undo takes back the last 100 changes, and no more" {
  set_time_limit(120s)
  tab = open_feet("", "")
  go_to(tab, "Settle")
  for change in 1..=101 {
    tab.click(if change % 2 == 1 { "The amount prevails" } else { "The rate prevails" })
  }

  for _ in 1..=100 { tab.click("Undo") }
  expect tab.is_disabled("Undo") and tab.is_checked("The amount prevails")
  expect totals(tab) == ["$1,300.00", "$1,400.00"]
}

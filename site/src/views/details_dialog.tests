import test_tabs { css, role }
import ../pages { open_step }

with test_tabs

test "the bidders can be renamed, but not to the same name" {
  tab = open_step("Line up")
  tab.click("Names and totals")
  tab.type("First bidder", "okafor works")
  tab.click("Save")
  expect tab.has_text(role(:alert), "a name of their own")
  tab.type("First bidder", "Birch")
  tab.type("Currency", "€")
  tab.type("Second bid's total", "958,508")
  tab.click("Save")
  expect tab.has_text(css("h1"), "Birch is €9,630.50 cheaper")
  expect tab.is_visible("Provisional: 3 to settle")
}

test "names and totals that were left open aren't put on another tab's new tender" {
  (first, second) = (open_step("Line up"), open_step("Line up"))
  first.click("Names and totals")
  second.click("New")
  second.click("An empty tender")
  first.click("Save")
  expect second.texts(css(".bid-total .bidder")) == ["Bidder A", "Bidder B"]
  expect first.has_text(
    role(:alert),
    "These were changed in another tab. Cancel, and open them again.",
  )
}

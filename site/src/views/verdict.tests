import test_tabs { css, open_tab }
import ../pages { headline, no_totals, open_items, totals }
import ../rules/helpers { item, quote, ranged, rated }
import ../rules/tender { Item, Quote }

with test_tabs

test "the example opens with its corrected totals and its tipping point" {
  tab = open_tab("/")
  expect headline(tab) == "Harlow Civil is $9,630.50 cheaper, until Rock excavation grows by 18.7%."
  expect totals(tab) == ["$954,427.50", "$964,058.00"]
  expect tab.texts(css(".submitted")) == ["Submitted as $935,077.50", "Submitted as $957,508.00"]
  expect tab.texts(css(".side-a .low-mark")) == ["Low bid"] and tab.count(css(".low-mark")) == 1
  expect tab.is_visible("Provisional: 4 to settle")

  // Rock costs it 24,480, the pipe 1,170, connections 1,050 and asphalt 1,400.
  expect tab.texts(css(".detail")) == [
    "At 450.82 m³ instead of 380, Okafor Works is the cheaper bid. "
      + "Within the panel's ranges the low bid can end up $18,469.50 dearer.",
  ]
}

test "the second bidder can be the low one, and lose by work that shrinks" {
  tab = open_items([rated(10, 20, 30), ranged(rated(100, 12, 10), 60, 100)])
  expect headline(tab) == "Bidder B is $100.00 cheaper, until Digging shrinks by 50.1%."
  expect tab.has_text(css(".detail"), "the low bid stays low, by $20.00 in the worst case")
}

test "a blank leaves no totals and no ranking" {
  tab = open_items([item(10, Quote {}, quote(5, 50))])
  expect headline(tab) == "There's no low bid until every item has a price."
  expect totals(tab) == no_totals
  expect tab.has_text(css(".detail"), "1 blank price is waiting")
}

test "a tie, a bid that can't be caught, and an empty tender each say so" {
  expect headline(open_items([rated(10, 5, 5)])) == "The bids are level to the cent."
  expect headline(open_items([rated(10, 5, 6)]))
    == "Bidder A is $10.00 cheaper, and no one item can change that."
  expect totals(open_items([])) == no_totals
}

test "the headline says which of two items with the same description it means" {
  tab = open_items([
    Item { ..rated(100, 10, 21), code: "A1", description: "Rock" },
    Item { ..rated(100, 30, 20), code: "B1", description: "Rock" },
  ])
  expect headline(tab) == "Bidder A is $100.00 cheaper, until A1 Rock shrinks by 9.1%."
  expect tab.texts(css(".item-name")) == ["A1 Rock", "B1 Rock"]
}

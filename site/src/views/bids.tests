import test_tabs { css }
import ../pages { go_to, open_items, open_step, row }
import ../rules/helpers { item, quote, rated }
import ../rules/tender { Quote }

with test_tabs

test "a row has both bidders' figures, and marks a high rate" {
  expect row(open_step("Line up"), 3) == [
    "2.2",
    "Rock excavation",
    "380 m³",
    "$115.00",
    "High $248.00",
    "$94,240.00",
    "$112.00",
    "$42,560.00",
    "Okafor Works by $51,680.00",
  ]
}

test "each correction stands beside what was written" {
  tab = open_step("Line up")
  expect tab.texts(css("del")) == ["blank", "blank", "$32,837.50", "$54,908.00", "$36,750.00"]
  expect tab.texts(css(".corrected"))
    == ["$465.00", "$13,950.00", "$38,237.50", "$59,408.00", "$37,800.00"]
}

test "an unsettled blank shows no price, and no difference" {
  tab = open_items([item(10, Quote {}, quote(5, 50))])
  go_to(tab, "Line up")
  expect row(tab, 1)[4..] == ["Blank", "No price", "$5.00", "$50.00", ""]
}

test "the search finds an item" {
  tab = open_step("Line up")
  tab.type("Find an item", "asphalt")
  tab.press("enter")
  expect tab.count(css("tbody tr")) == 1 and row(tab, 1)[8] == "Harlow Civil by $19,600.00"
}

test "each column of figures sorts by its own bidder's" {
  tab = open_items([rated(1, 3, 20), rated(10, 2, 10), rated(3, 9, 5)])
  go_to(tab, "Line up")
  (heading, order) = each(
    ("Bidder A rate", "10 m³, 1 m³, 3 m³"),
    ("Bidder A amount", "1 m³, 10 m³, 3 m³"),
    ("Bidder B rate", "3 m³, 10 m³, 1 m³"),
    ("Bidder B amount", "3 m³, 1 m³, 10 m³"),
  )
  tab.click(heading)
  expect tab.texts(css("tbody td:nth-child(3)")).join(", ") == order
}

const button_padding = 6.0

test "the headings Item and Description start where their columns' text does" {
  tab = open_step("Line up")
  for column in 1..=2 {
    heading = tab.bounding_box(css(".schedule th:nth-child({column}) button"))
    text = tab.bounding_box(css(".schedule tbody tr:first-child td:nth-child({column}) > *"))
    expect (heading.x + button_padding - text.x).abs() < 1.0
  }
}

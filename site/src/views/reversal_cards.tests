import test_tabs { css, open_tab }
import ../pages { open_items }
import ../rules/helpers { ranged, rated }

with test_tabs

test "each way names its quantities and its result" {
  tab = open_tab("/")

  // The lead is 9,630.50 of a possible 28,100, which is a little over 34%.
  expect tab.texts(css(".reversal p"))[..6] == [
    "Rock excavation grows by 18.7%, which is inside the panel's range.",
    "Rock excavation at 450.82 m³.",
    "Okafor Works is $1.02 cheaper.",
    "Each doubtful quantity goes about 35% of the way to its bad end.",
    "Rock excavation at 443 m³; 900 mm pipe at 399.5 m; House connections at 50; Asphalt paving at 5,460 m².",
    "Okafor Works is $137.00 cheaper.",
  ]
  expect tab.texts(css(".result"))[2..]
    == ["Okafor Works is $14,849.50 cheaper.", "Okafor Works is $18,469.50 cheaper."]
}

test "trying a way replaces earlier changes, and gives the result that its card promised" {
  tab = open_tab("/")
  tab.click("Chart 4.3 Concrete kerb")
  tab.type("Slide the quantity", "1000000")
  for at, title in tab.texts(css(".reversal h3")) {
    tab.click("Try it: {title}")
    expect tab.texts(css(".outcome")) == ["The low bid loses. {tab.texts(css(".result"))[at]}"]
    expect tab.texts(css(".bench h2")) == ["2.2 Rock excavation"]
  }
}

test "a scenario isn't offered twice, and nothing is offered against a safe bid" {
  one_range = open_items([ranged(rated(10, 14, 10), 5, 90), rated(100, 10, 12)])
  expect one_range.texts(css(".reversal h3"))
    == ["One item alone", "A little of everything", "The fewest surprises"]
  safe = open_items([ranged(rated(10, 5, 6), 5, 90)])
  expect safe.count(css(".reversal")) == 0 and safe.has_text(css("main"), "No way was found")
}

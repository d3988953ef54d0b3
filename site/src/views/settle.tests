import test_tabs { css }
import ../pages {
  accept, asked_of, go_to, headline, no_totals, open_items, open_step, paste, totals,
}
import ../reading/samples { with_added }
import ../rules/helpers { item, quote }
import ../rules/tender { Quote }

with test_tabs

test "each irregularity says what's wrong, and what the policy does about it" {
  tab = open_step("Settle")
  expect tab.texts(css(".finding .problem")) == [
    "No price is given for 30 days.",
    "1,150 t × $33.25 is $38,237.50, but the bid says $32,837.50.",
    "940 m³ × $63.20 is $59,408.00, but the bid says $54,908.00.",
    "The bid is for 700 m, but the schedule has 720.",
    "The amounts add up to $958,508.00, but the bid's total is $957,508.00.",
  ]
  expect tab.texts(css(".remedy"))[..2] == [
    "At the other bidder's rate of $465.00, the item counts as $13,950.00.",
    "At the bidder's rate of $33.25, the item counts as $38,237.50.",
  ]
  expect tab.texts(css(".high-rate .problem"))[0]
    .starts_with("$248.00 is 2.16 times the engineer's rate of $115.00.")
}

test "the result is provisional until everything is settled, and stays settled after a reload" {
  tab = open_step("Settle")
  tab.click("Settle 3.3 Pipe bedding for Harlow Civil")
  tab.click("Settle 4.1 Road base for Okafor Works")
  tab.click("Settle 4.3 Concrete kerb for Okafor Works")
  expect tab.is_visible("Provisional: 1 to settle")
  tab.click("Settle Bid total for Okafor Works")
  tab.reload()
  expect tab.count(css(".provisional")) == 0 and totals(tab) == ["$954,427.50", "$964,058.00"]
}

test "each rule shows the result that choosing it gives" {
  tab = open_step("Settle")
  expect tab.texts(css(".rule small"))
    == ["9,630.50", "10,530.50", "9,630.50", "10,980.50", "23,580.50"].map(
      gap => "Once settled: Harlow Civil is ${gap} cheaper"
    )
}

test "a new rule for slips applies to both bids, and reopens what the old one decided" {
  tab = open_step("Settle")
  tab.click("Settle 3.3 Pipe bedding for Harlow Civil")
  tab.click("The amount prevails")
  expect totals(tab) == ["$949,027.50", "$959,558.00"]
  expect tab.is_visible("Provisional: 4 to settle")
  expect tab.texts(css(".remedy"))[1]
    == "The bidder's amount implies a rate of ≈$28.55, so the item counts as $32,837.50."
}

test "choosing to deem blanks included doesn't make one zero until it's settled" {
  tab = open_step("Settle")
  tab.click("Deem it included in other rates")
  expect totals(tab) == no_totals
  tab.click("Settle 2.4 Dewatering for Harlow Civil")
  expect totals(tab) == ["$940,477.50", "$964,058.00"]
  tab.click("Reopen 2.4 Dewatering for Harlow Civil")
  expect headline(tab).starts_with("There's no low bid")
}

test "a blank that the policy can't price can't be settled, and the page says why" {
  tab = open_items([item(10, Quote {}, quote(5, 50))])
  go_to(tab, "Settle")
  expect tab.is_visible("Choose a rule for blanks first.")
  tab.click("Use the engineer's rate")
  expect tab.has_text(css(".remedy"), "no engineer's rate")
  expect tab.is_disabled("Settle 1 Digging for Bidder A")
}

test "settling everything at once leaves a blank open" {
  tab = open_step("Settle")
  tab.click("Reopen 2.4 Dewatering for Harlow Civil")
  tab.click("Settle all but blanks")
  expect tab.texts(css(".finding:not(.settled) h3")) == ["2.4 Dewatering"]
  expect totals(tab) == no_totals
}

test "a double click settles once" {
  tab = open_step("Settle")
  tab.double_click("Settle 3.3 Pipe bedding for Harlow Civil")
  expect tab.is_visible("Provisional: 3 to settle")
}

test "Undo takes back the settling of a blank, and Redo can't bring it back after another change" {
  tab = open_items([item(10, Quote {}, quote(5, 50))])
  go_to(tab, "Settle")
  tab.click("Use the other bidder's rate")
  tab.click("Settle 1 Digging for Bidder A")
  tab.click("Undo")
  expect totals(tab) == no_totals
  tab.click("Redo")
  expect totals(tab) == ["$50.00", "$50.00"]
  tab.click("Undo")
  tab.click("Deem it included in other rates")
  expect tab.is_disabled("Redo") and totals(tab) == no_totals
}

test "two tabs each settle a blank, and neither settles the other's or loses it" {
  first = open_items([item(10, Quote {}, quote(5, 50)), item(10, quote(7, 70), Quote {})])
  go_to(first, "Settle")
  first.click("Use the other bidder's rate")
  second = open_step("Settle")
  first.click("Settle 1 Digging for Bidder A")
  expect totals(second) == no_totals
  second.click("Settle 1 Digging for Bidder B")
  expect totals(first) == ["$120.00", "$120.00"] and first.is_disabled("Undo")
}

test "a blank's agreement lapses under another rule, and holds again if the panel goes back" {
  tab = open_step("Settle")
  tab.click("Use the engineer's rate")
  expect totals(tab) == no_totals
  tab.click("Use the other bidder's rate")
  expect totals(tab) == ["$954,427.50", "$964,058.00"]
}

test "a markup that a bid omits is a blank, and isn't in that bidder's letter" {
  set_time_limit(120s)
  tab = paste(with_added(",Contingency (10% of subtotal),,,,130", ""))
  accept(tab, irregularities: 1)
  expect tab.texts(css(".finding .byline")) == ["Birch · Blank markup"]
  expect not asked_of(tab, :b).contains("contingency")
  expect tab.has_text(css(".left-out"), "only Ash's bid lists it: Contingency (% of subtotal).")
  go_to(tab, "Settle")
  for (rule, total) in [
    ("Use the other bidder's rate", "$1,540.00"),
    ("Deem it included in other rates", "$1,400.00"),
  ] {
    tab.click(rule)
    expect totals(tab) == no_totals and tab.has_text(css(".detail"), "1 blank price is waiting")
    tab.click("Settle Contingency (% of subtotal) for Birch")
    expect totals(tab) == ["$1,430.00", total]
  }
}

// That button is there only when it has several to settle.
test "settling all but blanks leaves a blank markup open" {
  set_time_limit(120s)
  tab = paste(with_added(",Contingency (10% of subtotal),,,,130\n,Total,,,,1", ",Total,,,,1"))
  accept(tab, irregularities: 3)
  tab.click("Use the other bidder's rate")
  tab.click("Settle all but blanks")
  expect tab.count(css(".finding.settled")) == 2 and totals(tab) == no_totals
}

test "a schedule's markup is asked about, and its percentage is the engineer's" {
  set_time_limit(120s)
  tab = paste(with_added(",Contingency 10%,,,,130", "", council: ",Contingency,%,5"))
  accept(tab, irregularities: 1)
  asked = asked_of(tab, :b)
  expect asked.contains("contingency. no percentage is given.") and not asked.contains("%")
  go_to(tab, "Settle")
  tab.click("Use the engineer's rate")
  tab.click("Settle Contingency for Birch")
  expect totals(tab) == ["$1,430.00", "$1,470.00"]
}

// The cases of the ticket on markups, discounts and tax, and the page's other uses of those rows.
import test_tabs { BrowserTab, css, open_tab }
import ./pages {
  accept, asked_of, break_evens, go_to, headline, no_totals, open_feet, open_tender, paste,
  set_range, summary, totals,
}
import ./reading/samples { ash, birch, from_ash_and_birch, schedule, with_added }
import ./rules/helpers { discount, item, markup, percentage, ranged, tender_of }
import ./rules/tender { Quote }
import ./steps { Step }

with test_tabs

test "a percentage discount follows the quantities, and a fixed one doesn't" {
  set_time_limit(120s)
  is_fixed = each(false, true)
  row = if is_fixed { ",Discount,,,,(140.00)" } else { ",Less discount 10%,,,,-140" }
  tab = paste(with_added("", ",Subtotal,,,,1400\n{row}\n,Total tender sum,,,,1260"))
  expect tab.texts(css(".foot p")) == [
    "“Subtotal”: a subtotal.",
    if is_fixed {
      "“Discount”: a fixed discount of $140.00."
    } else {
      "“Less discount 10%”: a discount of 10%."
    },
    "“Total tender sum”: the total.",
  ]
  accept(tab)
  expect totals(tab) == ["$1,300.00", "$1,260.00"]
  if is_fixed {
    expect break_evens(tab) == ["Dig", "120.01 m3", "Rock", "5.99 m3"]
  } else {
    expect headline(tab) == "Birch is $40.00 cheaper, until Rock shrinks by 33.4%."
    expect break_evens(tab) == ["Rock", "6.66 m3", "Dig", "150.01 m3"]
  }

  expect not asked_of(tab, :a).contains("discount")
}

const ash_markups = "3,Overheads,%,,20,260\n4,Contingency,%,10,,156"
const birch_markups = "3,Overheads,%,,5,70\n4,Contingency,%,10,,147"

test "markups follow the quantities that are tried, and the ranges" {
  set_time_limit(120s)
  tab = open_feet(ash_markups, birch_markups)
  expect totals(tab) == ["$1,716.00", "$1,617.00"]
  expect break_evens(tab) == ["Rock", "3.99 m3", "Dig", "250.01 m3"]
  go_to(tab, "What if")
  tab.click("Chart 1 Dig")
  tab.type("Exact quantity", "200")
  tab.click("Try this quantity")
  expect tab.texts(css(".scoreboard dd")) == ["$3,036.00", "$3,003.00"]
  set_range(tab, "80", "240")
  expect tab.has_text(css(".detail"), "the low bid stays low, by $6.60 in the worst case.")
  expect tab.is_visible("The low bid loses in 0 of 1,000 trial jobs")
  set_range(tab, "80", "260")
  expect tab.has_text(css(".detail"), "the low bid can end up $6.60 dearer.")
  tab.click("Try it: The fewest surprises")
  expect tab.texts(css(".scoreboard dd")) == ["$3,828.00", "$3,834.60"]
}

test "an item's slip is listed once, and the report shows what it does to the percentage" {
  set_time_limit(120s)
  slipped = ash.replace("30,300", "30,250") + "3,Overheads,%,,10,125\n,Total,,,,1375"
  tab = paste(from_ash_and_birch(slipped, birch + "3,Overheads,%,,5,60\n,Total,,,,1460"))
  accept(tab, irregularities: 2)
  expect tab.texts(css(".finding h3")) == ["2 Rock", "3 Overheads"]
  expect tab.texts(css(".finding.side-b p")) == [
    "Birch · Arithmetic slip",
    "5% of $1,400.00 is $70.00, but the bid says $60.00.",
    "The percentage prevails, so it counts as 5% of the corrected amounts above it.",
  ]
  expect totals(tab) == ["$1,430.00", "$1,470.00"]
  expect asked_of(tab, :b).contains("5% of $1,400.00 is $70.00")
  expect tab.texts(css(".audit.side-a dd")) == ["$1,375.00", "+$50.00", "+$5.00", "$1,430.00"]
  expect tab.texts(css(".audit.side-a dt"))[2] == "Percentages Effect of the corrections to items"
  expect tab.texts(css(".audit.side-b dd")) == ["$1,460.00", "+$10.00", "$1,470.00"]
  go_to(tab, "Settle")
  tab.click("The amount prevails")
  expect totals(tab) == ["$1,375.00", "$1,470.00"]
}

test "a markup that a bid omits is a blank, and isn't in that bidder's letter" {
  set_time_limit(120s)
  tab = paste(with_added(",Contingency (10% of subtotal),,,,130", ""))
  accept(tab, irregularities: 1)
  expect tab.texts(css(".finding .byline")) == ["Birch · Blank markup"]
  expect not asked_of(tab, :b).contains("contingency")
  expect tab.has_text(css(".left-out"), "only Ash's bid lists it: Contingency (% of subtotal).")
  go_to(tab, "Settle")
  for (rule, total) in [
    ("Use the other bidder's rate", "$1,540.00"),
    ("Deem it included in other rates", "$1,400.00"),
  ] {
    tab.click(rule)
    expect totals(tab) == no_totals and tab.has_text(css(".detail"), "1 blank price is waiting")
    tab.click("Settle Contingency (% of subtotal) for Birch")
    expect totals(tab) == ["$1,430.00", total]
  }
}

// That button is there only when it has several to settle.
test "settling all but blanks leaves a blank markup open" {
  set_time_limit(120s)
  tab = paste(with_added(",Contingency (10% of subtotal),,,,130\n,Total,,,,1", ",Total,,,,1"))
  accept(tab, irregularities: 3)
  tab.click("Use the other bidder's rate")
  tab.click("Settle all but blanks")
  expect tab.count(css(".finding.settled")) == 2 and totals(tab) == no_totals
}

test "a schedule's markup is asked about, and its percentage is the engineer's" {
  set_time_limit(120s)
  tab = paste(with_added(",Contingency 10%,,,,130", "", council: ",Contingency,%,5"))
  accept(tab, irregularities: 1)
  asked = asked_of(tab, :b)
  expect asked.contains("contingency. no percentage is given.") and not asked.contains("%")
  go_to(tab, "Settle")
  tab.click("Use the engineer's rate")
  tab.click("Settle Contingency for Birch")
  expect totals(tab) == ["$1,430.00", "$1,470.00"]
}

test "tax is left out, with the sums below it" {
  set_time_limit(120s)
  tab = paste(
    with_added(",Total excl VAT,,,,1300\n,VAT 20%,,,,260\n,Grand total,,,,1560", ",Total,,,,1400")
  )
  expect tab.texts(css(".foot p"))[..3] == [
    "“Total excl VAT”: the total.",
    "“VAT 20%”: tax, left out.",
    "“Grand total”: a sum below tax, left out.",
  ]
  expect tab.is_visible("The row “Total excl VAT”, $1,300.00, was taken as Ash's total.")
  accept(tab)
  expect totals(tab) == ["$1,300.00", "$1,400.00"]
}

test "measured work is an item, whatever its name has" {
  set_time_limit(120s)
  rows = "3,Landfill tax,t,2,50,100\n4,Fill compacted to 95%,m3,10,5,50"
  tab = paste(with_added(rows, rows))
  accept(tab, items: 4)
  expect totals(tab) == ["$1,450.00", "$1,550.00"]
}

test "a foot that can't be priced is refused, with the bidder and the row" {
  set_time_limit(120s)
  tab = paste(with_added("", ""))
  for (bid, row, reason) in [
    (ash.replace("2,Rock", "1a,Profit,%,,10,100\n2,Rock"), "1a Profit", "after the last item"),
    (ash + "3,Overheads,%,,,130", "3 Overheads", "needs a percentage"),
    (ash + "3,Overheads,%,,100,1300", "3 Overheads", "below 100"),
    (ash + ",Discount,,,,1300.01", "Discount", "larger than the amounts above it"),
    (ash + ",Discount,,,,50\n,Further discount 1%,,,,12.50", "Further discount 1%", "only one"),
    (ash + ",VAT 20%,,,,260\n,Discount,,,,50", "Discount", "before the tax"),
  ] {
    tab.type("First bid", bid)
    said = summary(tab)
    expect said.starts_with("Ash's bid can't be read. In the row “{row}") and said.contains(reason)
    expect tab.is_disabled("Compare these bids")
  }
}

test "work with “discount” in its name is refused, and comes in once it's reworded either way" {
  set_time_limit(120s)
  tab = paste(with_added("3,Paving at the discount store,m2,10,20,200", ""))
  said = summary(tab)
  expect said.starts_with("Ash's bid can't be read. In the row “3 Paving at the discount store")
  expect said.contains("take the word “discount” out") and said.contains("as a lump sum")
  expect tab.is_disabled("Compare these bids")

  tab.type("First bid", ash + "3,Paving at the store,m2,10,20,200")
  expect tab.has_text(css(".summary"), "3 items line up")
  tab.type("Schedule", schedule + "3,Paving at the discount store,m2,10")
  expect tab.has_text(css(".summary"), "The schedule can't be read. In the row “3 Paving")

  tab.type("Schedule", "")
  tab.type("First bid", ash + "3,Discount,sum,1,50,50")
  expect tab.texts(css(".foot p")) == ["“3 Discount”: a fixed discount of $50.00."]
  accept(tab)
  expect totals(tab) == ["$1,250.00", "$1,400.00"]
}

fn foot_cells(tab: BrowserTab, side: Str) -> List<Text> {
  tab.texts(css(".foot-table.side-{side} tbody td"))
}

const discount_first = ",Discount,,,,50\n3,Bond,%,,2.25,28.13"
const discount_last = "3,Bond,%,,2.25,31.50\n,Discount,,,,150"

test "each bid's foot is in its own order, in Line up, on paper and in the download" {
  set_time_limit(120s)
  tab = open_feet(discount_first, discount_last)
  for step in ["Line up", "Report"] {
    go_to(tab, step)
    tab.set_printing(step == "Report")
    expect foot_cells(tab, "a").join("|")
      == "All items|||$1,300.00|Discount|Fixed|−$50.00|$1,250.00|3 Bond|2.25%|$28.13|$1,278.13"
    expect foot_cells(tab, "b").join("|")
      == "All items|||$1,400.00|3 Bond|2.25%|$31.50|$1,431.50|Discount|Fixed|−$150.00|$1,281.50"
    expect tab.screen().contains("$1,431.50")
  }

  tab.set_printing(false)
  tab.click("Download CSV")
  expect tab.downloads()[0].text().replace("\"", "").lines()[3..] == [
    ",Discount,,,-50.00,,,Ash: a fixed amount",
    "3,Bond,,,28.13,,,Ash: 2.25%, taken on 1250.00",
    "3,Bond,,,,31.50,,Birch: 2.25%, taken on 1400.00",
    ",Discount,,,,-150.00,,Birch: a fixed amount",
    ",Corrected total,,,1278.13,1281.50,,",
  ]
}

test "a foot has no corrected figures until its blank is settled, and then shows each beside what was written" {
  set_time_limit(120s)
  tab = paste(with_added(",Bond 10%,,,,125", ",Discount 5%,,,,70"))
  accept(tab, irregularities: 2)
  go_to(tab, "Line up")
  expect foot_cells(tab, "b").join("|")
    == "All items||||Discount|5% off|−$70.00 as written||Bond|Blank|No amount|"
  go_to(tab, "Settle")
  tab.click("Use the other bidder's rate")
  tab.click("Settle Bond for Birch")
  go_to(tab, "Line up")
  expect foot_cells(tab, "a")[4..] == ["Bond", "10%", "$125.00 $130.00", "$1,430.00"]
  expect foot_cells(tab, "b")[8..] == ["Bond", "blank 10%", "blank $133.00", "$1,463.00"]
  tab.resize(360, 740)
  expect not tab.overflows_horizontally(css("html"))
}

test "a foot survives a reload and a file, and a discount can be removed and added" {
  set_time_limit(120s)
  first = open_feet(discount_first, discount_last)
  first.reload()
  expect totals(first) == ["$1,278.13", "$1,281.50"]
  first.click("Save to a file")
  tab = open_tab("/", browser: "laptop")
  tab.add_file("tender.json", "application/json", first.downloads()[0].text().bytes)
  tab.type(css("input[type=file]"), "tender.json")
  expect totals(tab) == ["$1,278.13", "$1,281.50"]

  tab.click("Edit Discount for Birch")
  tab.click("Remove")
  expect totals(tab) == ["$1,278.13", "$1,431.50"]
  tab.click("Add a discount for Birch")
  tab.type("Percentage from Birch", "10")
  tab.type("Amount from Birch", "143.15")
  tab.click("Save")
  expect totals(tab) == ["$1,278.13", "$1,288.35"] and tab.count(css(".provisional")) == 0
}

// Before there were markups, this row came in as an item.
const saved_earlier = `{"title":"Old","currency":"dollar","bidders":{"a":{"name":"Ash"},"b":{"name":"Birch"}},"items":[{"code":"3","description":"Overheads","unit":"%","quantity":10.000,"quotes":{"a":{"rate":13.00,"amount":130.00},"b":{"rate":7.00,"amount":70.00}},"agreed":{}}],"policy":{"slips":"rate"}}`

test "a tender that was saved earlier keeps its items and its totals" {
  set_time_limit(120s)
  tab = open_tab("/")
  tab.store(:local, "tender", saved_earlier)
  tab.reload()
  expect totals(tab) == ["$130.00", "$70.00"]
}

test "the largest figures can be shown, and so can a total that's below zero" {
  set_time_limit(120s)
  dearest = Quote { amount: 100_000_000_000, quantity: 0.001 }
  var tender = tender_of([ranged(item(1_000_000_000, dearest, dearest), 0, 1_000_000_000)])
  tender.markups = List.filled(4, markup(1, percentage(99.99), percentage(99.98)))
  tender.bidders.a.discount = discount(0, :fixed(100_000_000_000))
  tab = open_tender(tender)
  tab.type("Exact quantity", "0")
  tab.click("Try this quantity")
  expect tab.texts(css(".scoreboard dd")) == ["−$1,599,680,023,999.20", "$0.00"]
  for step in Step.all { go_to(tab, step.title) }
  expect tab.count(css(".audit .total")) == 2
}

test "rates that the percentages make equal have no break-even, and the report says why" {
  set_time_limit(120s)
  tab = open_feet("3,Overheads,%,,20,260", "3,Overheads,%,,0,0")
  go_to(tab, "Report")
  expect tab.texts(css(".break-evens tbody td:nth-child(7)"))
    == ["Same rate after percentages", "Can't reverse it alone"]
}

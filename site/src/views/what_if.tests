import test_tabs { BrowserTab, css, open_tab }
import ../pages { break_evens, go_to, open_feet, open_items, set_range, totals }
import ../rules/helpers { item, quote, ranged, rated }
import ../rules/tender { Item, Quote }

with test_tabs

fn outcome(tab: BrowserTab) -> List<Text> { tab.texts(css(".outcome, .scoreboard dd")) }

fn style(tab: BrowserTab, selector: Str) -> Text { tab.attribute(css(selector), "style") else "" }

test "the items are listed by how little they have to change, without the lump sum" {
  tab = open_tab("/")
  expect tab.texts(css(".item-name"))[..3] == ["Rock excavation", "Asphalt paving", "900 mm pipe"]
  expect tab.texts(css(".change"))
    == ["+18.7%", "−49.2%", "−60.3%", "+78.9%", "+280.5%", "+297.3%"] + List<Text>.filled(6, "None")
  expect tab.texts(css(".in-range")) == ["+18.7%"]
  expect tab.texts(css(".items small"))[0] == "380 m³ · could be 300 to 560"
  expect tab.texts(css(".bench header .rates :is(dt, dd)"))
    == ["Harlow Civil", "$248.00 / m³", "Okafor Works", "$112.00 / m³"]
}

test "sliding a quantity recalculates both bids, and going back restores them" {
  tab = open_tab("/")
  tab.type("Slide the quantity", "450000")
  expect outcome(tab) == ["Harlow Civil is $110.50 cheaper.", "$971,787.50", "$971,898.00"]
  tab.type("Slide the quantity", "500000")
  expect outcome(tab)
    == ["The low bid loses. Okafor Works is $6,689.50 cheaper.", "$984,187.50", "$977,498.00"]
  tab.click("Back to the estimate")
  expect outcome(tab) == ["Harlow Civil is $9,630.50 cheaper.", "$954,427.50", "$964,058.00"]
}

test "changes to several items add up, and the chart keeps the estimate's line as a ghost" {
  tab = open_tab("/")
  tab.type("Slide the quantity", "400000")
  expect tab.count(css(".ghost-line")) == 0
  tab.click("Chart 4.2 Asphalt paving")
  tab.type("Slide the quantity", "5000000")
  expect outcome(tab)[0] == "Harlow Civil is $4,810.50 cheaper."
  expect tab.has_text(css(".tried"), "Rock excavation at 400 m³; Asphalt paving at 5,000 m².")
  expect tab.count(css(".ghost-line")) == 1 and tab.has_text(css(".bench"), "the dashed line")
}

test "the chart puts the estimate, the crossing and the dot where the figures say" {
  // B leads by 200 less 5 for each unit. The axes run from 15 to 50, and from -50 to 150.
  tab = open_items([ranged(rated(20, 10, 15), 18.5, 43), Item { ..rated(1, 300, 100), unit: "LS" }])
  expect tab.texts(css(".quantity-tick")) == ["15", "20", "25", "30", "35", "40", "45", "50"]
  expect tab.texts(css(".lead-tick")) == ["$50", "$0", "$50", "$100", "$150"]
  expect tab.texts(css(".zone.upper")) == ["Bidder B cheaper"]
  expect tab.texts(css(".mark")) == ["Estimate 20 m³", "Break-even 40.01 m³"]
  expect style(tab, ".break-even").starts_with("left: 71.45")
  expect style(tab, ".dot").starts_with("left: 14.28") and style(tab, ".dot").contains("top: 25%")
  expect style(tab, ".band").contains("left: 10%") and style(tab, ".band").contains("right: 20%")
  expect ["y1", "y2"].map(end => tab.attribute(css("line.lead"), end) else "") == ["12.5", "100"]
  points = tab.attribute(css("polygon.side-b"), "points") else ""
  expect points.starts_with("0,75") and points.contains(" 0,12.5 71.42")
}

test "dragging on the chart changes the quantity only while the button is down" {
  tab = open_tab("/")
  box = tab.bounding_box(css(".plot"))
  tab.point_at(css(".plot"), box.width / 2.0, 50.0)
  expect tab.is_visible("Every quantity is as estimated.")
  tab.pointer_down()
  expect tab.has_text(css(".tried"), "at 425 m³")
  tab.point_at(css(".plot"), box.width + 10.0, 50.0)
  tab.pointer_up()
  tab.point_at(css(".plot"), 10.0, 50.0)
  expect tab.has_text(css(".tried"), "at 600 m³")
}

test "with a blank open there's no chart, and a button leads to the blank" {
  tab = open_items([item(10, Quote {}, quote(5, 50))])
  tab.click("Settle the blanks")
  expect tab.is_visible("Irregularities")
}

test "a schedule of 600 items can be searched and charted" {
  // A saves 100 on each of the 599 pipes, and loses 100 on each unit of rock.
  pipes =
    List.filled_by(599, at => Item { ..rated(100, 10, 11), code: "P{at}", description: "Pipe" })
  tab = open_items(pipes + [Item { ..rated(500, 150, 50), code: "R", description: "Rock" }])
  tab.type("Find an item", "p598")
  tab.click("Chart P598 Pipe")
  expect tab.texts(css(".change")) == ["None"]
  tab.type("Find an item", "rock")
  tab.click("Chart R Rock")
  tab.type("Slide the quantity", "600000")
  expect outcome(tab)
    == ["The low bid loses. Bidder B is $100.00 cheaper.", "$689,000.00", "$688,900.00"]
}

const ash_markups = "3,Overheads,%,,20,260\n4,Contingency,%,10,,156"
const birch_markups = "3,Overheads,%,,5,70\n4,Contingency,%,10,,147"

test "markups follow the quantities that are tried, and the ranges" {
  set_time_limit(120s)
  tab = open_feet(ash_markups, birch_markups)
  expect totals(tab) == ["$1,716.00", "$1,617.00"]
  expect break_evens(tab) == ["Rock", "3.99 m3", "Dig", "250.01 m3"]
  go_to(tab, "What if")
  tab.click("Chart 1 Dig")
  tab.type("Exact quantity", "200")
  tab.click("Try this quantity")
  expect tab.texts(css(".scoreboard dd")) == ["$3,036.00", "$3,003.00"]
  set_range(tab, "80", "240")
  expect tab.has_text(css(".detail"), "the low bid stays low, by $6.60 in the worst case.")
  expect tab.is_visible("The low bid loses in 0 of 1,000 trial jobs")
  set_range(tab, "80", "260")
  expect tab.has_text(css(".detail"), "the low bid can end up $6.60 dearer.")
  tab.click("Try it: The fewest surprises")
  expect tab.texts(css(".scoreboard dd")) == ["$3,828.00", "$3,834.60"]
}

import test_tabs { BrowserTab, css, open_tab }
import ../pages { open_items }
import ../rules/helpers { ranged, rated }

with test_tabs

fn jobs_won_by(tab: BrowserTab, side: Str) -> Int {
  var count = 0
  for at in 1..=tab.count(css(".bars span")) {
    bar = ".bars .side-{side}:nth-child({at})"
    if tab.count(css(bar)) == 1 {
      count += tab.attribute(css(bar), "data-count")?.to_int() else 0
    }
  }

  count
}

test "the heading counts the same losses that the bars show" {
  // The low bid is the second, and loses above 50, which is about 278 times in 1,000.
  tab = open_items([ranged(rated(10, 10, 14), 0, 100), rated(100, 12, 10)])
  losses = jobs_won_by(tab, "a")
  expect 245 <= losses <= 310 and jobs_won_by(tab, "b") == 1000 - losses
  expect tab.texts(css(".odds h2")) == ["The low bid loses in {losses} of 1,000 trial jobs"]
  expect tab.texts(css(".key span")) == ["← Bidder A cheaper", "Bidder B cheaper →"]
}

test "there are no odds until some quantity has a range" {
  expect open_tab("/").count(css(".odds")) == 1
  expect open_items([rated(10, 5, 6)]).count(css(".odds")) == 0
}

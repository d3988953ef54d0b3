import test_tabs { css, open_tab }
import ./pages { go_to, open_tender }
import ./rules/figures { Estimate }
import ./rules/findings { findings, settle }
import ./rules/helpers { item, ranged }
import ./rules/tender { Policy, Quote, Range, SlipRule, Tender }

with test_tabs

test "every step fits a phone" {
  tab = open_tab("/")
  tab.resize(360, 740)
  for step in Step.all {
    go_to(tab, step.title)
    expect not tab.overflows_horizontally(css("html"))
    expect not tab.overflows_horizontally(css(".steps"))
  }
}

test "clicking and typing at random never breaks the page" {
  set_time_limit(120s)
  open_tab("/").run_random_steps(80)
}

// The generated figures include the largest and the smallest that the page accepts.
test "any figures can be drawn, and every way to lose does lose when it's tried" (
  lines: List<(Estimate, Quote, Quote, Range)>,
  slips: SlipRule,
) {
  set_time_limit(120s)
  var tender = Tender { ..Tender.empty(), policy: Policy { slips, blanks: :included } }
  for (quantity, a, b, range) in lines[..min(lines.size, 4)] {
    tender.items.push(
      ranged(item(quantity, a, b), min(range.low, quantity), max(range.high, quantity))
    )
  }

  for finding in findings(tender) { settle(edit tender, finding) }
  tab = open_tender(tender)
  for title in tab.texts(css(".reversal h3")) {
    tab.click("Try it: {title}")
    expect tab.has_text(css(".outcome"), "The low bid loses.")
  }
}

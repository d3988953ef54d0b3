import json
import test_tabs { css, open_tab }
import ./pages { go_to, headline, open_import, open_step, open_tender, totals }
import ./reading/samples { with_only }
import ./rules/figures { Estimate, Money }
import ./rules/findings { findings, settle }
import ./rules/helpers { discount, item, markup, percentage, quote, ranged, tender_of }
import ./rules/tender { Pair, Policy, Quote, Range, Side, SlipRule, Tender }

with test_tabs

test "every step fits a phone" {
  tab = open_tab("/")
  tab.resize(360, 740)
  for step in Step.all {
    go_to(tab, step.title)
    expect not tab.overflows_horizontally(css("html"))
    expect not tab.overflows_horizontally(css(".steps"))
  }
}

test "clicking and typing at random never breaks the page" {
  set_time_limit(120s)
  open_tab("/").run_random_steps(80)
}

// The generated figures include the largest and the smallest that the page accepts.
test "any figures can be drawn, and every way to lose does lose when it's tried" (
  lines: List<(Estimate, Quote, Quote, Range)>,
  slips: SlipRule,
) {
  set_time_limit(120s)
  var tender = Tender { ..Tender.empty(), policy: Policy { slips, blanks: :included } }
  for (quantity, a, b, range) in lines[..min(lines.size, 4)] {
    tender.items.push(
      ranged(item(quantity, a, b), min(range.low, quantity), max(range.high, quantity))
    )
  }

  for finding in findings(tender) { settle(edit tender, finding) }
  tab = open_tender(tender)
  for title in tab.texts(css(".reversal h3")) {
    tab.click("Try it: {title}")
    expect tab.has_text(css(".outcome"), "The low bid loses.")
  }
}

// It reads all that shows, so that it covers any view that's added later.
test "no step vouches for a total that the page doesn't have" {
  set_time_limit(120s)

  // Both bids' amounts add up to 50.
  choices: List<Money?> = [none, some(50), some(0)]
  stated = Pair { a: choices[each(0..3)], b: choices[each(0..3)] }
  has_slip = each(false, true)
  var tender = tender_of([item(10, quote(5, 50), quote(if has_slip { 6 } else { 5 }, 50))])
  for side in Side.all { tender.bidders.of(side).stated_total = stated.of(side) }

  is_right = stated.a == some(50) and stated.b == some(50) and not has_slip
  stated_count = Side.all.count(side => stated.of(side) is not none)
  in_letters = Side.all.count(side => {
    stated.of(side) is some(total) and (total != 50 or (side == :b and has_slip))
  })

  tab = open_tender(tender)
  for step in Step.all {
    go_to(tab, step.title)
    screen = tab.screen()
    expect screen.contains("arithmetic is right") == (step == :settle and is_right)
    for side in Side.all {
      expect screen.contains("{tender.name(side)}'s addition wasn't checked")
        == (step == :settle and stated.of(side) is none)
    }

    // A stated total is in the masthead, and again in the report and in any letter about a slip.
    mentions = screen.lower_ascii().split_text("submitted").list().size - 1
    expect mentions == if step == :report { 2 * stated_count + in_letters } else { stated_count }
  }
}

table Form | step: Str | opener: Str                 | button: Str {
  item     | "Line up" | "Edit 2.2 Rock excavation"  | "Save"
  details  | "Line up" | "Names and totals"          | "Save"
  range    | "What if" | "Chart 2.2 Rock excavation" | "Set range"
}

type Change = title | currency | name | total | rule | rate | range | settling | removal

fn changed_example(change: Change) -> Tender {
  var tender = example()
  match change {
    :title => tender.title = "Station Road"
    :currency => tender.currency = :euro
    :name => tender.bidders.b.name = "Birch"
    :total => tender.bidders.a.stated_total = none
    :rule => tender.policy.slips = :amount
    :rate => tender.items[2].quotes.a.rate = 250
    :range => tender.items[2].range = Range { low: 0, high: 900 }
    :settling => {
      for finding in findings(tender) { settle(edit tender, finding) }
    }
    :removal => _ = tender.items.remove(0)
  }

  tender
}

test "saving a form that was left open never takes back another tab's change" {
  set_time_limit(120s)
  (form, theirs) = (each(Form.all), changed_example(each(Change.all)))
  tab = open_step(form.step)
  tab.click(form.opener)
  tab.store(:local, "tender", json.encode(theirs))
  tab.click(form.button)
  expect json.try_decode<Tender>(tab.stored(:local, "tender") else "") == some(theirs)
}

test "the largest figures can be shown, and so can a total that's below zero" {
  set_time_limit(120s)
  dearest = Quote { amount: 100_000_000_000, quantity: 0.001 }
  var tender = tender_of([ranged(item(1_000_000_000, dearest, dearest), 0, 1_000_000_000)])
  tender.markups = List.filled(4, markup(1, percentage(99.99), percentage(99.98)))
  tender.bidders.a.discount = discount(0, :fixed(100_000_000_000))
  tab = open_tender(tender)
  tab.type("Exact quantity", "0")
  tab.click("Try this quantity")
  expect tab.texts(css(".scoreboard dd")) == ["−$1,599,680,023,999.20", "$0.00"]
  for step in Step.all { go_to(tab, step.title) }
  expect tab.count(css(".audit .total")) == 2
}

// Before there were markups, this row came in as an item.
const saved_before_markups = `{"title":"Old","currency":"dollar","bidders":{"a":{"name":"Ash"},"b":{"name":"Birch"}},"items":[{"code":"3","description":"Overheads","unit":"%","quantity":10.000,"quotes":{"a":{"rate":13.00,"amount":130.00},"b":{"rate":7.00,"amount":70.00}},"agreed":{}}],"policy":{"slips":"rate"}}`

test "a tender that was saved earlier keeps its items and its totals" {
  set_time_limit(120s)
  tab = open_tab("/")
  tab.store(:local, "tender", saved_before_markups)
  tab.reload()
  expect totals(tab) == ["$130.00", "$70.00"]
}

test "the example in README.md gives the result that's shown there" {
  set_time_limit(120s)
  tab = open_import(
    with_only(
      "1,Dig,m3,100,10,1000\n2,Rock,m3,10,30,250\n,Total,,,,1250",
      "1,Dig,m3,100,12,1200\n2,Rock,m3,10,20,200\n,Total,,,,1400",
    )
  )
  expect totals(tab) == ["$1,300.00", "$1,400.00"]
  expect headline(tab) == "Ash is $100.00 cheaper, until Dig shrinks by 50.1%."
  expect tab.is_visible("Provisional: 1 to settle")
  tab.click("Settle 2 Rock for Ash")
  expect tab.count(css(".provisional")) == 0
}

// Helpers that the page tests share. Each of those tests is beside the view that it reads.
import json
import test_tabs { BrowserTab, css, open_blank_tab, open_tab }
import ./reading/pasted { Pasted }
import ./reading/samples { with_added }
import ./rules/helpers { tender_of }
import ./rules/tender { Item, Side, Tender }

pub fn open_tender(tender: Tender) -> BrowserTab {
  tab = open_blank_tab()
  tab.store(:local, "tender", json.encode(tender))
  tab.visit("/")
  tab
}

pub fn open_items(items: List<Item>) -> BrowserTab { open_tender(tender_of(items)) }

// Fills in the import form, without accepting it.
pub fn paste(form: Pasted) -> BrowserTab {
  tab = open_tab("/")
  tab.click("Import bids")
  tab.type("First bidder", form.names.a)
  tab.type("Second bidder", form.names.b)
  tab.type("First bid", form.bids.a)
  tab.type("Second bid", form.bids.b)
  tab.type("Schedule", form.schedule)
  tab
}

pub fn open_import(form: Pasted) -> BrowserTab {
  tab = paste(form)
  tab.click("Compare these bids")
  tab
}

// What the import form says of the bids that are in it.
pub fn summary(tab: BrowserTab) -> Text { tab.texts(css(".summary")).join("") }

// Accepts an import, once it's checked how many items and irregularities it's said to have.
pub fn accept(tab: BrowserTab, items: Int = 2, irregularities: Int = 0) {
  counted = irregularities.with_noun("irregularity", "irregularities")
  expect summary(tab).starts_with("{items} items line up, with {counted} to settle.")
  tab.click("Compare these bids")
}

// Imports Ash's and Birch's bids with these rows at their feet, which leave nothing to settle.
pub fn open_feet(a: Str, b: Str) -> BrowserTab {
  tab = paste(with_added(a, b))
  accept(tab)
  tab
}

pub fn headline(tab: BrowserTab) -> Text { tab.texts(css(".verdict h1")).join("") }

pub fn totals(tab: BrowserTab) -> List<Text> { tab.texts(css(".bid-total .figure")) }

pub const no_totals: List<Text> = ["No total yet", "No total yet"]

// Opens the example at one of the steps.
pub fn open_step(title: Str) -> BrowserTab {
  tab = open_tab("/")
  go_to(tab, title)
  tab
}

pub fn go_to(tab: BrowserTab, title: Str) { tab.click(css("[role=tab]", showing: title)) }

// The cells of a table's row, counting from 1.
pub fn row(tab: BrowserTab, number: Int) -> List<Text> {
  tab.texts(css("tbody tr:nth-child({number}) td"))
}

pub fn set_range(tab: BrowserTab, low: Str, high: Str) {
  tab.type("Lowest quantity", low)
  tab.type("Highest quantity", high)
  tab.click("Set range")
}

// Each item's description, and then its break-even, from the report.
pub fn break_evens(tab: BrowserTab) -> List<Text> {
  go_to(tab, "Report")
  tab.texts(css(".break-evens tbody :is(td:nth-child(2), td:nth-child(5))"))
}

// All that the report asks a bidder, in lower case.
pub fn asked_of(tab: BrowserTab, side: Side) -> Text {
  go_to(tab, "Report")
  tab.texts(css(".questions.side-{side.name}")).join("").lower_ascii()
}

// What each of those questions is about.
pub fn subjects(tab: BrowserTab, side: Side) -> List<Text> {
  go_to(tab, "Report")
  tab.texts(css(".questions.side-{side.name} strong"))
}

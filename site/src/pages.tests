// Helpers for the page tests.
import json
import test_tabs { BrowserTab, css, open_blank_tab, open_tab }
import ./reading/pasted { Pasted }
import ./rules/helpers { tender_of }
import ./rules/tender { Item, Tender }

pub fn open_tender(tender: Tender) -> BrowserTab {
  tab = open_blank_tab()
  tab.store(:local, "tender", json.encode(tender))
  tab.visit("/")
  tab
}

pub fn open_items(items: List<Item>) -> BrowserTab { open_tender(tender_of(items)) }

// Fills in the import form, without accepting it.
pub fn paste(form: Pasted) -> BrowserTab {
  tab = open_tab("/")
  tab.click("Import bids")
  tab.type("First bidder", form.names.a)
  tab.type("Second bidder", form.names.b)
  tab.type("First bid", form.bids.a)
  tab.type("Second bid", form.bids.b)
  tab.type("Schedule", form.schedule)
  tab
}

pub fn open_import(form: Pasted) -> BrowserTab {
  tab = paste(form)
  tab.click("Compare these bids")
  tab
}

pub fn headline(tab: BrowserTab) -> Text { tab.texts(css(".verdict h1")).join("") }

pub fn totals(tab: BrowserTab) -> List<Text> { tab.texts(css(".bid-total .figure")) }

// Opens the example at one of the steps.
pub fn open_step(title: Str) -> BrowserTab {
  tab = open_tab("/")
  go_to(tab, title)
  tab
}

pub fn go_to(tab: BrowserTab, title: Str) { tab.click(css("[role=tab]", showing: title)) }

// The cells of a table's row, counting from 1.
pub fn row(tab: BrowserTab, number: Int) -> List<Text> {
  tab.texts(css("tbody tr:nth-child({number}) td"))
}

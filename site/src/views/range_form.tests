import test_tabs { BrowserTab, css, open_tab, role }
import ../pages { set_range }

with test_tabs

fn try_quantity(tab: BrowserTab, quantity: Str) -> List<Text> {
  tab.type("Exact quantity", quantity)
  tab.click("Try this quantity")
  tab.texts(css(".outcome"))
}

test "typing the break-even reverses the ranking, and one step less doesn't" {
  tab = open_tab("/")
  expect try_quantity(tab, "450.82") == ["The low bid loses. Okafor Works is $1.02 cheaper."]
  expect try_quantity(tab, "450.81") == ["Harlow Civil is $0.34 cheaper."]
  expect try_quantity(tab, "lots") == ["Harlow Civil is $0.34 cheaper."]
  expect tab.has_text(role(:alert), "isn't a quantity")
  tab.type("Slide the quantity", "400000")
  expect tab.value("Exact quantity") == "400" and tab.count(role(:alert)) == 0
}

test "a narrower range makes the low bid safe, and is kept" {
  tab = open_tab("/")
  set_range(tab, "350", "400")
  tab.reload()
  expect tab.has_text(css(".detail"), "stays low, by $3,290.50 in the worst case")
  expect tab.value("Highest quantity") == "400" and tab.count(css(".in-range")) == 0
  tab.click("Clear the range")
  expect tab.has_text(css(".detail"), "stays low, by $6,010.50")
  expect tab.value("Highest quantity") == "380" and tab.count(css(".band")) == 0
}

test "a range that's backwards, half filled or away from the estimate is refused" {
  tab = open_tab("/")
  (low, high) = each(("560", "300"), ("", "400"), ("400", "500"))
  set_range(tab, low, high)
  expect tab.count(role(:alert)) == 1 and tab.has_text(css(".detail"), "$18,469.50 dearer")
}

test "a half-typed range doesn't carry over to another item" {
  tab = open_tab("/")
  tab.click("Chart 2.3 Unsuitable soil")
  tab.type("Highest quantity", "900")
  tab.click("Chart 4.3 Concrete kerb")
  expect tab.value("Highest quantity") == "720"
}

// Rows that could be misread, and so mislead the panel about the low bid.
import test_tabs { BrowserTab, css }
import ./pages { paste, totals }
import ./reading/samples { ash, birch, from_ash_and_birch, headings, schedule }

with test_tabs

fn summary(tab: BrowserTab) -> Text { tab.texts(css(".summary")).join("") }

// The totals of an import that has nothing to settle.
fn accepted(tab: BrowserTab, items: Int) -> List<Text> {
  expect summary(tab).starts_with("{items} items line up, with 0 irregularities to settle.")
  tab.click("Compare these bids")
  totals(tab)
}

const setup = ",Setup,LS,1,50,50\n"

test "a reworded item is one item, though another has no number" {
  set_time_limit(120s)
  reworded = headings + "1,Dig,m3,100,11,1100\n2,Rock excavation,m3,10,10,100\n"
  council = each("", schedule + ",Setup,LS,1")
  tab = paste(from_ash_and_birch(ash + setup, reworded + setup, council: council))
  expect tab.texts(css(".summary li")) == ["Birch calls “2 Rock” “Rock excavation”."]
  expect accepted(tab, 3) == ["$1,350.00", "$1,250.00"]
}

test "beside an item with no number, another may be renumbered, but two can't be swapped" {
  set_time_limit(120s)
  swapped = birch.replace("1,Dig", "2,Dig").replace("2,Rock", "1,Rock")
  tab = paste(from_ash_and_birch(ash + setup, swapped + setup))
  expect summary(tab).starts_with("Birch gives “Dig” the number 2, but it's item 1 in Ash's bid.")
  tab.type("Second bid", birch.replace("2,Rock", "5,Rock") + setup)
  expect accepted(tab, 3) == ["$1,350.00", "$1,450.00"]
}

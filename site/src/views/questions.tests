import test_tabs { BrowserTab, css, open_tab }
import ../pages { go_to, open_import, open_step, subjects, totals }
import ../reading/pasted { Pasted }
import ../reading/samples { ash, birch, from_ash_and_birch, schedule }
import ../rules/tender { Pair, Side }

with test_tabs

test "each bidder is asked about their own irregularities and high rates" {
  tab = open_step("Report")
  expect subjects(tab, :a) == [
    "2.4 Dewatering.",
    "3.3 Pipe bedding.",
    "2.2 Rock excavation.",
    "2.3 Unsuitable soil.",
    "Your corrected total.",
  ]
  expect subjects(tab, :b)
    == ["4.1 Road base.", "4.3 Concrete kerb.", "Bid total.", "Your corrected total."]
}

test "a bidder's questions can be copied, even while a blank holds up the totals" {
  tab = open_step("Settle")
  tab.click("Reopen 2.4 Dewatering for Harlow Civil")
  go_to(tab, "Report")
  tab.click("Copy the questions for Harlow Civil")
  letter = tab.copied() else ""
  expect letter.contains("1. 2.4 Dewatering\nNo price is given for 30 days.")
  expect letter.contains("your rate of $248.00 / m³") and not letter.contains("Road base")
}

// The subjects of a bidder's questions, once it's checked that the copy has them too.
fn copied_subjects(tab: BrowserTab, side: Side, name: Str) -> List<Text> {
  shown = subjects(tab, side)
  tab.click("Copy the questions for {name}")
  for subject in shown {
    expect (tab.copied() else "").contains(". {subject.strip_suffix(".") else subject}\n")
  }

  shown
}

fn expect_own_words(tab: BrowserTab, birch_side: Side) {
  expect copied_subjects(tab, birch_side.other(), "Ash") == ["2 Rock (sublet to Smith)."]
  expect (tab.copied() else "").contains("your rate of $30.00 / m3")
  expect copied_subjects(tab, birch_side, "Birch") == ["2 Rock.", "Your corrected total."]
  for text in tab.texts(css(".questions.side-{birch_side.name}")) + [tab.copied() else ""] {
    expect text.contains("but the bid says $250.00") and not text.contains("Smith")
  }
}

test "with no schedule, each letter is in its bidder's own words, and stays so" {
  set_time_limit(120s)
  (sublet, slipped) =
    (ash.replace("Rock", "Rock (sublet to Smith)"), birch.replace("20,200", "20,250"))
  birch_side = each(Side.b, Side.a)
  tab = open_import(
    if birch_side == :b {
      from_ash_and_birch(sublet, slipped)
    } else {
      Pasted { names: Pair { a: "Birch", b: "Ash" }, bids: Pair { a: slipped, b: sublet } }
    }
  )
  expect_own_words(tab, birch_side)
  tab.reload()
  expect_own_words(tab, birch_side)

  tab.click("Save to a file")
  other = open_tab("/", browser: "laptop")
  other.add_file("tender.json", "application/json", tab.downloads()[0].text().bytes)
  other.type(css("input[type=file]"), "tender.json")
  expect_own_words(other, birch_side)

  go_to(other, "Line up")
  other.click(if birch_side == :b { "Edit 2 Rock (sublet to Smith)" } else { "Edit 2 Rock" })
  other.type("Description", "Rock (sublet to Smith Ltd)")
  other.click("Save")
  expect_own_words(other, birch_side)
}

const with_night_work = ash + "3,Night working by Smith,LS,1,50,50\n"

test "an item that only the other bid lists is a blank that's named to the panel, not the bidder" {
  tab = open_import(from_ash_and_birch(with_night_work, birch))
  expect tab.texts(css(".finding .byline")) == ["Birch · Blank item"]
  expect totals(tab) == ["No total yet", "No total yet"]
  go_to(tab, "Report")
  expect tab.count(css(".questions.side-b li")) == 0
  expect not tab.has_text(css(".questions.side-b"), "Night")
  expect tab.texts(css(".left-out"))
    == ["Left out of Birch's questions, since only Ash's bid lists it: 3 Night working by Smith."]
}

test "a bidder is asked about an item of the schedule's that they left out" {
  council = schedule + "3,Night working,LS,1\n"
  tab = open_import(from_ash_and_birch(with_night_work, birch, council: council))
  expect copied_subjects(tab, :b, "Birch") == ["3 Night working.", "Your corrected total."]
    and tab.count(css(".left-out")) == 0
  expect (tab.copied() else "").contains("No price is given for 1 LS.")
}

const saved_earlier = `{"title":"Old","currency":"dollar","bidders":{"a":{"name":"Ash"},"b":{"name":"Birch"}},"items":[{"code":"2","description":"Rock (sublet to Smith)","unit":"m3","quantity":10.000,"quotes":{"a":{"rate":30.00,"amount":300.00},"b":{}}}]}`

test "a tender that was saved without the bids' own words opens, with its letters as they were" {
  tab = open_tab("/")
  tab.store(:local, "tender", saved_earlier)
  tab.reload()
  expect copied_subjects(tab, :b, "Birch") == ["2 Rock (sublet to Smith).", "Your corrected total."]
}

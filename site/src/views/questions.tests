import test_tabs { css }
import ../pages { go_to, open_step }

with test_tabs

test "each bidder is asked about their own irregularities and high rates" {
  tab = open_step("Report")
  expect tab.texts(css(".questions.side-a strong"))
    == ["2.4 Dewatering.", "3.3 Pipe bedding.", "2.2 Rock excavation.", "2.3 Unsuitable soil."]
  expect tab.texts(css(".questions.side-b strong"))
    == ["4.1 Road base.", "4.3 Concrete kerb.", "Bid total."]
}

test "a bidder's questions can be copied, even while a blank holds up the totals" {
  tab = open_step("Settle")
  tab.click("Reopen 2.4 Dewatering for Harlow Civil")
  go_to(tab, "Report")
  tab.click("Copy the questions for Harlow Civil")
  letter = tab.copied() else ""
  expect letter.contains("1. 2.4 Dewatering\nNo price is given for 30 days.")
  expect letter.contains("your rate of $248.00 / m³") and not letter.contains("Road base")
}

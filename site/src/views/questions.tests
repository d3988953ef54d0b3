import test_tabs { BrowserTab, css, open_tab }
import ../pages {
  asked_of, go_to, no_totals, open_import, open_step, open_tender, subjects, totals,
}
import ../reading/pasted { Pasted }
import ../reading/samples { ash, birch, from_ash_and_birch, headings, schedule }
import ../rules/tender { Pair, Side }

with test_tabs

test "each bidder is asked about their own irregularities and high rates" {
  tab = open_step("Report")
  expect subjects(tab, :a) == [
    "2.4 Dewatering.",
    "3.3 Pipe bedding.",
    "2.2 Rock excavation.",
    "2.3 Unsuitable soil.",
    "Your corrected total.",
  ]
  expect subjects(tab, :b)
    == ["4.1 Road base.", "4.3 Concrete kerb.", "Bid total.", "Your corrected total."]
}

test "a bidder's questions can be copied, even while a blank holds up the totals" {
  tab = open_step("Settle")
  tab.click("Reopen 2.4 Dewatering for Harlow Civil")
  go_to(tab, "Report")
  tab.click("Copy the questions for Harlow Civil")
  letter = tab.copied() else ""
  expect letter.contains("1. 2.4 Dewatering\nNo price is given for 30 days.")
  expect letter.contains("your rate of $248.00 / m³") and not letter.contains("Road base")
}

// The subjects of a bidder's questions, once it's checked that the copy has them too.
fn copied_subjects(tab: BrowserTab, side: Side, name: Str) -> List<Text> {
  shown = subjects(tab, side)
  tab.click("Copy the questions for {name}")
  for subject in shown {
    expect (tab.copied() else "").contains(". {subject.strip_suffix(".") else subject}\n")
  }

  shown
}

fn expect_own_words(tab: BrowserTab, birch_side: Side) {
  expect copied_subjects(tab, birch_side.other(), "Ash") == ["2 Rock (sublet to Smith)."]
  expect (tab.copied() else "").contains("your rate of $30.00 / m3")
  expect copied_subjects(tab, birch_side, "Birch") == ["2 Rock.", "Your corrected total."]
  for text in tab.texts(css(".questions.side-{birch_side.name}")) + [tab.copied() else ""] {
    expect text.contains("but the bid says $250.00") and not text.contains("Smith")
  }
}

test "with no schedule, each letter is in its bidder's own words, and stays so" {
  set_time_limit(120s)
  (sublet, slipped) =
    (ash.replace("Rock", "Rock (sublet to Smith)"), birch.replace("20,200", "20,250"))
  birch_side = each(Side.b, Side.a)
  tab = open_import(
    if birch_side == :b {
      from_ash_and_birch(sublet, slipped)
    } else {
      Pasted { names: Pair { a: "Birch", b: "Ash" }, bids: Pair { a: slipped, b: sublet } }
    }
  )
  expect_own_words(tab, birch_side)
  tab.reload()
  expect_own_words(tab, birch_side)

  tab.click("Save to a file")
  other = open_tab("/", browser: "laptop")
  other.add_file("tender.json", "application/json", tab.downloads()[0].text().bytes)
  other.type(css("input[type=file]"), "tender.json")
  expect_own_words(other, birch_side)

  go_to(other, "Line up")
  other.click(if birch_side == :b { "Edit 2 Rock (sublet to Smith)" } else { "Edit 2 Rock" })
  other.type("Description", "Rock (sublet to Smith Ltd)")
  other.click("Save")
  expect_own_words(other, birch_side)
}

const with_night_work = ash + "3,Night working by Smith,LS,1,50,50\n"

test "an item that only the other bid lists is a blank that's named to the panel, not the bidder" {
  tab = open_import(from_ash_and_birch(with_night_work, birch))
  expect tab.texts(css(".finding .byline")) == ["Birch · Blank item"]
  expect totals(tab) == no_totals
  go_to(tab, "Report")
  expect tab.count(css(".questions.side-b li")) == 0
  expect not tab.has_text(css(".questions.side-b"), "Night")
  expect tab.texts(css(".left-out"))
    == ["Left out of Birch's questions, since only Ash's bid lists it: 3 Night working by Smith."]
}

test "a bidder is asked about an item of the schedule's that they left out" {
  council = schedule + "3,Night working,LS,1\n"
  tab = open_import(from_ash_and_birch(with_night_work, birch, council: council))
  expect copied_subjects(tab, :b, "Birch") == ["3 Night working.", "Your corrected total."]
    and tab.count(css(".left-out")) == 0
  expect (tab.copied() else "").contains("No price is given for 1 LS.")
}

const saved_earlier = `{"title":"Old","currency":"dollar","bidders":{"a":{"name":"Ash"},"b":{"name":"Birch"}},"items":[{"code":"2","description":"Rock (sublet to Smith)","unit":"m3","quantity":10.000,"quotes":{"a":{"rate":30.00,"amount":300.00},"b":{}}}]}`

test "a tender that was saved without the bids' own words opens, with its letters as they were" {
  tab = open_tab("/")
  tab.store(:local, "tender", saved_earlier)
  tab.reload()
  expect copied_subjects(tab, :b, "Birch") == ["2 Rock (sublet to Smith).", "Your corrected total."]
}

fn open_report(a: Str, b: Str, council: Str = "") -> BrowserTab {
  tab = open_tender(from_ash_and_birch(a, b, council: council).read(:dollar).tender)
  go_to(tab, "Report")
  tab
}

// What a bidder's last question says, once it's checked that it's about their total.
fn last_question(tab: BrowserTab, side: Side) -> Text {
  said = tab.texts(css(".questions.side-{side.name} li:last-child")).join("")
  expect said.starts_with("Your corrected total. ")
  said.strip_prefix("Your corrected total. ") else said
}

fn expect_figures(tab: BrowserTab, side: Side, submitted: Str, corrected: Str, change: Str) {
  said = last_question(tab, side)
  expect said.starts_with("You submitted a total of {submitted} before tax.")
  expect said.contains("is {corrected} before tax, which is {change}.")
}

const ash_slipped = ash.replace("30,300", "30,250")

const fifty_more = "You submitted a total of $1,250.00 before tax. Where a rate and its amount "
  + "disagree, the rate prevails. On the scheduled quantities, your corrected total for the work "
  + "that you priced is $1,300.00 before tax, which is $50.00 more. Please confirm in writing that "
  + "you accept this total."

test "a slip brings the question last, on the page, on paper and when copied, settled or not" {
  set_time_limit(120s)
  tab = open_report(ash_slipped + ",Total,,,,1250", birch)
  if each(false, true) {
    go_to(tab, "Settle")
    tab.click("Settle 2 Rock for Ash")
    go_to(tab, "Report")
  }

  expect subjects(tab, :a) == ["2 Rock.", "2 Rock.", "Your corrected total."]
  expect last_question(tab, :a) == fifty_more
  expect tab.has_text(css(".questions.side-b"), "This bid raises no questions.")
  tab.click("Copy the questions for Ash")
  expect (tab.copied() else "").ends_with("\n3. Your corrected total\n{fifty_more}\n")
  tab.set_printing(true)
  expect tab.screen().contains(fifty_more)
}

test "when the amount prevails, the question says so, and that the total is unchanged" {
  tab = open_report(ash_slipped + ",Total,,,,1250", birch)
  go_to(tab, "Settle")
  tab.click("The amount prevails")
  go_to(tab, "Report")
  expect last_question(tab, :a).contains("disagree, the amount prevails.")
  expect_figures(tab, :a, "$1,250.00", "$1,250.00", "unchanged")
}

test "an addition slip brings the question, and a high rate doesn't" {
  tab = open_report(ash, birch + ",Total,,,,1490")
  expect_figures(tab, :b, "$1,490.00", "$1,400.00", "$90.00 less")
  expect subjects(tab, :a) == ["2 Rock."]
}

test "the total has the bid's own markups and discount in it, and no tax" {
  tab = open_report(
    ash_slipped + "3,Overheads,%,,10,125\n,Total,,,,1375",
    birch
      + "3,Overheads,%,,5,60\n,Discount,,,,100\n,Total excl VAT,,,,1360\n,VAT 20%,,,,272\n"
      + ",Grand total,,,,1632",
  )
  expect_figures(tab, :a, "$1,375.00", "$1,430.00", "$55.00 more")
  expect_figures(tab, :b, "$1,360.00", "$1,370.00", "$10.00 more")
  expect last_question(tab, :a).contains("above it. On the scheduled quantities, with your markup,")
  expect last_question(tab, :b).contains("with your markup and discount,")
  expect totals(tab) == ["$1,430.00", "$1,370.00"]
}

test "with no stated total, it starts from the sum of the amounts, and doesn't call that submitted" {
  said = last_question(open_report(ash, birch.replace("20,200", "20,2000")), :b)
  expect said.contains("its amounts add up to $3,200.00.") and not said.contains("submitted")
  expect said.contains("is $1,400.00 before tax, which is $1,800.00 less.")
}

test "the total is on the schedule's quantities" {
  tab = open_report(
    ash + ",Total,,,,1300",
    birch + ",Total,,,,1400",
    council: schedule.replace("100", "120"),
  )
  expect_figures(tab, :a, "$1,300.00", "$1,500.00", "$200.00 more")
  expect_figures(tab, :b, "$1,400.00", "$1,640.00", "$240.00 more")
}

test "a bidder with a blank is given no total, even once it's settled, and the other bidder is" {
  tab = open_step("Settle")
  if each(false, true) { tab.click("Reopen 2.4 Dewatering for Harlow Civil") }
  go_to(tab, "Report")
  expect last_question(tab, :a)
    == "You submitted a total of $935,077.50 before tax. Where a rate and its amount disagree, the "
      + "rate prevails. Your bid leaves a price blank, so this letter can't give your corrected "
      + "total. You will be asked separately to accept it in writing."
  expect_figures(tab, :b, "$957,508.00", "$964,058.00", "$6,550.00 more")
}

fn warnings(tab: BrowserTab) -> List<Text> {
  go_to(tab, "Report")
  tab.texts(css(".other-total")).map(it => Text(it.cut_text(" A letter").0))
}

test "a row that only the other bid lists stays out of the total, and the panel is warned" {
  set_time_limit(120s)
  (row, label, reported) = each(
    ("3,Night working,LS,1,50,50", "3 Night working", "$1,450.00"),
    ("3,Overheads,%,,10,130", "3 Overheads", "$1,540.00"),
  )
  mistaken = birch + ",Total,,,,1490"
  alone = last_question(open_report(ash, mistaken), :b)
  tab = open_report(ash + row, mistaken)
  asked = "Birch is asked to accept $1,400.00, but their corrected total"
  expect warnings(tab) == ["{asked} may differ once the blanks are settled."]
  expect last_question(tab, :b) == alone
  for (rule, expected) in [
    ("Use the other bidder's rate", List<Text>() + ["{asked} in this report is {reported}."]),
    ("Deem it included in other rates", List<Text>()),
  ] {
    go_to(tab, "Settle")
    tab.click(rule)
    tab.click("Settle {label} for Birch")
    expect warnings(tab) == expected and last_question(tab, :b) == alone
  }
}

test "there's no warning about a letter that has no total, or for the other bid's blank" {
  nights = ash + "3,Night working,LS,1,50,50"
  (a, b) = each(
    (nights, birch),
    (nights, birch.replace("20,200", ",")),
    (ash.replace("30,300", ","), birch + ",Total,,,,1490"),
  )
  expect warnings(open_report(a, b)).is_empty()
}

test "a letter asks about items, then the foot, the addition, the rates and the corrected total" {
  set_time_limit(120s)
  tab = open_report(
    ash + "3,Kerb,m,5,2,10\n4,Overheads,%,,10,131",
    headings
      + "1,Dig,m3,100,12,1100\n2,Rock,m3,10,40,400\n3,Kerb,m,5,0,0\n4,Overheads,%,,10,\n"
      + ",Total,,,,1600",
  )
  expect totals(tab) == ["$1,441.00", "$1,760.00"]
  expect subjects(tab, :b)
    == ["1 Dig.", "4 Overheads.", "Bid total.", "2 Rock.", "3 Kerb.", "Your corrected total."]
  expect tab.texts(css(".questions.side-b li"))[1]
    == "4 Overheads. 10% of $1,500.00 is $150.00, but no amount is given. Was it counted in your total?"
  expect_figures(tab, :b, "$1,600.00", "$1,760.00", "$160.00 more")
}

test "once a blank's price is entered, a bidder with no other irregularity is asked nothing" {
  set_time_limit(120s)
  tab = open_report(ash, birch.replace("20,200", ","))
  go_to(tab, "Line up")
  tab.click("Edit 2 Rock")
  tab.type("Rate from Birch", "20")
  tab.type("Amount from Birch", "200")
  tab.click("Save")
  expect totals(tab) == ["$1,300.00", "$1,400.00"]
  expect asked_of(tab, :b).contains("this bid raises no questions.")
}

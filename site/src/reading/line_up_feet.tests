import ../rules/markups { foot_rows }
import ./samples { ash, birch, from_ash_and_birch, no_refusal, refusal, with_added }
import ../words/format

fn percents(a: Str, b: Str) -> List<Text> {
  with_added(a, b).read(:dollar).tender.markups.map(it => {
    Side.all
      .map(side => it.quotes.of(side).map(own => format.percentage(own.percent)) else "-")
      .join(" ")
  })
}

test "markups line up by number, or if either has none, by name without the percentage" {
  expect percents("3,Profit,%,,5\n4,Bond,%,,1", "4,Surety,%,,2\n3,Fee,%,,6") == ["5% 6%", "1% 2%"]
  expect percents(each("3,Bond,%,,1", ",Bond (1%),,,,13"), ",BOND @ 2%:,,,,28") == ["1% 2%"]
  expect percents("3,Bond,%,,1", "4,Bond,%,,2") == ["1% -", "- 2%"]
}

test "a markup with no number doesn't make the items match by description" {
  reworded = birch.replace("Rock", "Hard rock") + ",Bond 1%,,,,14"
  expect from_ash_and_birch(ash, reworded).read(:dollar).tender.items.size == 2
}

test "each bid keeps its own order, and what it omits comes last" {
  tender = with_added(
    "3,Profit,%,,5\n4,Bond,%,,1\n5,Fee,%,,1",
    "5,Fee,%\n,Discount,,,,5\n4,Bond,%,,2",
  ).read(:dollar).tender
  expect foot_rows(tender, :a) == [:markup(0), :markup(1), :markup(2)]
  expect foot_rows(tender, :b) == [:markup(2), :discount, :markup(1), :markup(0)]
}

test "a markup that's reworded, or isn't in the schedule, gets a note" {
  found = with_added(
    "3,Surety,%,,1\n,Profit 5%,,,,65",
    "",
    council: "3,Bond,%,2\n,Discount,%\n,VAT,%,20",
  ).read(:dollar)
  expect found.notes
    == ["Ash calls “3 Bond” “Surety”.", "Ash has the markup “Profit”, which isn't in the schedule."]
  expect found.tender.markups.map(it => (it.origin == :schedule, it.engineer_percent))
    == [(true, some(2)), (false, none)]
}

const four = "3,A,%,,1\n4,B,%,,1\n5,C,%,,1\n6,D,%,,1\n"

test "a tender's fifth markup is refused, whichever sheet has it" {
  expect refusal(with_added(four, four)) == no_refusal
  expect refusal(with_added(four + "7,E,%,,1", ""))
    == "Ash has “7 E”, which would be the tender's fifth markup. It can have four."
  expect refusal(with_added(four, "7,E,%,,1")).starts_with("Birch has “7 E”")
  expect refusal(with_added("7,E,%,,1", "", council: four.replace(",,", ",")))
    .starts_with("Ash has “7 E”")
}

test "a repeated or renumbered markup is refused, as an item is" {
  expect refusal(with_added("", ",Bond 1%,,,,14\n,Bond 2%,,,,28"))
    .starts_with("Birch lists “Bond 2%” twice")
  expect refusal(with_added("3,Profit,%,,5\n4,Bond,%,,1", "3,Bond,%,,1"))
    .starts_with("Birch gives “Bond” the number 3, but it's item 4 in Ash's bid.")
}

test "a percentage in a heading gets a note, and counts once the row has the unit %" {
  found = with_added(",Bond 10%\n,Prices exclude 20% VAT", ",Bond 10%,%").read(:dollar)
  expect found.notes == [
    "In Ash's bid, the percentage in “Bond 10%” isn't counted. If it should be, give that row the unit %.",
  ]
  expect found.tender.markups.map(it => (it.quotes.a?.percent, it.quotes.b?.percent))
    == [(none, some(10))]
}

import ./samples { no_refusal, refusal, with_only }

table Work | text: Str | is_rock: Bool {
  dig      | "Dig"     | false
  fill     | "Fill"    | false
  rock     | "Rock"    | true
  shouted  | "ROCK"    | true
}

// The work that a sheet has under each number, if any.
type Numbered = [Work?; 3]

fn numbered_rows(drawn: Numbered) -> Text {
  var rows = "9,Setup,LS,1,5,5\n"
  for number, work in drawn { rows.add("{number},{(work else continue).text},m,5,2,10\n") }
  rows
}

fn is_same_work(one: Work, other: Work) -> Bool { one == other or (one.is_rock and other.is_rock) }

// The start of each message that would be fair to give about this bid.
fn fair_refusals(name: Str, bid: Numbered, standard: Numbered, whose: Str) -> List<Text> {
  var messages = List<Text>()
  for number, drawn in bid {
    (work, expected) = (drawn else continue, standard[number] else continue)
    for other, elsewhere in standard {
      if not is_same_work(work, expected) and is_same_work(work, elsewhere else continue) {
        messages.push(
          "{name} gives “{work.text}” the number {number}, but it's item {other} in {whose}."
        )
      }
    }
  }

  messages
}

test "an import is refused just when a bid has one item's description under another's number" (
  a: Numbered,
  b: Numbered,
  scheduled: [Work; 3]?,
) {
  (said, fair) = if scheduled is some([first, second, third]) {
    council: Numbered = [first, second, third]
    (
      refusal(with_only(numbered_rows(a), numbered_rows(b), council: numbered_rows(council))),
      fair_refusals("Ash", a, council, "the schedule")
        + fair_refusals("Birch", b, council, "the schedule"),
    )
  } else {
    (
      refusal(with_only(numbered_rows(a), numbered_rows(b))),
      fair_refusals("Ash", a, b, "Birch's bid") + fair_refusals("Birch", b, a, "Ash's bid"),
    )
  }

  expect if fair.is_empty() { said == no_refusal } else { fair.any(it => said.starts_with(it)) }
}

test "where some item has no number, numbers may start again, but can't be swapped" {
  rows = "1,Dig,m,5,2,10\n2,Rock,m,5,2,10\n1,Pipe,m,5,2,10\n,Fill,m,5,2,10\n"
  expect refusal(with_only(rows, rows, council: rows)) == no_refusal
  expect refusal(with_only(rows, rows.replace("1,Dig", "2,Dig"), council: rows))
    .starts_with("Birch gives “Dig” the number 2, but it's item 1 in the schedule.")
}

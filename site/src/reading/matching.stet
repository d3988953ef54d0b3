// Decides which rows of the two bids and the schedule are one item.
import unicode
import ./sheet { Sheet, SheetItem }

// The wording that a row is matched by in place of its own, given its number and its own wording.
type Reworded = Map<(Text, Text), Text>

pub type Matching = by_number | by_wording(Reworded)

// Rows that have the same key are one item.
pub fn Matching.key(self, code: Str, description: Str) -> Text {
  (number, wording) = (unicode.name_key(code), unicode.name_key(description))
  match self {
    :by_number => number
    :by_wording(reworded) => reworded.get((number, wording)) else wording
  }
}

fn number_of(row: SheetItem) -> Text { unicode.name_key(row.code) }
fn wording_of(row: SheetItem) -> Text { unicode.name_key(row.description) }

fn repeated_numbers(rows: [SheetItem]) -> List<Text> {
  var seen = Set<Text>(), repeated = List<Text>()
  for row in rows {
    if not seen.add(number_of(row)) { repeated.push(number_of(row)) }
  }

  repeated
}

spec fn has_row(rows: [SheetItem], number: Str, wording: Str) -> Bool {
  rows.any(row => number_of(row) == number and wording_of(row) == wording)
}

// No row that has one of the standard's wordings is given another. Any other row is given only the
// wording of one of these rows that has its number.
spec fn is_by_number(reworded: Reworded, standard: [SheetItem], rows: [SheetItem]) -> Bool {
  every written, meant in reworded {
    (number, wording) = written
    not standard.any(row => wording_of(row) == wording)
      and not number.is_empty()
      and has_row(rows, number, meant)
  }
}

// `standard` is the schedule, or the first bid if there's none. A row of `own` that isn't worded as
// any of its items is the one that `own` lacks, and that another list has under the row's number.
fn rewordings(
  own: [SheetItem],
  rival: [SheetItem],
  standard: [SheetItem],
  repeated: Set<Text>,
) -> Reworded {
  claim is_by_number(result, standard, standard + rival)

  (known, listed) = (Set.of(standard.map(wording_of)), Set.of(own.map(wording_of)))
  var lacking = Map<Text, List<Text>>()
  others = standard + rival
  for row in others {
    invariant every number, wordings in lacking {
      every wording in wordings { has_row(others, number, wording) }
    }

    if known.has(wording_of(row)) and not listed.has(wording_of(row)) {
      lacking.get_or_insert(number_of(row), []).push(wording_of(row))
    }
  }

  var reworded = Reworded()
  for row in own {
    invariant is_by_number(reworded, standard, others)

    (number, wording) = (number_of(row), wording_of(row))
    if number.is_empty() or repeated.has(number) or known.has(wording) { continue }
    meant = lacking.get(number) else continue

    // If the schedule and the other bid give the number to different items, it could be either.
    if meant.all(it => it == meant[0]) { reworded[(number, wording)] = meant[0] }
  }

  reworded
}

// Rows are matched by number if every one has a number. Otherwise they're matched by wording, and
// those that are left by a number that no list repeats.
pub fn match_rows(a: Sheet, b: Sheet, council: Sheet?) -> Matching {
  spec all_rows = a.items + b.items + (council?.items else [])
  claim (result is :by_number) == all_rows.all(row => not row.code.is_empty())
  claim if result is :by_wording(given) {
    is_by_number(given, council?.items else a.items, all_rows)
  }

  lists = [a.items, b.items, council?.items else []]
  if lists.all(rows => rows.all(row => not row.code.is_empty())) { return :by_number }

  standard = council?.items else a.items
  repeated = Set.of(lists.flat_map(rows => repeated_numbers(rows)))
  var reworded = rewordings(a.items, b.items, standard, repeated)
  for row, wording in rewordings(b.items, a.items, standard, repeated) { reworded[row] = wording }
  :by_wording(reworded)
}

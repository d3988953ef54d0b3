// Decides which rows of the two bids and the schedule are one item.
import unicode
import ./row { SheetItem }
import ./sheet { Sheet }

// A row's number and description, in the form that they're compared in.
pub data Label { number: Text, wording: Text }

pub fn label_of(code: Str, description: Str) -> Label {
  Label { number: unicode.name_key(code), wording: unicode.name_key(description) }
}

fn labels(rows: [SheetItem]) -> List<Label> {
  claim result == rows.map(row => {
    Label { number: unicode.name_key(row.code), wording: unicode.name_key(row.description) }
  })

  rows.map(row => label_of(row.code, row.description))
}

// The wording that a row is matched by in place of its own.
type Reworded = Map<Label, Text>

pub type Matching = by_number | by_wording(Reworded)

// What an item is matched by. Rows that have the same key are one item.
pub spec fn key_of(code: Str, description: Str, matching: Matching) -> Str {
  (number, wording) = (unicode.name_key(code), unicode.name_key(description))
  match matching {
    :by_number => number
    :by_wording(reworded) => reworded.get(Label { number, wording }) else wording
  }
}

pub fn Matching.key(self, code: Str, description: Str) -> Text {
  claim result == key_of(code, description, self)

  :by_wording(reworded) = self else return unicode.name_key(code)
  label = label_of(code, description)
  reworded.get(label) else label.wording
}

// A sheet's items, under the keys that they're matched by.
pub type ByKey = Map<Text, SheetItem>

fn repeated_numbers(rows: [Label]) -> List<Text> {
  var seen = Set<Text>(), repeated = List<Text>()
  for row in rows {
    if not seen.add(row.number) { repeated.push(row.number) }
  }

  repeated
}

// No row that has one of the standard's wordings is given another. Any other row is given only the
// wording of one of these rows that has its number.
spec fn follows_numbers(reworded: Reworded, standard: [Label], rows: [Label]) -> Bool {
  every written, meant in reworded {
    not standard.any(row => row.wording == written.wording)
      and not written.number.is_empty()
      and rows.has(Label { ..written, wording: meant })
  }
}

// `standard` is the schedule, or the first bid if there's none. A row of `own` that isn't worded as
// any of its items is the one that `own` lacks, and that another list has under the row's number.
fn rewordings(own: [Label], rival: [Label], standard: [Label], repeated: Set<Text>) -> Reworded {
  claim follows_numbers(result, standard, standard + rival)

  (known, listed) = (Set.of(standard.map(it => it.wording)), Set.of(own.map(it => it.wording)))
  var lacking = Map<Text, List<Text>>()
  others = standard + rival
  for row in others {
    invariant every number, wordings in lacking {
      every wording in wordings { others.has(Label { number, wording }) }
    }

    if known.has(row.wording) and not listed.has(row.wording) {
      lacking.get_or_insert(row.number, []).push(row.wording)
    }
  }

  var reworded = Reworded()
  for row in own {
    invariant follows_numbers(reworded, standard, others)

    if row.number.is_empty() or repeated.has(row.number) or known.has(row.wording) { continue }
    meant = lacking.get(row.number) else continue

    // If the schedule and the other bid give the number to different items, it could be either.
    if meant.all(it => it == meant[0]) { reworded[row] = meant[0] }
  }

  reworded
}

// Rows are matched by number if every one has a number. Otherwise they're matched by wording, and
// those that are left by a number that no list repeats.
pub fn match_rows(a: Sheet, b: Sheet, council: Sheet?) -> Matching {
  spec all_rows = a.items + b.items + (council?.items else [])
  claim (result is :by_number) == all_rows.all(row => not row.code.is_empty())
  claim if result is :by_wording(given) {
    standard = labels(council?.items else a.items)
    follows_numbers(given, standard, standard + labels(a.items) + labels(b.items))
  }

  lists = [a.items, b.items, council?.items else []]
  if lists.all(rows => rows.all(row => not row.code.is_empty())) { return :by_number }

  (first, second) = (labels(a.items), labels(b.items))
  standard = labels(council?.items else a.items)
  repeated = Set.of([first, second, standard].flat_map(rows => repeated_numbers(rows)))
  var reworded = rewordings(first, second, standard, repeated)
  for row, wording in rewordings(second, first, standard, repeated) { reworded[row] = wording }
  :by_wording(reworded)
}

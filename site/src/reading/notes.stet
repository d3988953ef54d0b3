// The import's notes: things for the panel to check by eye, which don't stop the comparison.
import unicode
import ../rules/tender { Markup, Pair, Side }
import ../words/format
import ./foot_names { names_a_tax, percentages_in }
import ./line_up_feet { is_named_like }
import ./matching { ByKey }
import ./sheet { Bid, Sheet }

// `offered`, `schedule` and `markups` are what the sheets were lined up as.
pub fn import_notes(
  bids: Pair<Bid>,
  council: Sheet?,
  offered: Pair<ByKey>,
  schedule: ByKey,
  markups: [Markup],
) -> List<Text> {
  // What went unread comes first, so that a long list doesn't scroll it out of sight.
  var notes = on_each_sheet(bids, council, unread_in) + on_each_sheet(bids, council, doubtful_in)
  for side in Side.all { notes += percent_headings_in(bids.of(side)) }
  for side in Side.all { notes += on_items(bids.of(side), offered.of(side), schedule) }
  for side in Side.all {
    notes += on_markups(bids.of(side), side, markups, council is not none)
  }

  notes
}

fn on_each_sheet(
  bids: Pair<Bid>,
  council: Sheet?,
  notes_on: fn(Str, Sheet) -> List<Text>,
) -> List<Text> {
  on_bids = Side.all.flat_map(side => notes_on("{bids.of(side).name}'s bid", bids.of(side).sheet))
  if council is some(sheet) { on_bids + notes_on("the schedule", sheet) } else { on_bids }
}

fn unread_in(whose: Str, sheet: Sheet) -> List<Text> {
  var notes = List<Text>()
  if sheet.unread_rows.first() is some(first) {
    rows = sheet.unread_rows.size.with_noun("row with figures is", "rows with figures are")
    notes.push("In {whose}, {rows} above the headings and went unread, starting at {first}.")
  }

  if not sheet.unread_columns.is_empty() {
    notes.push("In {whose}, nothing was read from {sheet.unread_columns.join(" or ")}.")
  }

  notes
}

fn doubtful_in(whose: Str, sheet: Sheet) -> List<Text> {
  sheet.doubtful_headings.map(row => {
    "In {whose}, the row “{row}” was taken for a heading, since it has no unit, quantity or price."
  })
}

// Such a row looks like a markup or a discount, but isn't counted as one.
fn percent_headings_in(bid: Bid) -> List<Text> {
  headings = bid.sheet.foot.rows.filter(it => it.content == :heading and not names_a_tax(it.label))
  headings.filter(it => not percentages_in(it.label).is_empty()).map(it => {
    "In {bid.name}'s bid, the percentage in “{it.label}” isn't counted. If it should be, give that row the unit %."
  })
}

fn on_items(bid: Bid, offered: ByKey, schedule: ByKey) -> List<Text> {
  var notes = List<Text>()
  for key, item in offered {
    scheduled = schedule.get(key) else panic("a bid is refused for an item that's not scheduled")
    if unicode.name_key(item.description) != unicode.name_key(scheduled.description) {
      notes.push("{bid.name} calls “{scheduled.label()}” “{item.description}”.")
    }
  }

  subtotals = bid.sheet.foot.subtotals.map(sum => sum.label)
  if not subtotals.is_empty() {
    notes.push("Left out of {bid.name}'s items, as subtotals: {subtotals.join(", ")}.")
  }

  notes
}

fn on_markups(bid: Bid, side: Side, markups: [Markup], has_schedule: Bool) -> List<Text> {
  var notes = List<Text>()
  for markup in markups {
    some(:markup(own, _)) = bid.sheet.foot.rows.get(markup.places.of(side))?.content else continue
    if not is_named_like(own, markup.name) {
      notes.push("{bid.name} calls “{format.foot_label(markup.name)}” “{own.description}”.")
    }

    if has_schedule and markup.origin != :schedule {
      notes.push(
        "{bid.name} has the markup “{format.foot_label(own)}”, which isn't in the schedule."
      )
    }
  }

  notes
}

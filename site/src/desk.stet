// The tender that's open, which is saved in the browser, and all that follows from it.
import storage
import extra/undo
import ./example { example }
import ./rules/break_even
import ./rules/comparison { compare }
import ./rules/figures { Cents }
import ./rules/findings as agenda
import ./rules/high_rates as rates
import ./rules/reversals as ways
import ./rules/stress
import ./rules/tender { Tender }
import ./words/format

var history = undo.History<Tender>.new(max_steps: 100)

// Undo would erase another tab's work, so its changes end this tab's history.
live saved = storage.slot("tender", example(), on.outside_change: @history.clear())

pub live tender = @saved.value
pub live is_unreadable = @saved.is_unreadable
pub live findings = agenda.findings(@tender)
pub live open_count = @findings.count(finding => not finding.is_settled)
pub live high_rates = rates.high_rates(@tender)
pub live comparison = if @tender.items.is_empty() { none } else { compare(@tender) }
pub live break_evens = @comparison.map(it => break_even.break_evens(it)) else []
pub live outlook = if @comparison is some(compared) { stress.outlook(compared) } else { none }
pub live reversals = @comparison.map(it => ways.reversals(it, @break_evens.first())) else []

pub live can_undo = @history.can_undo()
pub live can_redo = @history.can_redo()

pub fn money(cents: Cents) -> Text { format.money(cents, @tender.currency) }

// Makes a change as one step that can be undone.
pub fn change(make_change: fn(edit Tender)) {
  var next = copy @tender
  make_change(edit next)
  if next == @tender { return }
  @history.record(@tender)
  @saved.set(next)
}

pub fn undo_change() {
  var next = copy @tender
  if @history.undo(edit next) { @saved.set(next) }
}

pub fn redo_change() {
  var next = copy @tender
  if @history.redo(edit next) { @saved.set(next) }
}

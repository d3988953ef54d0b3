// The tender that's open, which is saved in the browser, and all that follows from it.
import storage
import extra/undo
import ./example { example }
import ./rules/break_even
import ./rules/comparison { compare }
import ./rules/figures { Cents }
import ./rules/findings as agenda { Finding, settles_only }
import ./rules/high_rates as rates
import ./rules/reversals as ways
import ./rules/stress
import ./rules/tender { Tender }
import ./words/format

var history = undo.History<Tender>.new(max_steps: 100)

// Undo would erase another tab's work, so its changes end this tab's history.
live saved = storage.slot("tender", example(), on.outside_change: @history.clear())

pub live tender = @saved.value
pub live is_unreadable = @saved.is_unreadable
pub live findings = agenda.findings(@tender)
pub live open_count = @findings.count(finding => not finding.is_settled)
pub live high_rates = rates.high_rates(@tender)
pub live comparison = if @tender.items.is_empty() { none } else { compare(@tender) }
pub live break_evens = @comparison.map(it => break_even.break_evens(it)) else []
pub live outlook = if @comparison is some(compared) { stress.outlook(compared) } else { none }
pub live reversals = @comparison.map(it => ways.reversals(it, @break_evens.first())) else []

pub live can_undo = @history.can_undo()
pub live can_redo = @history.can_redo()

pub fn money(cents: Cents) -> Text { format.money(cents, @tender.currency) }

// Makes any change but settling a line or replacing the tender.
pub fn change(make_change: fn(edit Tender)) {
  var next = copy @tender
  make_change(edit next)
  keep_change(next)
}

// It's here so that app.stet can claim that no such change agrees to a blank's price.
fn keep_change(next: Tender) { keep(next) }

pub fn settle(finding: Finding) { keep_settled(@tender, finding) }

fn keep_settled(was: Tender, finding: Finding) {
  claim before keep(next) { settles_only(finding, was, next) }

  var next = copy was
  agenda.settle(edit next, finding)
  keep(next)
}

// The new tender brings its own decisions.
pub fn replace(next: Tender) { keep(next) }

// Saves the tender as one step that can be undone.
fn keep(next: Tender) {
  if next == @tender { return }
  @history.record(@tender)
  @saved.set(next)
}

pub fn undo_change() {
  var next = copy @tender
  if @history.undo(edit next) { @saved.set(next) }
}

pub fn redo_change() {
  var next = copy @tender
  if @history.redo(edit next) { @saved.set(next) }
}

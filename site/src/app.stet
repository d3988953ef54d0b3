import json
import widgets/dialog
import widgets/tabs
import widgets/toasts
import widgets/tooltips
import ./desk
import ./example { example }
import ./rules/agreements { agrees_to_no_blank, has_no_agreement }
import ./rules/tender { Tender }
import ./steps { Step }
import ./views/bids { Bids }
import ./views/import_dialog { ImportDialog }
import ./views/report { Report }
import ./views/settle { Settle }
import ./views/toolbar { Toolbar }
import ./views/verdict { Verdict }
import ./views/what_if { WhatIf }
import ./words/questions

// A blank's price is agreed only when the panel settles that blank. These cover every control,
// including any that's added later. First, there are only these ways to save a tender.
claim never uses Storage.set except [desk.keep, desk.undo_change, desk.redo_change]
claim never uses desk.keep except [desk.keep_change, desk.settle, desk.replace]

// No ordinary change agrees to one, and only a line's own button settles it.
claim before desk.keep_change(next) { agrees_to_no_blank(desk.tender, next) }
claim never uses desk.settle except [settle.Irregularity]

// A tender arrives with no agreements, unless it's the example or it was saved in a file.
claim before desk.replace(next) {
  has_no_agreement(next) or next == example() or json.try_decode<Tender> returned some(next)
}

// All that's ever copied is a bidder's letter, which is proved to keep the other bid to itself.
claim before Clipboard.write(text) { questions.letter returned text }

view Page() {
  <div class="app">
    <header class="masthead dark">
      <div class="page-width">
        <Toolbar/>
        <Verdict/>
      </div>
    </header>
    <main class="page-width">
      if desk.is_unreadable {
        <p class="alert warning" role="alert">
          "The tender that was saved in this browser couldn't be read, so this is the example."
        </p>
      }
      <tabs.Tabs
        id="steps"
        class="steps"
        aria-label="Steps"
        items={Step.all}
        selected={steps.current}
        on.select={steps.go_to(value)}
      >
        view label(step) {
          <span class="step-number" aria-hidden="true">"{Int(step) + 1}"</span>
          {step.title}
          if step == :settle and desk.open_count > 0 {
            <span class="badge warning">
              "{desk.open_count}" <span class="sr-only">" open"</span>
            </span>
          }
        }
      </tabs.Tabs>
      <tabs.Panel id="steps" class="step">
        match steps.current {
          :bids => <Bids/>
          :settle => <Settle/>
          :what_if => <WhatIf/>
          :report => <Report/>
        }
      </tabs.Panel>
    </main>
    <ImportDialog/>
    <dialog.ConfirmDialog/>
    <toasts.ToastList/>
    <tooltips.Tooltips/>
  </div>
}

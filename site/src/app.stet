import widgets/dialog
import widgets/tabs
import widgets/toasts
import widgets/tooltips
import ./desk
import ./steps { Step }
import ./views/bids { Bids }
import ./views/import_dialog { ImportDialog }
import ./views/report { Report }
import ./views/settle { Settle }
import ./views/toolbar { Toolbar }
import ./views/verdict { Verdict }
import ./views/what_if { WhatIf }

view Page() {
  <div class="app">
    <header class="masthead dark">
      <div class="page-width">
        <Toolbar/>
        <Verdict/>
      </div>
    </header>
    <main class="page-width">
      if desk.is_unreadable {
        <p class="alert warning" role="alert">
          "The tender that was saved in this browser couldn't be read, so this is the example."
        </p>
      }
      <tabs.Tabs
        id="steps"
        class="steps"
        aria-label="Steps"
        items={Step.all}
        selected={steps.current}
        on.select={steps.go_to(value)}
      >
        view label(step) {
          <span class="step-number" aria-hidden="true">"{Int(step) + 1}"</span>
          {step.title}
          if step == :settle and desk.open_count > 0 {
            <span class="badge warning">
              "{desk.open_count}" <span class="sr-only">" open"</span>
            </span>
          }
        }
      </tabs.Tabs>
      <tabs.Panel id="steps" class="step">
        match steps.current {
          :bids => <Bids/>
          :settle => <Settle/>
          :what_if => <WhatIf/>
          :report => <Report/>
        }
      </tabs.Panel>
    </main>
    <ImportDialog/>
    <dialog.ConfirmDialog/>
    <toasts.ToastList/>
    <tooltips.Tooltips/>
  </div>
}

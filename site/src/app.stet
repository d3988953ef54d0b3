import widgets/tabs
import ./steps { Step }
import ./views/bids { Bids }
import ./views/verdict { Verdict }

view Page() {
  <div class="app">
    <header class="masthead dark">
      <div class="page-width">
        <Verdict/>
      </div>
    </header>
    <main class="page-width">
      <tabs.Tabs
        id="steps"
        class="steps"
        aria-label="Steps"
        items={Step.all}
        selected={steps.current}
        on.select={steps.go_to(value)}
      >
        view label(step) {
          <span class="step-number" aria-hidden="true">"{Int(step) + 1}"</span>
          {step.title}
        }
      </tabs.Tabs>
      <tabs.Panel id="steps" class="step">
        match steps.current {
          :bids => <Bids/>
        }
      </tabs.Panel>
    </main>
  </div>
}

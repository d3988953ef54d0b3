// Which step of the panel's work is showing.
pub table Step | title: Str {
  bids         | "Line up"
  settle       | "Settle"
  what_if      | "What if"
  report       | "Report"
}

// A visit begins at the chart, which is what the page is for.
pub var current = Step.what_if

pub fn go_to(step: Step) { @current = step }

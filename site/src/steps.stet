// Which step of the panel's work is showing.
pub table Step | title: Str {
  bids         | "Line up"
  settle       | "Settle"
}

pub var current = Step.bids

pub fn go_to(step: Step) { @current = step }

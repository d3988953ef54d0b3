// The quantities that someone is trying out, and the item that's on the chart. They aren't saved.
import ./desk
import ./rules/comparison { Scenario }
import ./rules/figures { Estimate, Quantity }

// A trial knows its items by position, so it lapses if the schedule that it was made on changes.
data Trial {
  schedule: List<(Text, Text, Estimate)> = [],
  scenario: Scenario = Scenario(),
  charted: Int? = none,
}

var latest = Trial {}

live schedule = desk.tender.items.map(item => (item.code, item.unit, item.quantity))
live current = if @latest.schedule == @schedule { @latest } else { Trial { schedule: @schedule } }

pub live scenario = @current.scenario
pub live charted = @current.charted

pub fn chart(at: Int) { @latest = Trial { ..@current, charted: at } }

pub fn try_scenario(scenario: Scenario) { @latest = Trial { ..@current, scenario } }

pub fn try_quantity(at: Int, quantity: Quantity) {
  var next = copy @scenario
  next[at] = quantity
  if quantity == desk.tender.items[at].quantity { next.retain((other, _) => other != at) }
  try_scenario(next)
}

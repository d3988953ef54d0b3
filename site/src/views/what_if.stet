// Every item's break-even, and a chart on which to try other quantities.
import ../desk
import ../rules/break_even { measured_lines }
import ../rules/comparison { Comparison, Line }
import ../rules/reversals { Reversal }
import ../rules/tender { Side }
import ../trial
import ../words/format
import ../words/reversals as reversal_words
import ../words/verdict
import ./chart { Chart }
import ./item_list { ItemList }
import ./odds { Odds }
import ./range_form { RangeForm, TrialForm }
import ./reversal_cards { Reversals }
import ./waiting { Waiting }

pub view WhatIf() {
  if desk.comparison is some(comparison) { <Explorer comparison={comparison}/> } else { <Waiting/> }
}

view Explorer(comparison: Comparison) {
  live lines = measured_lines(comparison, desk.break_evens)
  live charted = @lines.first_where(line => (trial.charted else line.at) == line.at)

  if @charted is some(line) {
    unit = desk.tender.items.get(line.at)?.unit else ""
    <div class="explorer">
      <ItemList lines={@lines} charted={line.at}/>
      <section class="bench panel" id="bench">
        <ItemHeading line={line}/>
        <Chart key={line.at} comparison={comparison} line={line} unit={unit}/>
        <Scoreboard comparison={comparison}/>
        <div class="forms" key={line.at}>
          <RangeForm line={line} unit={unit}/>
          <TrialForm line={line}/>
        </div>
      </section>
    </div>
    <Reversals>
      view footer(reversal) {
        <button aria-label="Try it: {reversal_words.title(reversal)}" on.click={try_out(reversal)}>
          "Try it"
        </button>
      }
    </Reversals>
    <Odds comparison={comparison}/>
  } else {
    <p class="empty">"Every item is a lump sum, so there's no quantity to change."</p>
  }
}

// Loads a scenario, and charts the first item that it changes.
fn try_out(reversal: Reversal) {
  trial.try_scenario(reversal.outcome.scenario)
  if reversal.outcome.scenario.keys().first() is some(at) { trial.chart(at) }
  Window.scroll_into_view("bench")
}

view ItemHeading(line: Line) {
  item = desk.tender.items.get(line.at) else return

  <header>
    <hgroup>
      <h2>{format.label(item)}</h2>
      <p>
        if trial.scenario.any((at, _) => at != line.at) {
          "The break-even and the dashed line leave out your other changes."
        } else {
          "Drag across the chart to change the quantity in both bids."
        }
      </p>
    </hgroup>
    <dl class="rates">
      for side in Side.all {
        <div class="side-{side.name}">
          <dt class="bidder">{desk.tender.name(side)}</dt>
          <dd>{format.unit_rate(line.prices.of(side), desk.tender.currency, item.unit)}</dd>
        </div>
      }
    </dl>
  </header>
}

// Both totals, recalculated on whatever quantities are being tried.
view Scoreboard(comparison: Comparison) {
  live totals = comparison.totals(trial.scenario)

  <div class="scoreboard" class.reversed={comparison.is_reversed(@totals)}>
    <div role="status">
      <p class="outcome">
        if comparison.is_reversed(@totals) { "The low bid loses. " }
        "{verdict.ranking(desk.tender, @totals)}."
      </p>
      <p class="tried">
        if trial.scenario.is_empty() {
          "Every quantity is as estimated."
        } else {
          <button class="link" on.click={trial.try_scenario(Map())}>"Back to the estimate"</button>
          " Now trying {verdict.scenario(desk.tender, trial.scenario)}."
        }
      </p>
    </div>
    <dl class="rates">
      for side in Side.all {
        <div class="side-{side.name}">
          <dt class="bidder">{desk.tender.name(side)}</dt>
          <dd>{desk.money(@totals.of(side))}</dd>
        </div>
      }
    </dl>
  </div>
}

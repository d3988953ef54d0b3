// The fields under the chart: an exact quantity to try, and the panel's range for the item.
import ../desk
import ../reading/numbers { Unreadable, read_quantity }
import ../rules/comparison { Line }
import ../rules/figures { Estimate }
import ../rules/tender { Range }
import ../trial
import ../words/format

fn read_range(low: Str, high: Str, estimate: Estimate) -> Range {
  (least, most) = (read_quantity(low), read_quantity(high))
  if not (least <= estimate <= most) {
    fail Unreadable { why: "The range has to include the estimate, {format.quantity(estimate)}." }
  }

  Range { low: least, high: most }
}

pub view RangeForm(line: Line, unit: Str) {
  var low = format.quantity(line.range?.low else line.estimate)
  var high = format.quantity(line.range?.high else line.estimate)
  var problem = ""

  // A range with no room in it is the same as having none.
  fn set_range(range: Range?) {
    kept = if range?.low == range?.high { none } else { range }
    desk.change(tender => tender.items[line.at].range = kept)
    @problem = ""
  }

  // The fields follow the saved range, which Undo or another tab may change.
  task follow_range {
    restart on line.range, line.estimate

    @low = format.quantity(line.range?.low else line.estimate)
    @high = format.quantity(line.range?.high else line.estimate)
    @problem = ""
  }

  <form
    class="fields"
    on.submit={set_range(read_range(@low, @high, line.estimate)) catch e { @problem = e.why }}
  >
    <span class="caption"><span class="swatch"></span>"The panel's range"</span>
    <input aria-label="Lowest quantity" inputmode="decimal" value={edit @low}/>
    "to"
    <input aria-label="Highest quantity" inputmode="decimal" value={edit @high}/>
    <span>{unit}</span>
    <button>"Set range"</button>
    if line.range is not none {
      <button type="button" class="ghost" aria-label="Clear the range" on.click={set_range(none)}>
        "Clear"
      </button>
    }
    if not @problem.is_empty() { <p class="danger" role="alert">{@problem}</p> }
  </form>
}

pub view TrialForm(line: Line) {
  live quantity = line.quantity_in(trial.scenario)
  var typed = format.quantity(@quantity)
  var problem = ""

  fn try_typed() {
    trial.try_quantity(line.at, read_quantity(@typed))
    @problem = ""
  }

  task follow_chart {
    restart on @quantity

    @typed = format.quantity(@quantity)
    @problem = ""
  }

  <form class="fields" on.submit={try_typed() catch e { @problem = e.why }}>
    <input aria-label="Exact quantity" inputmode="decimal" value={edit @typed}/>
    <button>"Try this quantity"</button>
    if not @problem.is_empty() { <p class="danger" role="alert">{@problem}</p> }
  </form>
}

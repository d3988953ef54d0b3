// Draws who is cheaper, and by how much, as one item's quantity changes.
import ../desk
import ../drawing/axis { short }
import ../drawing/plot { Plot, in_units, plot, to_quantity }
import ../rules/comparison { Comparison, Line }
import ../rules/figures { Quantity }
import ../rules/tender { Side }
import ../trial
import ../words/format

pub view Chart(comparison: Comparison, line: Line, unit: Str) {
  var is_dragging = false
  live break_even = desk.break_evens.first_where(it => it.at == line.at)?.quantity
  live shape = plot(comparison, line, trial.scenario, @break_even)
  live quantity = line.quantity_in(trial.scenario)
  live totals = comparison.totals(trial.scenario)

  fn drag_to(share: F64) { trial.try_quantity(line.at, @shape.quantity_at(share)) }

  <div class="chart">
    <div
      class="plot"
      role="img"
      aria-label="Which bid is cheaper at each quantity"
      on.pointerdown={
        if event.button != 0 { return }
        @is_dragging = true
        drag_to(event.x / event.width)
      }
      on.pointermove={if @is_dragging { drag_to(event.x / event.width) }}
      on.pointerup={@is_dragging = false}
      on.pointercancel={@is_dragging = false}
    >
      <Axes shape={@shape}/>
      <Marks shape={@shape} line={line} break_even={@break_even} unit={unit}/>
      <Lines shape={@shape}/>
      if 0.0 <= @shape.x(@quantity) <= 100.0 {
        <span
          class="dot side-{(@totals.low() else @shape.upper).name}"
          style.left="{@shape.x(@quantity)}%"
          style.top="{@shape.y(in_units(@totals.lead(@shape.upper)))}%"
        ></span>
      }
    </div>
    <input
      type="range"
      aria-label="Slide the quantity"
      aria-valuetext={format.measure(@quantity, unit)}
      min={to_quantity(@shape.quantities.from).units}
      max={to_quantity(@shape.quantities.to).units}
      step={@shape.notch.units}
      value={@quantity.units}
      on.input={trial.try_quantity(line.at, Quantity.units(value))}
    />
  </div>
}

view Axes(shape: Plot) {
  for at, lead in shape.leads.ticks() key at {
    <div class="lead-tick" style.top="{shape.y(lead)}%">
      <span>"{desk.tender.currency.symbol}{short(lead.abs())}"</span>
    </div>
  }
  for at, quantity in shape.quantities.ticks() key at {
    <span class="quantity-tick" style.left="{shape.quantities.percent(quantity)}%">
      {short(quantity)}
    </span>
  }
}

view Marks(shape: Plot, line: Line, break_even: Quantity?, unit: Str) {
  if line.range is some(range) {
    <div
      class="band"
      style.left="{shape.x(range.low)}%"
      style.right="{100.0 - shape.x(range.high)}%"
    ></div>
  }
  <Mark class="estimate" x={shape.x(line.estimate)}>
    "Estimate {format.measure(line.estimate, unit)}"
  </Mark>
  if break_even is some(quantity) {
    <Mark class="break-even" x={shape.x(quantity)}>
      "Break-even {format.measure(quantity, unit)}"
    </Mark>
  }
}

// The label goes on the side of the line that has more room.
view Mark(x: F64, children: view(), ...div) {
  <div class="mark" class.leftward={x > 50.0} style.left="{x}%" ...><span>children()</span></div>
}

view Lines(shape: Plot) {
  <svg viewBox="0 0 100 100" preserveAspectRatio="none" aria-hidden="true">
    for side in Side.all {
      <polygon class="side-{side.name}" points={shape.area(side)}/>
    }
    <line class="zero" x1="0" x2="100" y1={shape.y(0.0)} y2={shape.y(0.0)}/>
    if shape.estimated != shape.tried {
      <line
        class="ghost-line"
        x1="0"
        x2="100"
        y1={shape.y(shape.estimated.left)}
        y2={shape.y(shape.estimated.right)}
      />
    }
    <line
      class="lead"
      x1="0"
      x2="100"
      y1={shape.y(shape.tried.left)}
      y2={shape.y(shape.tried.right)}
    />
  </svg>
  for side in Side.all {
    is_upper = side == shape.upper
    <span
      class="zone bidder side-{side.name}"
      class.upper={is_upper}
      class.leftward={is_upper != (shape.tried.left >= shape.tried.right)}
      style.top="{shape.y(0.0)}%"
    >
      "{format.shortened(desk.tender.name(side), 20)} cheaper"
    </span>
  }
}

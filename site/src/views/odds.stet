// How often the low bid loses when the quantities are drawn from their ranges.
import ../desk
import ../drawing/axis { short }
import ../drawing/histogram { histogram }
import ../drawing/plot { in_units }
import ../rules/comparison { Comparison }
import ../rules/draws { draw_count, draws }
import ../rules/tender { Side }

pub view Odds(comparison: Comparison) {
  low = comparison.estimated.low() else return

  if comparison.lines.any(line => line.range is not none) {
    <Draws comparison={comparison} low={low}/>
  }
}

view Draws(comparison: Comparison, low: Side) {
  live results = draws(comparison)
  live losses = @results.count(totals => comparison.is_reversed(totals))
  live shape = histogram(@results.map(totals => in_units(totals.lead(low))))

  <section class="odds panel">
    <hgroup>
      <h2>
        "The low bid loses in {@losses.with_commas()} of {draw_count.with_commas()} trial jobs"
      </h2>
      <p>
        "Each draws every doubtful quantity from its range, independently, with the estimate as "
        "the likeliest value. It's a guide, and only as good as the ranges."
      </p>
    </hgroup>
    <div class="histogram" role="img" aria-label="The gap between the bids in each trial job">
      <div class="bars">
        for at, bar in @shape.bars key at {
          cheaper = if bar.from < 0.0 { low.other() } else { low }
          <span
            class="side-{cheaper.name}"
            data-count={bar.count}
            style.height="{100.0 * F64(bar.count) / F64(@shape.tallest)}%"
          ></span>
        }
      </div>
      <div class="ticks">
        for at, lead in @shape.axis.ticks() key at {
          <span style.left="{@shape.axis.percent(lead)}%">
            "{desk.tender.currency.symbol}{short(lead.abs())}"
          </span>
        }
      </div>
      <p class="key">
        <span class="bidder side-{low.other().name}">
          if @losses > 0 { "← {desk.tender.name(low.other())} cheaper" }
        </span>
        <span class="bidder side-{low.name}">"{desk.tender.name(low)} cheaper →"</span>
      </p>
    </div>
  </section>
}

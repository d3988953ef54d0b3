// What the panel takes away.
import browser
import icons { Icon }
import extra/data_table { column }
import ../desk
import ../rules/audit { audit }
import ../rules/comparison { Comparison }
import ../rules/figures { Cents }
import ../rules/findings { flaw_of }
import ../rules/tender { Side }
import ../words/break_evens { rows, spreadsheet }
import ../words/findings as words
import ./foot_table { FootTable }
import ./questions { Questions }
import ./reversal_cards { Reversals }
import ./waiting { Waiting }

pub view Report() {
  if desk.comparison is some(comparison) {
    <CorrectedTotals comparison={comparison}/>
    if desk.tender.has_foot() { <Feet/> }
    <BreakEvens comparison={comparison}/>
    <Reversals>
      view footer(_) {}
    </Reversals>
  } else {
    <Waiting/>
  }
  if not desk.tender.items.is_empty() { <Questions/> }
}

fn download(comparison: Comparison) {
  Files.download(
    File([spreadsheet(desk.tender, comparison, desk.break_evens)], "bid-comparison.csv")
  )
}

view CorrectedTotals(comparison: Comparison) {
  <section class="stack">
    <header class="step-header">
      <hgroup>
        <h2>"Corrected totals"</h2>
        <p class="policy">{words.policy(desk.tender.policy)}</p>
      </hgroup>
      <div class="row screen-only">
        <button on.click={download(comparison)}><Icon name={icons.download}/>"Download CSV"</button>
        <button class="primary" on.click={Window.print()}>
          <Icon name={icons.printer}/>"Print"
        </button>
      </div>
    </header>
    <div class="both">
      for side in Side.all { <AuditTrail comparison={comparison} side={side}/> }
    </div>
  </section>
}

view AuditTrail(comparison: Comparison, side: Side) {
  trail = audit(desk.tender, comparison, side)

  <section class="audit panel side-{side.name}">
    <h3 class="bidder">{desk.tender.name(side)}</h3>
    <dl>
      <div>
        <dt>
          match trail.start {
            :submitted(_) => "As submitted"
            :summed(_) => "Sum of the amounts"
          }
        </dt>
        <dd>{desk.money(trail.start.cents())}</dd>
      </div>
      for at, adjustment in trail.adjustments key at {
        finding = adjustment.finding
        <div>
          <dt>
            "{words.subject(desk.tender, flaw_of(desk.tender, finding))} "
            <small>
              "{words.kind(finding)}" if not finding.is_settled { ", not yet settled" }
            </small>
          </dt>
          <Change cents={adjustment.cents}/>
        </div>
      }
      <KnockOn cause="items" cents={trail.from_items}/>
      <KnockOn cause="markups and discounts" cents={trail.from_foot}/>
      <div class="total">
        <dt>"Corrected total"</dt><dd>{desk.money(comparison.estimated.of(side))}</dd>
      </div>
    </dl>
  </section>
}

view Change(cents: Cents) {
  <dd>
    if cents > 0 { "+" } {desk.money(cents)}
  </dd>
}

view KnockOn(cause: Str, cents: Cents) {
  if cents == 0 { return }
  <div>
    <dt>"Percentages " <small>"Effect of the corrections to {cause}"</small></dt>
    <Change cents={cents}/>
  </div>
}

view Feet() {
  <section class="stack">
    <hgroup>
      <h2>"Markups and discounts"</h2>
      <p>
        "Each percentage is taken on the corrected amounts above it. Both totals are before tax."
      </p>
    </hgroup>
    <div class="both feet">
      for side in Side.all {
        <FootTable side={side}>
          view name(_, label) { "{label}" }
          view tools() {}
        </FootTable>
      }
    </div>
  </section>
}

view BreakEvens(comparison: Comparison) {
  live columns = [
    column("code", "Item", sortable: false, width: 72, cell_class: "card-top"),
    column("description", "Description", sortable: false, cell_class: "wrap"),
    column("estimate", "Estimate", sortable: false, numeric: true),
    column("range", "Panel's range", sortable: false, numeric: true),
    column("break_even", "Break-even", sortable: false, numeric: true),
    column("change", "Change", sortable: false, width: 110, numeric: true),
    column("remark", "Remark", sortable: false, width: 210),
  ]
  live listed = rows(desk.tender, comparison, desk.break_evens)
  live table = data_table.table(@listed, row => "{row.at}", @columns, is_paged: false)

  <section class="stack">
    <hgroup>
      <h2>"Break-even quantities"</h2>
      <p>"Where the low bid becomes the dearer one, if every other item stays as estimated."</p>
    </hgroup>
    <div class="break-evens panel">
      <data_table.Table table={@table} label="Break-even quantities">
        view cell(row, field) {
          <span class.in-range={row.is_in_range}>{@table.cell_text(row, field)}</span>
        }
      </data_table.Table>
    </div>
  </section>
}

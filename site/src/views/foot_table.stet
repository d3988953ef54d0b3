// One bid's markups and discount, in its own order, from the sum of its items to its total.
import fields
import extra/data_table { column }
import ../desk
import ../rules/comparison { Comparison }
import ../rules/markups { FootRow, charge, foot_rows, name_of }
import ../rules/priced_foot { priced_foot }
import ../rules/tender { Side, Tender }
import ../rules/written { Written, written_in }
import ../words/foot as words
import ../words/format

// The first row is the sum of the items. The other cells are drawn from the tender.
data Row { at: Int, description: Text, percentage: Text, amount: Text, running: Text }

Row is fields.Fields

// The corrected figures are empty while any blank has no price.
fn rows_for(tender: Tender, comparison: Comparison?, side: Side) -> List<Row> {
  priced = comparison.map(it => priced_foot(tender, it, side)) else []
  money = format.money(_, tender.currency)
  running = comparison.map(it => money(it.subtotals.of(side))) else ""
  var rows: List<Row> = [
    Row { at: -1, description: "All items", percentage: "", amount: "", running },
  ]
  for at, row in foot_rows(tender, side) {
    rows.push(Row {
      at,
      description: format.foot_label(name_of(tender, side, row)),
      percentage: charge(tender, side, row).map(it => words.terms(it)) else "",
      amount: priced.get(at).map(it => money(it.cents)) else "",
      running: priced.get(at).map(it => money(it.above + it.cents)) else "",
    })
  }

  rows
}

// `name` draws what a row is called, and `tools` goes beside the bidder's name.
pub view FootTable(side: Side, name: view(FootRow, Text), tools: view()) {
  live order = foot_rows(desk.tender, side)
  live rows = rows_for(desk.tender, desk.comparison, side)
  live columns = [
    column("description", "Description", sortable: false, cell_class: "wrap"),
    column("percentage", "Percentage", sortable: false, numeric: true),
    column("amount", "Amount", sortable: false, numeric: true),
    column("running", "Running total", sortable: false, numeric: true),
  ]
  live table = data_table.table(@rows, row => "{row.at}", @columns)

  <section class="foot-table panel side-{side.name}">
    <header>
      <h3 class="bidder">{desk.tender.name(side)}</h3>
      tools()
    </header>
    if @order.is_empty() {
      <p class="muted">"This bid has no markups or discount."</p>
    } else {
      <data_table.Table table={@table} label="The foot of {desk.tender.name(side)}'s bid">
        view cell(row, field) {
          if field != "running" and @order.get(row.at) is some(source) {
            written = written_in(desk.tender, side, source)
            match field {
              "description" => name(source, row.description)
              "percentage" => <Terms terms={row.percentage} is_blank={written == :nothing}/>
              else => <Amount written={written} corrected={row.amount}/>
            }
          } else {
            "{@table.cell_text(row, field)}"
          }
        }
      </data_table.Table>
    }
  </section>
}

view Terms(terms: Str, is_blank: Bool) {
  if terms.is_empty() {
    <span class="badge danger">"Blank"</span>
  } else {
    <Figure written={if is_blank { "blank" } else { terms }} corrected={terms}/>
  }
}

view Amount(written: Written, corrected: Str) {
  has_amount = written is :discount(:fixed(_)) or written.percentage()?.amount is not none
  said = if has_amount { desk.money(written.cents()) } else { Text("blank") }

  if not corrected.is_empty() {
    <Figure written={said} corrected={corrected}/>
  } else if has_amount {
    <span class="muted">"{said} as written"</span>
  } else {
    <span class="muted">"No amount"</span>
  }
}

view Figure(written: Str, corrected: Str) {
  <span class="figures">
    if written != corrected { <del>{written}</del> " " }
    <span class.corrected={written != corrected}>{corrected}</span>
  </span>
}

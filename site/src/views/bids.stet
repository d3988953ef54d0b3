// The two bids, lined up item by item, with each correction beside what was written.
import fields
import icons { Icon }
import extra/data_table { column }
import ../desk
import ../rules/corrections { is_blank, price }
import ../rules/figures { Cents, Money, Quantity }
import ../rules/markups { FootRow }
import ../rules/tender { Discount, Item, Policy, Side, max_markups }
import ../words/format
import ../words/limits { markup_limit }
import ./details_dialog { DetailsDialog }
import ./foot_dialogs { DiscountDialog, MarkupDialog, OpenedMarkup }
import ./foot_table { FootTable }
import ./import_dialog
import ./item_dialog { ItemDialog, Opened }

// What the table sorts and searches by. The cells are drawn from the item itself.
data Row {
  at: Int,
  code: Text,
  description: Text,
  quantity: Quantity,
  engineer_rate: Money?,
  rate_a: F64?,
  amount_a: F64?,
  rate_b: F64?,
  amount_b: F64?,
  difference: F64?,
}

Row is fields.Fields

fn cost(item: Item, side: Side, policy: Policy) -> Cents? {
  price(item, side, policy)?.cost(item.quantity)
}

// How much more the second bidder asks for an item than the first.
fn difference(item: Item, policy: Policy) -> Cents? {
  (try cost(item, :b, policy)) - (try cost(item, :a, policy))
}

fn sort_key(cents: Cents?) -> F64? { F64(try cents) }

fn row_for(at: Int, item: Item, policy: Policy) -> Row {
  Row {
    at,
    code: item.code,
    description: item.description,
    quantity: item.quantity,
    engineer_rate: item.engineer_rate,
    rate_a: sort_key(price(item, :a, policy)?.rate()),
    amount_a: sort_key(cost(item, :a, policy)),
    rate_b: sort_key(price(item, :b, policy)?.rate()),
    amount_b: sort_key(cost(item, :b, policy)),
    difference: sort_key(difference(item, policy)?.abs()),
  }
}

type Editor = new_item | item(Opened) | details | markup(OpenedMarkup?) | discount(Side, Discount?)

pub view Bids() {
  var editor: Editor? = none

  <header class="step-header">
    <hgroup>
      <h2>"The bids, side by side"</h2>
      <p>
        "Both are priced on the council's quantities, with corrections in yellow. Click an item to edit it."
      </p>
    </hgroup>
    <div class="row">
      <button on.click={@editor = :details}>"Names and totals"</button>
      <button on.click={@editor = :new_item}><Icon name={icons.plus}/>"Add an item"</button>
    </div>
  </header>
  if desk.tender.items.is_empty() {
    <div class="empty">
      <p>
        "There are no items yet. Add them one by one, or bring in both bids from a spreadsheet."
      </p>
      <button class="primary" on.click={import_dialog.open()}>"Paste two bids"</button>
    </div>
  } else {
    <Schedule on.open={@editor = :item(value)}/>
  }
  if desk.tender.has_foot() or not desk.tender.items.is_empty() {
    <Feet on.open={@editor = value}/>
  }
  match @editor {
    some(:new_item) => <ItemDialog opened={none} on.close={@editor = none}/>
    some(:item(opened)) => <ItemDialog opened={opened} on.close={@editor = none}/>
    some(:details) => <DetailsDialog on.close={@editor = none}/>
    some(:markup(opened)) => <MarkupDialog opened={opened} on.close={@editor = none}/>
    some(:discount(side, opened)) => <DiscountDialog
      side={side}
      opened={opened}
      on.close={@editor = none}
    />
    none => {}
  }
}

view Schedule(on.open: Opened) {
  live rows = List.filled_by(desk.tender.items.size, at => {
    row_for(at, desk.tender.items[at], desk.tender.policy)
  })

  live widest = @rows.filter_map(row => row.difference).max_by(it => it.to_int() else 0) else 0.0
  live columns = [
    column("code", "Item", cell_class: "card-top"),
    column("description", "Description", cell_class: "wrap"),
    column("quantity", "Quantity"),
    column("engineer_rate", "Engineer's rate", searchable: false),
    column("rate_a", "{desk.tender.name(:a)} rate", cell_class: "side-a", searchable: false),
    column("amount_a", "{desk.tender.name(:a)} amount", cell_class: "side-a", searchable: false),
    column("rate_b", "{desk.tender.name(:b)} rate", cell_class: "side-b", searchable: false),
    column("amount_b", "{desk.tender.name(:b)} amount", cell_class: "side-b", searchable: false),
    column("difference", "Cheaper by", searchable: false),
  ]
  live table = data_table.table(@rows, row => "{row.at}", @columns)

  <div class="schedule panel stack">
    <data_table.Search table={@table} label="Find an item"/>
    <data_table.Table table={@table} label="The two bids">
      view cell(row, field) {
        item = desk.tender.items.get(row.at) else return
        match field {
          "code" => <span class="muted">{item.code}</span>
          "description" => {
            <button
              class="plain row-link"
              aria-label="Edit {format.label(item)}"
              on.click={on.open(Opened { at: row.at, item })}
            >
              {item.description}
            </button>
          }
          "quantity" => "{format.measure(item.quantity, item.unit)}"
          "engineer_rate" => <span class="muted">
            {item.engineer_rate.map(it => desk.money(it.units)) else ""}
          </span>
          "rate_a" => <Rate at={row.at} item={item} side={:a}/>
          "rate_b" => <Rate at={row.at} item={item} side={:b}/>
          "amount_a" => <Amount item={item} side={:a}/>
          "amount_b" => <Amount item={item} side={:b}/>
          else => <Difference item={item} widest={@widest}/>
        }
      }
    </data_table.Table>
    <data_table.Footer table={@table}/>
  </div>
}

fn discount_editor(side: Side) -> Editor { :discount(side, desk.tender.bidders.of(side).discount) }

fn editor_for(row: FootRow, side: Side) -> Editor {
  match row {
    :markup(at) => :markup(OpenedMarkup { at, markup: desk.tender.markups[at] })
    :discount => discount_editor(side)
  }
}

view Feet(on.open: Editor) {
  <section class="stack">
    <header class="step-header">
      <hgroup>
        <h2>"Markups and discounts"</h2>
        <p>
          "Each percentage is taken on the running total, in that bid's own order. Click a row to edit it."
          if desk.tender.markups.size == max_markups { " {markup_limit}" }
        </p>
      </hgroup>
      <button disabled={desk.tender.markups.size == max_markups} on.click={on.open(:markup(none))}>
        <Icon name={icons.plus}/>"Add a markup"
      </button>
    </header>
    <div class="both feet">
      for side in Side.all {
        bidder = desk.tender.bidders.of(side)
        <FootTable side={side}>
          view name(row, label) {
            <button
              class="plain row-link"
              aria-label="Edit {label} for {bidder.name}"
              on.click={on.open(editor_for(row, side))}
            >
              {label}
            </button>
          }
          view tools() {
            if bidder.discount is none {
              <button
                class="small"
                aria-label="Add a discount for {bidder.name}"
                on.click={on.open(discount_editor(side))}
              >
                <Icon name={icons.plus}/>"Add a discount"
              </button>
            }
          }
        </FootTable>
      }
    </div>
  </section>
}

view Rate(at: Int, item: Item, side: Side) {
  quote = item.quotes.of(side)
  used = price(item, side, desk.tender.policy)
  is_corrected = quote.rate is none or used?.rate() != quote.rate.map(it => i128(it.units))

  <span class="figures">
    if used is some(corrected) {
      if is_corrected { <Written figure={quote.rate}/> }
      <span class.corrected={is_corrected}>
        if desk.high_rates.any(high => high.at == at and high.side == side) {
          <span class="high"><Icon name={icons.trending_up}/>"High "</span>
        }
        {format.rate(corrected, desk.tender.currency)}
      </span>
    } else {
      <span class="badge danger">"Blank"</span>
    }
  </span>
}

view Amount(item: Item, side: Side) {
  written = item.quotes.of(side).amount

  <span class="figures">
    if cost(item, side, desk.tender.policy) is some(cents) {
      is_corrected =
        is_blank(item.quotes.of(side)) or written.map(it => i128(it.units)) != some(cents)
      if is_corrected { <Written figure={written}/> }
      <span class.corrected={is_corrected}>{desk.money(cents)}</span>
    } else {
      <span class="muted">"No price"</span>
    }
  </span>
}

view Written(figure: Money?) {
  <del>
    if figure is some(given) { {desk.money(given.units)} } else { "blank" }
  </del>
  " "
}

view Difference(item: Item, widest: F64) {
  cents = difference(item, desk.tender.policy) else return

  if cents == 0 {
    <span class="muted">"Level"</span>
  } else {
    cheaper = if cents > 0 { Side.a } else { Side.b }
    <span class="difference side-{cheaper.name}">
      <span class="sr-only">"{desk.tender.name(cheaper)} by "</span>
      {desk.money(cents.abs())}
      <span class="bar" style.width="{100.0 * F64(cents.abs()) / max(widest, 1.0)}%"></span>
    </span>
  }
}

// Adds an item, or changes one. Nothing is stored until the whole form can be read.
import widgets/dialog
import widgets/toasts
import ../desk
import ../reading/drafts { ItemDraft, QuoteDraft, draft_of, quantity_priced, read_item }
import ../reading/numbers { Unreadable }
import ../rules/tender { Item, Side }
import ../words/format

// An item as it was when its dialog opened.
pub data Opened { at: Int, item: Item }

// Another tab may have changed or moved the item since then.
fn check_unchanged(opened: Opened) {
  if desk.tender.items.get(opened.at) != opened.item {
    fail Unreadable { why: "This item was changed in another tab. Cancel, and open it again." }
  }
}

fn save(draft: ItemDraft, opened: Opened?) {
  item = read_item(draft, opened?.item)
  earlier = opened else return desk.change(tender => tender.items.push(item))
  check_unchanged(earlier)
  desk.change(tender => tender.items[earlier.at] = item)
  if item.range != earlier.item.range {
    toasts.show("The item's range was cleared, since it didn't include the new quantity.")
  }
}

fn remove(opened: Opened) {
  check_unchanged(opened)
  desk.change(tender => _ = tender.items.remove(opened.at))
  toasts.show("Removed {format.label(opened.item)}. Undo brings it back.")
}

// `opened` is none for a new item.
pub view ItemDialog(opened: Opened?, on.close) {
  var draft = opened.map(it => draft_of(it.item)) else ItemDraft {}
  var problem = ""

  fn submit() {
    save(@draft, opened)
    on.close()
  }

  fn remove_item(existing: Opened) {
    remove(existing)
    on.close()
  }

  title = if opened is none { "New item" } else { "Edit item" }

  <dialog.AlertDialog class="roomy" aria-label={title} on.close={on.close()}>
    <form on.submit={submit() catch e { @problem = e.why }}>
      <h2>{title}</h2>
      <div class="field-row">
        <label>"Item number" <input value={edit @draft.code}/></label>
        <label class="double">"Description" <input value={edit @draft.description}/></label>
      </div>
      <div class="field-row">
        <label>"Quantity" <input inputmode="decimal" value={edit @draft.quantity}/></label>
        <label>"Unit" <input placeholder="m³, each, LS" value={edit @draft.unit}/></label>
        <label>
          "Engineer's rate"
          <input inputmode="decimal" placeholder="Optional" value={edit @draft.engineer_rate}/>
        </label>
      </div>
      <QuoteFields
        side={:a}
        draft={edit @draft.quotes.a}
        priced={quantity_priced(@draft, opened?.item, :a)}
      />
      <QuoteFields
        side={:b}
        draft={edit @draft.quotes.b}
        priced={quantity_priced(@draft, opened?.item, :b)}
      />
      <p class="muted">
        "Copy each figure as the bidder wrote it, slips and all. Leave a blank empty."
        if opened is not none {
          " A new quantity changes only the schedule, and each bidder keeps the one that they priced."
          " To mend a typing mistake, clear “Quantity priced” for each bidder."
        }
      </p>
      if not @problem.is_empty() { <p class="alert danger" role="alert">{@problem}</p> }
      <footer>
        if opened is some(existing) {
          <button
            type="button"
            class="ghost danger apart"
            on.click={remove_item(existing) catch e { @problem = e.why }}
          >
            "Remove"
          </button>
        }
        <button type="button" on.click={on.close()}>"Cancel"</button>
        <button class="primary">"Save"</button>
      </footer>
    </form>
  </dialog.AlertDialog>
}

view QuoteFields(side: Side, edit draft: QuoteDraft, priced: Text) {
  name = desk.tender.name(side)

  <fieldset class="side-{side.name}">
    <legend class="bidder">{name}</legend>
    <div class="field-row">
      <label>
        "Rate" <input aria-label="Rate from {name}" inputmode="decimal" value={edit @draft.rate}/>
      </label>
      <label>
        "Amount"
        <input aria-label="Amount from {name}" inputmode="decimal" value={edit @draft.amount}/>
      </label>
      <label>
        "Quantity priced"
        <input
          aria-label="Quantity priced by {name}"
          inputmode="decimal"
          placeholder="If different"
          value={priced}
          on.input={@draft.quantity = value}
        />
      </label>
    </div>
  </fieldset>
}

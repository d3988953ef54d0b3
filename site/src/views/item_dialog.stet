// Adds an item, or changes one. Nothing is stored until the whole form can be read.
import widgets/toasts
import ../desk
import ../reading/drafts { ItemDraft, QuoteDraft, draft_of, quantity_priced, read_item }
import ../rules/tender { Item, Side }
import ../words/format
import ./edit_dialog { EditDialog, check_unchanged }

// An item as it was when its dialog opened.
pub data Opened { at: Int, item: Item }

fn save_item(draft: ItemDraft, opened: Opened?) {
  item = read_item(draft, opened?.item)
  earlier = opened else return desk.change(tender => tender.items.push(item))
  check_unchanged(:item, some(earlier.item), desk.tender.items.get(earlier.at))
  desk.change(tender => tender.items[earlier.at] = item)
  if item.range != earlier.item.range {
    toasts.show("The item's range was cleared, since it didn't include the new quantity.")
  }
}

fn remove_item(opened: Opened) {
  check_unchanged(:item, some(opened.item), desk.tender.items.get(opened.at))
  desk.change(tender => _ = tender.items.remove(opened.at))
  toasts.show("Removed {format.label(opened.item)}. Undo brings it back.")
}

// `opened` is none for a new item.
pub view ItemDialog(opened: Opened?, on.close) {
  var draft = opened.map(it => draft_of(it.item)) else ItemDraft {}
  var problem = ""

  fn submit() {
    save_item(@draft, opened)
    on.close()
  }

  fn remove() {
    remove_item(opened else return)
    on.close()
  }

  <EditDialog
    title={if opened is none { "New item" } else { "Edit item" }}
    problem={@problem}
    can_remove={opened is not none}
    on.save={submit() catch e { @problem = e.why }}
    on.remove={remove() catch e { @problem = e.why }}
    on.close={on.close()}
  >
    <div class="field-row">
      <label>"Item number" <input value={edit @draft.code}/></label>
      <label class="double">"Description" <input value={edit @draft.description}/></label>
    </div>
    <div class="field-row">
      <label>"Quantity" <input inputmode="decimal" value={edit @draft.quantity}/></label>
      <label>"Unit" <input placeholder="m³, each, LS" value={edit @draft.unit}/></label>
      <label>
        "Engineer's rate"
        <input inputmode="decimal" placeholder="Optional" value={edit @draft.engineer_rate}/>
      </label>
    </div>
    <QuoteFields
      side={:a}
      draft={edit @draft.quotes.a}
      priced={quantity_priced(@draft, opened?.item, :a)}
    />
    <QuoteFields
      side={:b}
      draft={edit @draft.quotes.b}
      priced={quantity_priced(@draft, opened?.item, :b)}
    />
    <p class="muted">
      "Copy each figure as the bidder wrote it, slips and all. Leave a blank empty."
      if opened is not none {
        " A new quantity changes only the schedule, and each bidder keeps the one that they priced."
        " To mend a typing mistake, clear “Quantity priced” for each bidder."
      }
    </p>
  </EditDialog>
}

view QuoteFields(side: Side, edit draft: QuoteDraft, priced: Text) {
  name = desk.tender.name(side)

  <fieldset class="side-{side.name}">
    <legend class="bidder">{name}</legend>
    <div class="field-row">
      <label>
        "Rate" <input aria-label="Rate from {name}" inputmode="decimal" value={edit @draft.rate}/>
      </label>
      <label>
        "Amount"
        <input aria-label="Amount from {name}" inputmode="decimal" value={edit @draft.amount}/>
      </label>
      <label>
        "Quantity priced"
        <input
          aria-label="Quantity priced by {name}"
          inputmode="decimal"
          placeholder="If different"
          value={priced}
          on.input={@draft.quantity = value}
        />
      </label>
    </div>
  </fieldset>
}

// Adds a markup or a discount, or changes one. Nothing is stored until the whole form can be read.
import widgets/toasts
import ../desk
import ../reading/foot_drafts {
  DiscountDraft, Figures, MarkupDraft, discount_draft, markup_draft, read_discount, read_markup,
}
import ../reading/numbers { Unreadable }
import ../rules/tender { Discount, Markup, Name, Side, max_markups }
import ../words/format
import ../words/limits { markup_limit }
import ./edit_dialog { EditDialog, check_unchanged }

// A markup as it was when its dialog opened.
pub data OpenedMarkup { at: Int, markup: Markup }

fn save_markup(draft: MarkupDraft, opened: OpenedMarkup?) {
  markup = read_markup(draft, opened?.markup, desk.tender)
  if opened is some(earlier) {
    check_unchanged(:foot_row, some(earlier.markup), desk.tender.markups.get(earlier.at))
    desk.change(tender => tender.markups[earlier.at] = markup)
  } else {
    if desk.tender.markups.size == max_markups { fail Unreadable { why: markup_limit } }

    desk.change(tender => tender.markups.push(markup))
  }
}

fn remove_markup(opened: OpenedMarkup) {
  check_unchanged(:foot_row, some(opened.markup), desk.tender.markups.get(opened.at))
  desk.change(tender => _ = tender.markups.remove(opened.at))
  toasts.show(
    "Removed {format.foot_label(opened.markup.name)} from both bids. Undo brings it back."
  )
}

// `opened` is none for a new markup.
pub view MarkupDialog(opened: OpenedMarkup?, on.close) {
  var draft = opened.map(it => markup_draft(it.markup)) else MarkupDraft {}
  var problem = ""

  fn submit() {
    save_markup(@draft, opened)
    on.close()
  }

  fn remove() {
    remove_markup(opened else return)
    on.close()
  }

  <EditDialog
    title={if opened is none { "New markup" } else { "Edit markup" }}
    problem={@problem}
    can_remove={opened is not none}
    on.save={submit() catch e { @problem = e.why }}
    on.remove={remove() catch e { @problem = e.why }}
    on.close={on.close()}
  >
    <NameFields name={edit @draft.name}/>
    <div class="field-row">
      <label>
        "Engineer's percentage"
        <input inputmode="decimal" placeholder="Optional" value={edit @draft.engineer_percent}/>
      </label>
    </div>
    <FigureFields side={:a} figures={edit @draft.quotes.a}/>
    <FigureFields side={:b} figures={edit @draft.quotes.b}/>
    <p class="muted">
      "Copy each figure as the bidder wrote it, slips and all. Leave a blank empty."
      if opened is none { " A new markup goes last in both bids." }
    </p>
  </EditDialog>
}

fn set_discount(side: Side, opened: Discount?, discount: Discount?) {
  check_unchanged(:foot_row, opened, desk.tender.bidders.of(side).discount)
  desk.change(tender => tender.bidders.of(side).discount = discount)
}

// `opened` is the bid's discount when the dialog opened, and none for a new one.
pub view DiscountDialog(side: Side, opened: Discount?, on.close) {
  var draft = opened.map(it => discount_draft(it)) else DiscountDraft {}
  var problem = ""

  fn submit() {
    set_discount(side, opened, read_discount(@draft, desk.tender, side))
    on.close()
  }

  fn remove() {
    set_discount(side, opened, none)
    toasts.show("Removed {desk.tender.name(side)}'s discount. Undo brings it back.")
    on.close()
  }

  <EditDialog
    title={if opened is none { "New discount" } else { "Edit discount" }}
    problem={@problem}
    can_remove={opened is not none}
    on.save={submit() catch e { @problem = e.why }}
    on.remove={remove() catch e { @problem = e.why }}
    on.close={on.close()}
  >
    <NameFields name={edit @draft.name}/>
    <FigureFields side={side} figures={edit @draft.figures}/>
    <p class="muted">
      "For a fixed discount, give just the amount."
      if opened is none { " A new discount goes last in the bid." }
    </p>
  </EditDialog>
}

view NameFields(edit name: Name) {
  <div class="field-row">
    <label>"Item number" <input placeholder="Optional" value={edit @name.code}/></label>
    <label class="double">"Description" <input value={edit @name.description}/></label>
  </div>
}

view FigureFields(side: Side, edit figures: Figures) {
  name = desk.tender.name(side)

  <fieldset class="side-{side.name}">
    <legend class="bidder">{name}</legend>
    <div class="field-row">
      <label>
        "Percentage"
        <input
          aria-label="Percentage from {name}"
          inputmode="decimal"
          value={edit @figures.percent}
        />
      </label>
      <label>
        "Amount"
        <input aria-label="Amount from {name}" inputmode="decimal" value={edit @figures.amount}/>
      </label>
    </div>
  </fieldset>
}

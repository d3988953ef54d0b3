// Adds a markup or a discount, or changes one. Nothing is stored until the whole form can be read.
import widgets/dialog
import widgets/toasts
import ../desk
import ../reading/foot_drafts {
  DiscountDraft, Figures, MarkupDraft, discount_draft, markup_draft, read_discount, read_markup,
}
import ../reading/numbers { Unreadable }
import ../rules/tender { Discount, Markup, Name, Side, max_markups }
import ../words/format

// A markup as it was when its dialog opened.
pub data OpenedMarkup { at: Int, markup: Markup }

const changed_elsewhere = Unreadable {
  why: "This was changed in another tab. Cancel, and open it again.",
}

fn save_markup(draft: MarkupDraft, opened: OpenedMarkup?) {
  markup = read_markup(draft, opened?.markup, desk.tender)
  if opened is some(earlier) {
    if desk.tender.markups.get(earlier.at) != earlier.markup { fail changed_elsewhere }
    desk.change(tender => tender.markups[earlier.at] = markup)
  } else {
    if desk.tender.markups.size == max_markups {
      fail Unreadable { why: "A tender can have only four markups." }
    }

    desk.change(tender => tender.markups.push(markup))
  }
}

fn remove_markup(opened: OpenedMarkup) {
  if desk.tender.markups.get(opened.at) != opened.markup { fail changed_elsewhere }
  desk.change(tender => _ = tender.markups.remove(opened.at))
  toasts.show(
    "Removed {format.foot_label(opened.markup.name)} from both bids. Undo brings it back."
  )
}

// `opened` is none for a new markup.
pub view MarkupDialog(opened: OpenedMarkup?, on.close) {
  var draft = opened.map(it => markup_draft(it.markup)) else MarkupDraft {}
  var problem = ""

  fn submit() {
    save_markup(@draft, opened)
    on.close()
  }

  fn remove() {
    remove_markup(opened else return)
    on.close()
  }

  title = if opened is none { "New markup" } else { "Edit markup" }

  <dialog.AlertDialog class="roomy" aria-label={title} on.close={on.close()}>
    <form on.submit={submit() catch e { @problem = e.why }}>
      <h2>{title}</h2>
      <NameFields name={edit @draft.name}/>
      <div class="field-row">
        <label>
          "Engineer's percentage"
          <input inputmode="decimal" placeholder="Optional" value={edit @draft.engineer_percent}/>
        </label>
      </div>
      <FigureFields side={:a} figures={edit @draft.quotes.a}/>
      <FigureFields side={:b} figures={edit @draft.quotes.b}/>
      <p class="muted">
        "Copy each figure as the bidder wrote it, slips and all. Leave a blank empty."
        if opened is none { " A new markup goes last in both bids." }
      </p>
      <Ending
        problem={@problem}
        can_remove={opened is not none}
        on.remove={remove() catch e { @problem = e.why }}
        on.cancel={on.close()}
      />
    </form>
  </dialog.AlertDialog>
}

fn set_discount(side: Side, opened: Discount?, discount: Discount?) {
  if desk.tender.bidders.of(side).discount != opened { fail changed_elsewhere }
  desk.change(tender => tender.bidders.of(side).discount = discount)
}

// `opened` is the bid's discount when the dialog opened, and none for a new one.
pub view DiscountDialog(side: Side, opened: Discount?, on.close) {
  var draft = opened.map(it => discount_draft(it)) else DiscountDraft {}
  var problem = ""

  fn submit() {
    set_discount(side, opened, read_discount(@draft, desk.tender, side))
    on.close()
  }

  fn remove() {
    set_discount(side, opened, none)
    toasts.show("Removed {desk.tender.name(side)}'s discount. Undo brings it back.")
    on.close()
  }

  title = if opened is none { "New discount" } else { "Edit discount" }

  <dialog.AlertDialog class="roomy" aria-label={title} on.close={on.close()}>
    <form on.submit={submit() catch e { @problem = e.why }}>
      <h2>{title}</h2>
      <NameFields name={edit @draft.name}/>
      <FigureFields side={side} figures={edit @draft.figures}/>
      <p class="muted">
        "For a fixed discount, give just the amount."
        if opened is none { " A new discount goes last in the bid." }
      </p>
      <Ending
        problem={@problem}
        can_remove={opened is not none}
        on.remove={remove() catch e { @problem = e.why }}
        on.cancel={on.close()}
      />
    </form>
  </dialog.AlertDialog>
}

view NameFields(edit name: Name) {
  <div class="field-row">
    <label>"Item number" <input placeholder="Optional" value={edit @name.code}/></label>
    <label class="double">"Description" <input value={edit @name.description}/></label>
  </div>
}

view FigureFields(side: Side, edit figures: Figures) {
  name = desk.tender.name(side)

  <fieldset class="side-{side.name}">
    <legend class="bidder">{name}</legend>
    <div class="field-row">
      <label>
        "Percentage"
        <input
          aria-label="Percentage from {name}"
          inputmode="decimal"
          value={edit @figures.percent}
        />
      </label>
      <label>
        "Amount"
        <input aria-label="Amount from {name}" inputmode="decimal" value={edit @figures.amount}/>
      </label>
    </div>
  </fieldset>
}

view Ending(problem: Str, can_remove: Bool, on.remove, on.cancel) {
  if not problem.is_empty() { <p class="alert danger" role="alert">{problem}</p> }
  <footer>
    if can_remove {
      <button type="button" class="ghost danger apart" on.click={on.remove()}>"Remove"</button>
    }
    <button type="button" on.click={on.cancel()}>"Cancel"</button>
    <button class="primary">"Save"</button>
  </footer>
}

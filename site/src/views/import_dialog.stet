// Takes two bids, pasted or from files, and says how they line up before anything is replaced.
import uploads
import widgets/dialog
import ../desk
import ../documents { replace_tender }
import ../example { example }
import ../reading/foot { SheetFoot }
import ../reading/line_up { LinedUp }
import ../reading/pasted { Pasted, as_pasted }
import ../rules/findings { findings }
import ../rules/tender { Currency, Side, Tender }
import ../words/foot as words
import ../words/format

type Preview = incomplete | refused(Text) | ready(LinedUp)

var is_open = false

// What was pasted outlasts the dialog, so that closing it by mistake loses nothing.
var form = Pasted {}

pub fn open() { @is_open = true }

fn preview_of(typed: Pasted) -> Preview {
  if typed.bids.a.is_blank() or typed.bids.b.is_blank() { return :incomplete }
  :ready(typed.read(desk.tender.currency) catch e { return :refused(e.why) })
}

action accept(tender: Tender) {
  skip if running

  if await replace_tender(tender, if findings(tender).is_empty() { :what_if } else { :settle }) {
    @is_open = false
  }
}

pub view ImportDialog() {
  if not @is_open { return }
  <dialog.AlertDialog class="vast" aria-label="Import bids" on.close={@is_open = false}>
    <ImportForm/>
  </dialog.AlertDialog>
}

view ImportForm() {
  live preview = preview_of(@form)

  <form on.submit={if @preview is :ready(lined_up) { accept(lined_up.tender) }}>
    <hgroup>
      <h2>"Import bids"</h2>
      <p>
        "Paste each from a spreadsheet, with its headings, or choose a CSV file. Nothing leaves this browser."
      </p>
    </hgroup>
    <label>"Title" <input placeholder="Untitled tender" value={edit @form.title}/></label>
    <div class="sources">
      <Source label="First bid" text={edit @form.bids.a}>
        <label class="side-a">
          <span class="bidder">"First bidder"</span><input value={edit @form.names.a}/>
        </label>
      </Source>
      <Source label="Second bid" text={edit @form.bids.b}>
        <label class="side-b">
          <span class="bidder">"Second bidder"</span><input value={edit @form.names.b}/>
        </label>
      </Source>
      <Source label="Schedule" text={edit @form.schedule}>
        <p>
          <strong>"The council's schedule"</strong>
          <small>
            "Optional. It fixes the quantities, and its rates are taken as the engineer's."
          </small>
        </p>
      </Source>
    </div>
    <Summary preview={@preview}/>
    <footer>
      if @form.bids == Pasted {}.bids and @form.schedule.is_empty() {
        <button type="button" class="ghost apart" on.click={@form = as_pasted(example())}>
          "Fill in a sample"
        </button>
      } else {
        <button type="button" class="ghost apart" on.click={@form = Pasted {}}>
          "Clear the form"
        </button>
      }
      <button type="button" on.click={@is_open = false}>"Close"</button>
      <button class="primary" disabled={@preview is not :ready(_)}>"Compare these bids"</button>
    </footer>
  </form>
}

view Source(label: Str, edit text: Text, children: view()) {
  var has_failed = false

  action load(files: List<File>) {
    restart if running

    contents = await Files.read_text(files.first() else return)
    @has_failed = contents is none
    if contents is some(read) { @text = read }
  }

  <uploads.DropZone class="source" on.files={load(value)}>
    children()
    // Copied cells come with a picture of themselves, which the drop zone would take as a file.
    <textarea
      aria-label={label}
      wrap="off"
      spellcheck="false"
      placeholder="Item, Description, Unit, Quantity, Rate, Amount"
      value={edit @text}
      on.paste={event.stop_propagation()}
    ></textarea>
    <uploads.FileButton
      class="small"
      aria-label="{label}: choose a file"
      accept=".csv,.tsv,.txt"
      multiple={false}
      on.files={load(value)}
    >
      "Choose a file"
    </uploads.FileButton>
    if @has_failed {
      <small class="danger" role="alert">
        "That file isn't UTF-8 text. Save it as CSV UTF-8, or paste its cells."
      </small>
    }
  </uploads.DropZone>
}

view Summary(preview: Preview) {
  <div class="summary" role="status">
    match preview {
      :incomplete => <p class="alert">"Waiting for both bids."</p>
      :refused(why) => <p class="alert danger">{why}</p>
      :ready(lined_up) => {
        items = lined_up.tender.items.size.with_noun("item lines", "items line")
        irregular = findings(lined_up.tender).size.with_noun("irregularity", "irregularities")
        <p class="alert success">"{items} up, with {irregular} to settle."</p>
        for side in Side.all { <TotalRow lined_up={lined_up} side={side}/> }
        <Feet lined_up={lined_up}/>
        if not lined_up.notes.is_empty() {
          <ul class="alert warning" tabindex="0" aria-label="Notes to check">
            for at, note in lined_up.notes key at { <li>{note}</li> }
          </ul>
        }
      }
    }
  </div>
}

// It stays out of the notes, where a long list would scroll it out of sight.
view TotalRow(lined_up: LinedUp, side: Side) {
  name = lined_up.tender.name(side)

  <p class="total-row">
    if lined_up.feet.of(side).total is some(row) {
      amount = format.written(row.amount, lined_up.tender.currency)
      "The row “{row.label}”, {amount}, was taken as {name}'s total."
    } else {
      "No row was taken as {name}'s total."
    }
  </p>
}

view Feet(lined_up: LinedUp) {
  tender = lined_up.tender

  <div class="feet">
    for side in Side.all {
      <Foot whose={tender.name(side)} foot={lined_up.feet.of(side)} currency={tender.currency}/>
    }
    <Foot whose="the schedule" foot={lined_up.schedule_foot} currency={tender.currency}/>
  </div>
}

view Foot(whose: Str, foot: SheetFoot, currency: Currency) {
  if foot.rows.is_empty() { return }

  <section class="foot" tabindex="0" aria-label="Below {whose}'s last item">
    <h3>"Below {whose}'s last item"</h3>
    for at, row in foot.rows key at {
      <p>"“{row.label}”: {words.taken_for(row, foot, currency)}."</p>
    }
  </section>
}

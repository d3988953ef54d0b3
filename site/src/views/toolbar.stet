import icons { Icon }
import uploads
import widgets/menus
import ../desk
import ../documents { replace_tender, save_file }
import ../example { example }
import ../rules/tender { Tender }
import ./import_dialog

pub view Toolbar() {
  <div class="toolbar">
    <p class="name">
      <svg viewBox="0 0 24 24" aria-hidden="true">
        <path class="side-b" d="M2 13 22 9"/>
        <path class="side-a" d="M2 20 22 3"/>
      </svg>
      "When the Low Bid Loses"
    </p>
    <div class="tools screen-only">
      <button
        class="ghost icon"
        aria-label="Undo"
        data-tip="Undo"
        disabled={not desk.can_undo}
        on.click={desk.undo_change()}
      >
        <Icon name={icons.undo_2}/>
      </button>
      <button
        class="ghost icon"
        aria-label="Redo"
        data-tip="Redo"
        disabled={not desk.can_redo}
        on.click={desk.redo_change()}
      >
        <Icon name={icons.redo_2}/>
      </button>
      <uploads.FileButton
        class="ghost"
        accept=".json"
        multiple={false}
        on.files={for file in value { documents.open_file(file) }}
      >
        "Open"
      </uploads.FileButton>
      <button class="ghost" aria-label="Save to a file" on.click={save_file()}>"Save"</button>
      <menus.Menu class="ghost">
        view label() { "New" }
        <menus.MenuItem on.click={start(Tender.empty())}>"An empty tender"</menus.MenuItem>
        <menus.MenuItem on.click={start(example())}>"The example"</menus.MenuItem>
      </menus.Menu>
      <button class="primary" on.click={import_dialog.open()}>"Import bids"</button>
    </div>
  </div>
}

action start(tender: Tender) {
  skip if running

  _ = await replace_tender(tender, if tender.items.is_empty() { :bids } else { :what_if })
}

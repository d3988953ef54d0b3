// Putting another tender on the desk, and keeping one in a file.
import browser
import json
import widgets/dialog
import widgets/toasts
import ./desk
import ./example { example }
import ./rules/tender { Tender }
import ./steps { Step }

// Asks first if someone's work would be replaced. Returns false if they'd sooner keep it.
pub fn replace_tender(next: Tender, first_step: Step) -> Bool {
  has_rows = not desk.tender.items.is_empty() or desk.tender.has_foot()
  has_work = has_rows and desk.tender != example() and desk.tender != next
  if has_work {
    detail = "Undo can bring it back until you leave the page. To keep it, save it to a file first."
    if not await dialog.confirm(
      "Replace “{desk.tender.title}”?",
      detail: detail,
      accept: "Replace",
    ) {
      return false
    }
  }

  desk.replace(next)
  steps.go_to(first_step)
  true
}

pub fn save_file() {
  Files.download(File([json.encode(desk.tender)], "tender.json"))
}

pub action open_file(file: File) {
  queue if running

  if json.try_decode<Tender>(await Files.read_text(file) else "") is some(tender) {
    _ = await replace_tender(tender, :bids)
  } else {
    toasts.show(
      "That isn't a tender saved from this page. For a bid, use Import bids.",
      kind: :error,
    )
  }
}

// What the dialogs that edit the tender have in common.
import widgets/dialog
import ../reading/numbers { Unreadable }

pub table Edited | changed_elsewhere: Str {
  item           | "This item was changed in another tab. Cancel, and open it again."
  details        | "These were changed in another tab. Cancel, and open them again."
  foot_row       | "This was changed in another tab. Cancel, and open it again."
}

// Another tab may have changed or moved what a dialog was opened on, and saving would undo that.
pub fn check_unchanged<T: Equal>(edited: Edited, opened: T, now: T) {
  if now != opened { fail Unreadable { why: edited.changed_elsewhere } }
}

// `children` are the fields. `problem` is why the last Save or Remove was refused, or is empty.
pub view EditDialog(
  title: Str,
  problem: Str,
  children: view(),
  on.save,
  on.close,
  on.remove,
  can_remove: Bool = false,
) {
  <dialog.AlertDialog class="roomy" aria-label={title} on.close={on.close()}>
    <form on.submit={on.save()}>
      <h2>{title}</h2>
      children()
      if not problem.is_empty() { <p class="alert danger" role="alert">{problem}</p> }
      <footer>
        if can_remove {
          <button type="button" class="ghost danger apart" on.click={on.remove()}>"Remove"</button>
        }
        <button type="button" on.click={on.close()}>"Cancel"</button>
        <button class="primary">"Save"</button>
      </footer>
    </form>
  </dialog.AlertDialog>
}

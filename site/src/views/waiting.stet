import ../desk
import ../steps
import ../words/verdict

// Stands in for a step that needs totals, and points to what's holding them up.
pub view Waiting() {
  <div class="empty">
    if desk.tender.items.is_empty() {
      <p>"There are no bids to compare yet."</p>
      <button class="primary" on.click={steps.go_to(:bids)}>"Line up the bids"</button>
    } else {
      <p>{verdict.why_unranked(desk.tender)}</p>
      <button class="primary" on.click={steps.go_to(:settle)}>"Settle the blanks"</button>
    }
  </div>
}

// What the panel takes away.
import ../desk
import ./questions { Questions }
import ./waiting { Waiting }

pub view Report() {
  if desk.comparison is none { <Waiting/> }
  if not desk.tender.items.is_empty() { <Questions/> }
}

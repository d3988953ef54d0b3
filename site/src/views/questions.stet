import icons { Icon }
import widgets/toasts
import ../desk
import ../rules/tender { Side }
import ../words/questions { letter, questions }

pub view Questions() {
  <section class="stack">
    <hgroup>
      <h2>"Questions to put to the bidders"</h2>
      <p>
        "Neither list quotes the other bid's prices or the engineer's rates. If no schedule was "
        "imported, an item may be named in the other bidder's words, so read them before sending."
      </p>
    </hgroup>
    <div class="both">
      for side in Side.all { <QuestionsFor side={side}/> }
    </div>
  </section>
}

view QuestionsFor(side: Side) {
  live asked = questions(desk.tender, side)

  <section class="questions panel side-{side.name}">
    <header>
      <h3 class="bidder">{desk.tender.name(side)}</h3>
      if not @asked.is_empty() {
        <button
          class="small screen-only"
          aria-label="Copy the questions for {desk.tender.name(side)}"
          on.click={copy_letter(side)}
        >
          <Icon name={icons.clipboard}/>"Copy"
        </button>
      }
    </header>
    if @asked.is_empty() { <p class="muted">"This bid raises no questions."</p> }
    <ol>
      for at, question in @asked key at {
        <li><strong>"{question.subject}. "</strong>{question.text}</li>
      }
    </ol>
  </section>
}

action copy_letter(side: Side) {
  restart if running

  if await Clipboard.write(letter(desk.tender, side)) {
    toasts.show("Copied the questions for {desk.tender.name(side)}.", kind: :success)
  } else {
    toasts.show("This browser wouldn't copy them. Select the text instead.", kind: :error)
  }
}

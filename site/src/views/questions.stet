import icons { Icon }
import widgets/toasts
import ../desk
import ../rules/confidence { is_known_to, name_for }
import ../rules/own_total { has_untold_correction }
import ../rules/tender { Markup, Side }
import ../words/format
import ../words/questions { letter, questions, total_to_accept }

pub view Questions() {
  <section class="stack">
    <hgroup>
      <h2>"Questions to put to the bidders"</h2>
      <p>
        "Neither list quotes the other bid's prices, markups or discount, or the engineer's rates. "
        "An item that's imported with no schedule is named in each bidder's own words. In a tender from an earlier "
        "version of this page it may not be, so read those questions before sending them."
      </p>
    </hgroup>
    for side in Side.all {
      <LeftOut side={side}/>
      <OtherTotal side={side}/>
    }
    <div class="both">
      for side in Side.all { <QuestionsFor side={side}/> }
    </div>
  </section>
}

fn is_only_rivals(markup: Markup, side: Side) -> Bool {
  name_for(markup, side) is none and name_for(markup, side.other()) is not none
}

// This is for the panel, so it stays outside the questions, where it could be selected with them.
view LeftOut(side: Side) {
  live labels = desk.tender.items
      .filter(item => not is_known_to(item, side))
      .map(item => format.label(item))
    + desk.tender.markups
      .filter(it => is_only_rivals(it, side))
      .map(it => format.foot_label(it.name))

  if @labels.is_empty() { return }

  (name, rival) = (desk.tender.name(side), desk.tender.name(side.other()))
  them = if @labels.size == 1 { "it" } else { "them" }

  <p class="left-out alert warning">
    "Left out of {name}'s questions, since only {rival}'s bid lists {them}: {@labels.join("; ")}."
  </p>
}

// This is for the panel too, since the letter can't say that anything is missing from its total.
view OtherTotal(side: Side) {
  if not has_untold_correction(desk.tender, side) { return }

  asked = total_to_accept(desk.tender, side) else return
  reported = desk.comparison?.estimated.of(side)

  if reported == some(asked) { return }

  <p class="other-total alert warning">
    "{desk.tender.name(side)} is asked to accept {desk.money(asked)}, but their corrected total "
    if reported is some(cents) {
      "in this report is {desk.money(cents)}. "
    } else {
      "may differ once the blanks are settled. "
    }
    "A letter doesn't price or correct an item or a markup that's left out of its questions."
  </p>
}

view QuestionsFor(side: Side) {
  live asked = questions(desk.tender, side)

  <section class="questions panel side-{side.name}">
    <header>
      <h3 class="bidder">{desk.tender.name(side)}</h3>
      if not @asked.is_empty() {
        <button
          class="small screen-only"
          aria-label="Copy the questions for {desk.tender.name(side)}"
          on.click={copy_letter(side)}
        >
          <Icon name={icons.clipboard}/>"Copy"
        </button>
      }
    </header>
    if @asked.is_empty() { <p class="muted">"This bid raises no questions."</p> }
    <ol>
      for at, question in @asked key at {
        <li><strong>"{question.subject}. "</strong>{question.text}</li>
      }
    </ol>
  </section>
}

action copy_letter(side: Side) {
  restart if running

  if await Clipboard.write(letter(desk.tender, side)) {
    toasts.show("Copied the questions for {desk.tender.name(side)}.", kind: :success)
  } else {
    toasts.show("This browser wouldn't copy them. Select the text instead.", kind: :error)
  }
}

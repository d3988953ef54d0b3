import ../desk
import ../rules/reversals { Reversal }
import ../rules/tender { Side }
import ../words/reversals as words
import ../words/verdict

// A card for each way that the low bid can lose. `footer` adds to each.
pub view Reversals(footer: view(Reversal)) {
  <section class="stack">
    <hgroup>
      <h2>"How the low bid loses"</h2>
      <p>
        if desk.reversals.is_empty() {
          "No way was found, either by one item alone or within the panel's ranges."
        } else {
          "Each of these was checked by recalculating both bids. A bad end is the end of a range that hurts the low bid."
        }
      </p>
    </hgroup>
    <ul>
      for reversal in desk.reversals {
        <li class="reversal panel">
          <h3>{words.title(reversal)}</h3>
          <p>{words.summary(desk.tender, reversal)}</p>
          <p class="quantities">"{verdict.scenario(desk.tender, reversal.outcome.scenario)}."</p>
          <p class="result side-{(reversal.outcome.totals.low() else Side.a).name}">
            "{verdict.ranking(desk.tender, reversal.outcome.totals)}."
          </p>
          footer(reversal)
        </li>
      }
    </ul>
  </section>
}

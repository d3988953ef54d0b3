// The answer so far, which stays at the top of the page.
import ../desk
import ../rules/comparison { Totals }
import ../rules/tender { Side }
import ../words/verdict

pub view Verdict() {
  <section class="verdict" aria-label="Result">
    <div class="headline">
      <p class="eyebrow">
        <span>{desk.tender.title}</span>
        if desk.comparison is not none and desk.open_count > 0 {
          <span class="provisional">"Provisional: {desk.open_count} to settle"</span>
        }
      </p>
      if desk.comparison is some(comparison) {
        <Ranking totals={comparison.estimated}/>
      } else if desk.tender.items.is_empty() {
        <h1>"Would the low bid still be low " <em>"if the work changed?"</em></h1>
        <p class="detail">"Bring in two itemized bids to find out."</p>
      } else {
        <h1>"There's no low bid " <em>"until every item has a price."</em></h1>
        <p class="detail">{verdict.why_unranked(desk.tender)}</p>
      }
    </div>
    <div class="bid-totals">
      for side in Side.all { <BidTotal side={side}/> }
    </div>
  </section>
}

view Ranking(totals: Totals) {
  ranking = verdict.ranking(desk.tender, totals)

  if totals.low() is some(low) and desk.outlook is some(outlook) {
    prospects = verdict.prospects(desk.tender, outlook)
    if desk.break_evens.first() is some(nearest) {
      <h1>"{ranking}, " <em>"until {verdict.movement(desk.tender, nearest)}."</em></h1>
      <p class="detail">"{verdict.tipping_point(desk.tender, low, nearest)} {prospects}"</p>
    } else {
      <h1>"{ranking}, " <em>"and no one item can change that."</em></h1>
      <p class="detail">{prospects}</p>
    }
  } else {
    <h1>"{ranking}."</h1>
    <p class="detail">"With no low bid, there's no ranking to reverse."</p>
  }
}

view BidTotal(side: Side) {
  bidder = desk.tender.bidders.of(side)

  <div class="bid-total side-{side.name}">
    <h2>
      <span class="bidder">{bidder.name}</span>
      if desk.comparison?.estimated.low() == some(side) { <span class="low-mark">"Low bid"</span> }
    </h2>
    if desk.comparison is some(comparison) {
      <p class="figure">{desk.money(comparison.estimated.of(side))}</p>
    } else {
      <p class="figure pending">"No total yet"</p>
    }
    if bidder.stated_total is some(stated) {
      <p class="submitted">"Submitted as {desk.money(stated.units)}"</p>
    }
  </div>
}

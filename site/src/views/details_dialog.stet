// The tender's title and currency, and each bidder's name and stated total.
import widgets/dialog
import ../desk
import ../reading/drafts { money_text, read_names }
import ../reading/numbers { read_money }
import ../rules/tender { Currency, Pair, Side, Tender }

pub view DetailsDialog(on.close) {
  var title = desk.tender.title
  var currency = desk.tender.currency
  var names = Pair { a: desk.tender.bidders.a.name, b: desk.tender.bidders.b.name }
  var totals = Pair {
    a: money_text(desk.tender.bidders.a.stated_total),
    b: money_text(desk.tender.bidders.b.stated_total),
  }

  var problem = ""

  fn save() {
    named = read_names(@names)
    stated = Pair { a: read_money(@totals.a), b: read_money(@totals.b) }
    desk.change(tender => {
      tender.title = if @title.is_blank() { Tender.empty().title } else { @title.trim() }
      tender.currency = @currency
      for side in Side.all {
        tender.bidders.of(side).name = named.of(side)
        tender.bidders.of(side).stated_total = stated.of(side)
      }
    })

    on.close()
  }

  <dialog.AlertDialog class="roomy" aria-label="Tender details" on.close={on.close()}>
    <form on.submit={save() catch e { @problem = e.why }}>
      <h2>"Tender details"</h2>
      <div class="field-row">
        <label class="double">"Title" <input value={edit @title}/></label>
        <label>
          "Currency"
          <select value={edit @currency}>
            for choice in Currency.all { <option value={choice.name}>{choice.symbol}</option> }
          </select>
        </label>
      </div>
      <BidderFields which="First" name={edit @names.a} total={edit @totals.a}/>
      <BidderFields which="Second" name={edit @names.b} total={edit @totals.b}/>
      if not @problem.is_empty() { <p class="alert danger" role="alert">{@problem}</p> }
      <footer>
        <button type="button" on.click={on.close()}>"Cancel"</button>
        <button class="primary">"Save"</button>
      </footer>
    </form>
  </dialog.AlertDialog>
}

view BidderFields(which: Str, edit name: Text, edit total: Text) {
  <div class="field-row">
    <label class="double">"{which} bidder" <input value={edit @name}/></label>
    <label>
      "{which} bid's total" <input inputmode="decimal" placeholder="As stated" value={edit @total}/>
    </label>
  </div>
}

// The tender's title and currency, and each bidder's name and stated total.
import ../desk
import ../reading/drafts { money_text, read_names }
import ../reading/numbers { read_money }
import ../rules/tender { Currency, Pair, Side, Tender }
import ./edit_dialog { EditDialog, check_unchanged }

data Details { title: Text, currency: Currency, names: Pair<Text>, totals: Pair<Text> }

fn details_of(tender: Tender) -> Details {
  (a, b) = (tender.bidders.a, tender.bidders.b)
  Details {
    title: tender.title,
    currency: tender.currency,
    names: Pair { a: a.name, b: b.name },
    totals: Pair { a: money_text(a.stated_total), b: money_text(b.stated_total) },
  }
}

pub view DetailsDialog(on.close) {
  var opened = details_of(desk.tender)
  var draft = details_of(desk.tender)
  var problem = ""

  fn submit() {
    check_unchanged(:details, @opened, details_of(desk.tender))
    named = read_names(@draft.names)
    stated = Pair { a: read_money(@draft.totals.a), b: read_money(@draft.totals.b) }
    desk.change(tender => {
      tender.title = if @draft.title.is_blank() {
        Tender.empty().title
      } else {
        @draft.title.trim()
      }

      tender.currency = @draft.currency
      for side in Side.all {
        tender.bidders.of(side).name = named.of(side)
        tender.bidders.of(side).stated_total = stated.of(side)
      }
    })

    on.close()
  }

  <EditDialog
    title="Tender details"
    problem={@problem}
    on.save={submit() catch e { @problem = e.why }}
    on.close={on.close()}
  >
    <div class="field-row">
      <label class="double">"Title" <input value={edit @draft.title}/></label>
      <label>
        "Currency"
        <select value={edit @draft.currency}>
          for choice in Currency.all { <option value={choice.name}>{choice.symbol}</option> }
        </select>
      </label>
    </div>
    <BidderFields which="First" name={edit @draft.names.a} total={edit @draft.totals.a}/>
    <BidderFields which="Second" name={edit @draft.names.b} total={edit @draft.totals.b}/>
  </EditDialog>
}

view BidderFields(which: Str, edit name: Text, edit total: Text) {
  <div class="field-row">
    <label class="double">"{which} bidder" <input value={edit @name}/></label>
    <label>
      "{which} bid's total" <input inputmode="decimal" placeholder="As stated" value={edit @total}/>
    </label>
  </div>
}

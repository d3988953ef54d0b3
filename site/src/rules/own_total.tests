import ./drawn { Drawn }
import ./figures { Estimate, Money }
import ./findings { findings, settle }
import ./helpers { comparison_of, dig_and_rock, item, markup, percentage, quote, tender_of }
import ./tender { BlankRule, Item, Pair, Policy, Quote, SlipRule, Wording }

fn total_of(tender: Tender, side: Side) -> Cents? { own_total(tender, side).corrected?.total }

fn settled(take tender: Tender) -> Tender {
  for finding in findings(tender) { settle(edit tender, finding) }
  tender
}

test "with any foot, it's the total that the slow model gives" (
  drawn: Drawn,
  amounts: [Money?; 4],
  side: Side,
) {
  var tender = drawn.tender()
  for at in 0..tender.markups.size {
    if edit tender.markups[at].quotes.of(side) is some(written) { written.amount = amounts[at] }
  }

  expect total_of(tender, side) == drawn.total(side, tender.items.map(it => it.quantity))
}

test "with any slips, it's what the report will have once they're settled" (
  lines: List<(Estimate, Quote, Quote)>,
  slips: SlipRule,
  side: Side,
) {
  priced = lines
    .map(((quantity, a, b)) => item(quantity, a, b))
    .filter(it => not is_blank(it.quotes.of(side)))
  tender = Tender { ..tender_of(priced), policy: Policy { slips, blanks: :included } }
  expect total_of(tender, side) == comparison_of(settled(tender)).estimated.of(side)
}

test "a bidder's blank holds back their own total, settled or not, but never the other's" {
  var tender = Tender { ..dig_and_rock(), policy: Policy { blanks: each(BlankRule.all) } }
  if each(true, false) {
    tender.items[1].quotes.b = Quote {}
    tender.items[1].engineer_rate = 25
  } else {
    tender.markups = [markup(0, percentage(0, 0), none)]
    tender.markups[0].engineer_percent = 5
  }

  for it in [tender, settled(tender)] {
    expect total_of(it, :a) == 1300_00 and total_of(it, :b) is none
  }
}

test "an item that the bidder mustn't hear of counts for just their amount, on any quantity" {
  (entered, total) =
    each((Quote {}, 1400_00), (quote(6, 60), 1460_00), (Quote { rate: 6 }, 1400_00))
  quantity: Estimate = each(10, 7)
  var tender = Tender { ..dig_and_rock(), policy: Policy { blanks: :rival } }
  own_words: Pair<Wording?> = Pair {
    a: Wording { code: "3", description: "Nights", unit: "" },
    b: none,
  }

  tender.items.push(Item { ..item(quantity, quote(5, 50), entered), own_words })
  expect total_of(settled(tender), :b) == total
  expect has_untold_correction(tender, :b) == (comparison_of(settled(tender)).estimated.b != total)
}

// Small tenders with any foot, for tests to draw, and a slow model of their totals.
import ./figures { Estimate, Money, Percent, Quantity }
import ./helpers { discount, markup, percentage, ranged, rated, tender_of }
import ./tender { Markup, Pair, Side, Tender }

pub type Few = Int where 0 <= it <= 40
pub type Cheap = Money where it <= 20
pub type Cut = percent(Percent) | fixed(Cheap)

// The quantities are in hundredths, so that nearly every figure is rounded.
pub data DrawnItem { estimate: Few, below: Few, above: Few, rates: Pair<Cheap> }
pub data DrawnMarkup { percents: Pair<Percent>, places: Pair<Few> }
pub type DrawnItems = List<DrawnItem> where 1 <= it.size <= 2
pub type DrawnMarkups = List<DrawnMarkup> where it.size <= 4
pub data Drawn { items: DrawnItems, markups: DrawnMarkups, discounts: Pair<(Cut, Few)?> }

pub fn hundredths(count: Int) -> Quantity { Quantity.units(count * 10) }

pub fn Drawn.tender(self) -> Tender {
  var tender = tender_of(@items.map(it => {
    estimate = it.estimate + 1
    ranged(
      rated(Estimate(hundredths(estimate)), it.rates.a, it.rates.b),
      hundredths(max(estimate - it.below, 0)),
      hundredths(estimate + it.above),
    )
  }))

  tender.markups = @markups.map(it => Markup {
    ..markup(0, percentage(it.percents.a), percentage(it.percents.b)),
    places: Pair { a: Int(it.places.a), b: Int(it.places.b) },
  })

  for side in Side.all {
    (cut, place) = @discounts.of(side) else continue
    tender.bidders.of(side).discount = discount(place, match cut {
      :percent(percent) => :percentage(percentage(percent))
      :fixed(amount) => :fixed(amount)
    })
  }

  tender
}

fn nearest(top: Int, bottom: Int) -> Int {
  top.floor_div(bottom) + (if 2 * top.floor_mod(bottom) >= bottom { 1 } else { 0 })
}

// The total in cents: the items, and then each markup and the discount on the running total.
pub fn Drawn.total(self, side: Side, quantities: [Quantity]) -> Int {
  var total = 0
  for at, item in @items {
    total += nearest(item.rates.of(side).units * quantities[at].units, 1000)
  }

  for place in 0..=40 {
    for it in @markups {
      if it.places.of(side) == place {
        total += nearest(total * it.percents.of(side).units, 10_000)
      }
    }

    if @discounts.of(side) is some((cut, at)) and at == place {
      total -= match cut {
        :percent(percent) => nearest(total * percent.units, 10_000)
        :fixed(amount) => amount.units
      }
    }
  }

  total
}

pub fn Drawn.lead(self, side: Side, quantities: [Quantity]) -> Int {
  @total(side.other(), quantities) - @total(side, quantities)
}

// What's on the panel's table: one schedule of work, two bids for it, and the panel's decisions.
// The bids stay as they were written. Corrections are worked out from them, in corrections.stet.
import json { Json }
import ./figures { Cents, Estimate, Money, Percent, Price, Quantity, percent_of }

pub type Side = a | b

pub fn Side.other(self) -> Side {
  if self == :a { :b } else { :a }
}

// One value for each bidder.
pub data Pair<T> { a: T, b: T }
pub Pair<T: Json> is Json

pub fn Pair.of(self, side: Side) -> edit T {
  if side == :a { @a } else { @b }
}

// Nearly every claim picks out a bidder with these two, so they can't be left unchecked.
pub proof fn sides_are_told_apart(quotes: Pair<Quote>, side: Side) {
  claim quotes.of(:a) == quotes.a and quotes.of(:b) == quotes.b and side.other() != side
}

// One line of a bid. A figure that was left out is none, and never zero. `quantity` is there only
// if the bidder wrote one of their own, or the schedule's has been revised since they priced it.
pub data Quote { rate: Money? = none, amount: Money? = none, quantity: Estimate? = none }

// Which figure stands when a rate and its amount disagree.
pub type SlipRule = rate | amount

// Where the price of a blank item comes from.
pub type BlankRule = included | rival | engineer

// A tender has one policy, so neither bidder can be given a different one. There's no rule for
// blanks until the panel chooses it.
pub data Policy { slips: SlipRule = :rate, blanks: BlankRule? = none }

pub type Basis = written(SlipRule) | filled(BlankRule)

// A correction holds the figures that it was made from. So once those or the policy change, the one
// that the panel agreed to no longer matches, and the line is open again.
pub data Correction { quote: Quote, quantity: Estimate, basis: Basis, price: Price }

pub data Range { low: Quantity, high: Quantity } where low <= high

pub fn Range.holds(self, quantity: Quantity) -> Bool { @low <= quantity <= @high }

// What a bid, or the schedule, calls an item.
pub data Wording { code: Text, description: Text, unit: Text }

// An item has one quantity, which both bids are evaluated on. One that was imported with no
// schedule is confidential, and `own_words` then has what each bid calls it, if that bid lists it.
pub data Item {
  code: Text,
  description: Text,
  unit: Text,
  quantity: Estimate,
  engineer_rate: Money? = none,
  range: Range? = none,
  quotes: Pair<Quote>,
  agreed: Pair<Correction?> = Pair { a: none, b: none },
  own_words: Pair<Wording?>? = none,
} where fits(range, quantity)

pub fn fits(range: Range?, estimate: Estimate) -> Bool {
  if range is some(given) { given.holds(estimate) } else { true }
}

// The total on a bid's cover, and what the amounts inside it really add up to.
pub data Addition { stated: Money, sum: Cents }

// What a markup or a discount is called. It leaves out the percentage, which is one bidder's own.
pub data Name { code: Text = "", description: Text }

// A percentage at the foot of a bid, and the amount that the bidder made of it.
pub data Percentage { percent: Percent, amount: Money? = none }

// A percentage, and the sum of the amounts that are written above it.
pub data Check { written: Percentage, base: Cents }

pub fn Check.due(self) -> Cents { percent_of(@written.percent, @base) }

// What the panel agreed about a markup. Like a Correction, it holds the figures that it's about.
pub type Ruling = checked(Check) | filled(rule: BlankRule, percent: Percent)

// Who brought a markup into the tender. `bids` has what each bid calls it, if that bid lists it.
pub type Origin = schedule | panel | bids(Pair<Name?>)

// A bid with no percentage for it has a blank. Each bid takes its markups and its discount in the
// order of their places in that bid.
pub data Markup {
  name: Name,
  origin: Origin,
  engineer_percent: Percent? = none,
  quotes: Pair<Percentage?>,
  places: Pair<Int>,
  agreed: Pair<Ruling?> = Pair { a: none, b: none },
}

pub const max_markups = 4

pub type Markups = List<Markup> where it.size <= max_markups

pub type Offer = percentage(Percentage) | fixed(Money)

pub data Discount { name: Name, offer: Offer, place: Int, agreed: Check? = none }

// The stated total is the one before tax.
pub data Bidder {
  name: Text,
  stated_total: Money? = none,
  agreed: Addition? = none,
  discount: Discount? = none,
}

pub table Currency | symbol: Str | code: Str {
  dollar           | "$"         | "USD"
  euro             | "€"         | "EUR"
  pound            | "£"         | "GBP"
}

pub data Tender {
  title: Text,
  currency: Currency = :dollar,
  bidders: Pair<Bidder>,
  items: List<Item> = [],
  markups: Markups = [],
  policy: Policy = Policy {},
}

pub Tender is Json

pub fn Tender.empty() -> Tender {
  Tender {
    title: "Untitled tender",
    bidders: Pair { a: Bidder { name: "Bidder A" }, b: Bidder { name: "Bidder B" } },
  }
}

pub fn Tender.has_foot(self) -> Bool {
  not @markups.is_empty() or @bidders.a.discount is not none or @bidders.b.discount is not none
}

pub fn Tender.name(self, side: Side) -> Str { @bidders.of(side).name }

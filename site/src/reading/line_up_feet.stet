// Matches the markups of two bids, which may be in different orders, with each other and with the
// schedule's. A row's place in its bid is its position below the last item.
import unicode
import ../rules/tender { Discount, Markup, Markups, Name, Origin, Pair, Side, max_markups }
import ../words/limits { one_markup_too_many }
import ./foot_names { markup_key }
import ./numbers { Unreadable }
import ./row { Row }

fn is_numbered_like(one: Name, other: Name) -> Bool {
  not one.code.is_empty() and unicode.name_key(one.code) == unicode.name_key(other.code)
}

pub fn is_named_like(one: Name, other: Name) -> Bool {
  markup_key(one.description) == markup_key(other.description)
}

// Two markups are matched by number if both have one, and otherwise by name.
fn find_markup(markups: [Markup], name: Name) -> Int? {
  markups.find_where(it => is_numbered_like(it.name, name)) else markups.find_where(it => {
    (it.name.code.is_empty() or name.code.is_empty()) and is_named_like(it.name, name)
  })
}

fn listed_twice(whose: Str, row: Row) -> Unreadable {
  Unreadable { why: "{whose} lists “{row.label}” twice. Give every markup a number of its own." }
}

fn too_many(whose: Str, row: Row) -> Unreadable {
  Unreadable { why: "{whose} has “{row.label}”, which would be {one_markup_too_many}" }
}

// Until a bid is found to list it, it's a blank that comes after all of that bid's rows.
fn unlisted(name: Name, origin: Origin, feet: Pair<List<Row>>, at: Size) -> Markup {
  Markup {
    name,
    origin,
    quotes: Pair { a: none, b: none },
    places: Pair { a: feet.a.size + at, b: feet.b.size + at },
  }
}

// The markup has the figures and the name of the row at its place, or it's a blank that comes last.
spec fn is_read_from(markup: Markup, side: Side, foot: [Row]) -> Bool {
  (place, quote) = (markup.places.of(side), markup.quotes.of(side))
  if place >= foot.size {
    quote is none and (if markup.origin is :bids(own) { own.of(side) is none })
  } else {
    place >= 0
      and foot[place].content is :markup(name, written)
      and quote == written
      and (if markup.origin is :bids(own) { own.of(side) == some(name) })
  }
}

// None of these rows' markups is missing.
spec fn has_all(markups: [Markup], side: Side, foot: [Row]) -> Bool {
  every place, row in foot {
    if row.content is :markup(_, _) { markups.any(it => it.places.of(side) == place) }
  }
}

// The tender has each bid's markups as they were read, in that bid's order. Only those that the
// schedule names are public.
pub spec fn has_markups(markups: [Markup], feet: Pair<List<Row>>, scheduled: [Row]) -> Bool {
  has_all(markups, :a, feet.a)
    and has_all(markups, :b, feet.b)
    and are_read_from(markups, feet, scheduled)
}

spec fn are_read_from(markups: [Markup], feet: Pair<List<Row>>, scheduled: [Row]) -> Bool {
  every markup in markups {
    is_read_from(markup, :a, feet.a)
      and is_read_from(markup, :b, feet.b)
      and markup.agreed.a is none
      and markup.agreed.b is none
      and (markup.origin is :bids(_)
        or scheduled.any(row => row.content is :markup(name, _) and name == markup.name))
  }
}

pub fn line_up_markups(names: Pair<Text>, feet: Pair<List<Row>>, scheduled: [Row]) -> Markups {
  claim if succeeds { has_markups(result, feet, scheduled) }

  var markups: Markups = []
  for row in scheduled {
    :markup(name, written) = row.content else continue
    if find_markup(markups, name) is not none { fail listed_twice("The schedule", row) }
    if markups.size == max_markups { fail too_many("The schedule", row) }
    markup = unlisted(name, :schedule, feet, markups.size)
    markups.push(Markup { ..markup, engineer_percent: written?.percent })
  }

  add_bid(edit markups, :a, names.a, feet, scheduled)
  add_bid(edit markups, :b, names.b, feet, scheduled)
  markups
}

fn add_bid(edit markups: Markups, side: Side, whose: Str, feet: Pair<List<Row>>, scheduled: [Row]) {
  proved require are_read_from(markups, feet, scheduled)
  spec rival = side.other()
  spec had_rivals = has_all(old markups, rival, feet.of(rival))
  claim if succeeds {
    are_read_from(markups, feet, scheduled)
      and has_all(markups, side, feet.of(side))
      and (if had_rivals { has_all(markups, rival, feet.of(rival)) })
  }

  for place, row in feet.of(side) {
    invariant are_read_from(markups, feet, scheduled)
    invariant has_all(markups, side, feet.of(side)[..place])

    :markup(name, written) = row.content else continue
    at = find_markup(markups, name) else markups.size
    if at == max_markups { fail too_many(whose, row) }
    if at == markups.size {
      markups.push(unlisted(name, :bids(Pair { a: none, b: none }), feet, at))
    }

    edit markup = markups[at]
    if markup.places.of(side) < feet.of(side).size { fail listed_twice(whose, row) }
    markup.places.of(side) = place
    markup.quotes.of(side) = written
    if edit markup.origin is :bids(own) { own.of(side) = name }
  }
}

pub fn discount_in(foot: [Row]) -> Discount? {
  claim if result is some(found) {
    0 <= found.place < foot.size
      and foot[found.place].content == :discount(found.name, some(found.offer))
  } else {
    not foot.any(row => row.content is :discount(_, some(_)))
  }

  for place, row in foot {
    if row.content is :discount(name, some(offer)) { return Discount { name, offer, place } }
  }

  none
}

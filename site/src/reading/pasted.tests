import ../rules/figures { Money }

const headings = "Item,Description,Unit,Quantity,Rate,Amount\n"

// What comes of this bid from Ash, beside an ordinary one from Birch.
fn import_from_ash(bid: Str) -> LinedUp {
  bids = Pair { a: Text(bid), b: headings + "1,Dig,m3,100,12,1200\n" }
  Pasted { names: Pair { a: "Ash", b: "Birch" }, bids }.read(:dollar)
}

fn stated_total(bid: Str) -> Money? { import_from_ash(bid).tender.bidders.a.stated_total }

fn item_row(number: Int) -> Text { "{number},Dig,m3,100,10,1000\n" }

type Word = base | bid | price | tender | sum | grand | vat
type Words = List<Word> where it.size <= 2

test "the total at the foot of a bid is read, whatever it's called" (
  before: Words,
  after: Words,
  total: Money,
) {
  var bid = copy headings
  has_subtotals = each(false, true)
  for section in 1..=each(1..=3) {
    bid.add(",Section {section}\n{item_row(section)}")
    if has_subtotals { bid.add(",Total of section {section},,,,1000\n") }
  }

  label = (before.map(it => it.name) + ["total"] + after.map(it => it.name)).join(" ")
  expect stated_total("{bid},{label},,,,{total}\n,Signed for Ash\n") == some(total)
}

type Line = item | title | total | grand_total | other_sum
type Lines = List<Line> where it.size <= 7

// The README's rule, as a position in `lines`.
fn model_total(lines: [Line]) -> Int? {
  is_total_alone = lines.count(it => it == :total) == 1
  named = lines.find_last_where(it => it == :grand_total or (it == :total and is_total_alone))
  if named is not none { return named }

  last = try lines.find_last_where(it => it is not :item | :title)
  if lines[last..].has(:item) { return none }
  previous = lines[..last].find_last_where(it => it is not :item | :title) else return last
  if lines[previous..last].has(:item) { none } else { last }
}

test "the row that's taken as the total agrees with a plain model" (drawn: Lines) {
  lines = if each(true, false) { [Line.item] + drawn } else { drawn + [Line.item] }

  // A sum row's amount is its position, which tells the rows apart.
  var bid = copy headings
  for at, line in lines {
    bid.add(match line {
      :item => item_row(at)
      :title => ",Drainage\n"
      :total => ",Total,,,,{at}\n"
      :grand_total => ",Grand total,,,,{at}\n"
      :other_sum => ",{if at % 2 == 0 { "Subtotal" } else { "Carried forward" }},,,,{at}\n"
    })
  }

  expect stated_total(bid).map(it => it.units / 100) == model_total(lines)
}

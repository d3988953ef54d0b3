import ./samples { ash }
import ./sheet { read_sheet }

// What the row below Ash's items does to the bid.
fn effect(row: Str) -> Text {
  sheet = read_sheet(ash + row) catch _ { return "refused" }
  match sheet.foot.rows.first()?.content {
    none => "work"
    some(:markup(_, _)) => "added"
    some(:discount(_, _)) => "taken off"
    some(:tax) => "tax"
    some(_) => "left out"
  }
}

type Topic = sum | discount | tax | other

table Mention | text: Str        | topic: Topic {
  total       | "total"          | :sum
  subtotal    | "the SUB-TOTAL"  | :sum
  carried     | "amount forward" | :sum
  discount    | "discount"       | :discount
  discounts   | "all discounts"  | :discount
  vat         | "V.A.T."         | :tax
  hst         | "HST"            | :tax
  pst         | "PST"            | :tax
  qst         | "QST"            | :tax
  taxes       | "sales taxes"    | :tax
  works       | "the works"      | :other
}

// `doubts` are the topics that would make the row another kind, if they were what it's called.
table Subject | row: Str                   | effect: Str | doubts: Str {
  lump_sum    | "3,Fencing*,sum,1,140,140" | "work"      | "discount"
  measured    | "3,Fencing*,m,10,14,140"   | "work"      | "discount"
  markup      | ",Overheads 10%*,,,,130"   | "added"     | "sum discount tax"
  late_markup | ",Overheads* 10%,,,,130"   | "added"     | "sum discount tax"
  unit_markup | "3,Overheads*,%,,10,130"   | "added"     | "discount tax"
  discount    | ",Discount 10%*,,,,130"    | "taken off" | "sum"
  fixed       | "Discount*,,,,,130"        | "taken off" | "sum"
  signed      | ",Discount*,,,,-130"       | "taken off" | ""
  tax         | ",VAT 20%*,,,,260"         | "tax"       | "sum discount"
  sum         | ",Total*,,,,1300"          | "left out"  | ""
  unknown     | ",Tender sum*,,,,1300"     | "refused"   | ""
}

table Link  | text: Str {
  on        | " on "
  before    | " BEFORE "
  after     | " after "
  excl      | " (excl. "
  incl      | " - incl "
  excluding | " excluding "
  including | " including "
  exclusive | " exclusive of "
  inclusive | " inclusive of "
}

test "what a name says that a row is on, before or after never makes it another kind of row" {
  for subject in Subject.all {
    for link in Link.all {
      for mention in Mention.all {
        row = subject.row.replace("*", link.text + mention.text)
        meant = if subject.doubts.contains(mention.topic.name) { "refused" } else { subject.effect }
        expect (row, effect(row)) == (row, meant)
      }
    }
  }
}

test "a total of the discounts or of the tax is never left out as a subtotal" (mention: Mention) {
  word = mention.text.cut_last(' ').1 else mention.text
  name = each("Total {word}", "TOTAL: {word}", "Total ({word} at 10%)")
  is_doubtful = mention.topic is :discount | :tax
  row = each(",{name},,,,130", "A,{name},,,,130", "{name},,,,,130")
  expect effect(row) == (if is_doubtful { "refused" } else { "left out" })
}

table Hint   | text: Str                      | comes_off: Bool {
  less       | "LESS: retention 10%"          | true
  rebate     | "10% rebate"                   | true
  rebates    | "Rebates (10%)"                | true
  deduct     | "Deduct 10%"                   | true
  deduction  | "Agreed deduction @ 10%"       | true
  reductions | "Price reductions 10%"         | true
  hyphen     | "Adjustment-10%"               | true
  minus      | "Adjustment (−10 %)"           | true
  dash       | "–.5% adjustment"              | true
  trailing   | "Adjustment 10%-"              | true
  fraction   | "Adjustment (-2½%)"            | true
  apart      | "Overheads - 10% - all trades" | false
  hyphenated | "Off-site overheads 10%"       | false
  stainless  | "Stainless steel bond 10%"     | false
}

test "no percentage is added if its name says that it comes off" {
  hint = Hint.all[each(0..Hint.all.size)]
  row = each(",{hint.text},,,,130", "3,{hint.text},%,,10,130", "{hint.text},,,,10%,")
  expect effect(row) == (if hint.comes_off { "refused" } else { "added" })
  expect effect("3,{hint.text},m,10,14,140") == "work"
}

test "a name with no such doubt is still taken at its word" {
  expect effect(each("3,Total station survey,,,,500", ",Total less discount,,,,1200")) == "left out"
  expect effect(each(",Less discount 10%,,,,130", ",Bonus discount,,,,130")) == "taken off"
  expect effect(",Café façade on costs 10%,,,,130") == "added"
}

import ./samples { bid_refusal, birch, headings, no_refusal }

test "a pasted bid is read past its title, its headings and its subtotals" {
  sheet = read_sheet(
    "Bid form\n"
      + "Qty\tItem No.\tItem\tUnit Price ($)\tUOM\tTotal\n"
      + "\t\tDrainage\n"
      + "1,200\t1\t12\" pipe, laid\t$4.50\tft\t$5,400.00\n"
      + "\t2\tTotal station survey\t\tLS\t900\n"
      + "\t\tSubtotal\t\t\t6,300\n"
      + "\t\tTotal\t\t\t6,300\n"
  )
  expect sheet.items == [
    SheetItem {
      code: "1",
      description: "12\" pipe, laid",
      unit: "ft",
      quantity: 1200,
      rate: 4.50,
      amount: 5400,
    },
    SheetItem {
      code: "2",
      description: "Total station survey",
      unit: "LS",
      quantity: 1,
      rate: none,
      amount: 900,
    },
  ]
  expect sheet.foot.total?.amount == some(6300)
    and sheet.foot.subtotals.map(it => it.label) == ["Subtotal"]
}

test "an empty or missing cell is a blank" {
  item = read_sheet(headings + each("1,Dig,m,5,,", "1,Dig,m,5", "1,Dig,m,5,incl,-")).items[0]
  expect item.rate is none and item.amount is none
}

test "a section's total isn't taken for the bid's" {
  text = headings + "1,Dig,m,5,1,5\n,Total,,,,5\n2,Fill,m,5,1,5\n,Total,,,,5\n"
  expect read_sheet(text).foot.total is none
  expect read_sheet(text + ",Grand total,,,,10\n").foot.total?.amount == some(10)
}

test "money is never dropped or misread without a word" {
  expect bid_refusal(headings + "1,Dig,m,1,200,5,6000").contains("more cells than the headings")
  expect bid_refusal(headings + ",Contingency,,,,500")
    .contains("“Contingency    500”: A quantity is needed.")
  expect bid_refusal(headings + "9,Credit,LS,1,-500,-500").contains("isn't a price")
  expect bid_refusal("Description,Qty,Rate (A),Rate (B)\nDig,5,1,2").contains("two columns")
  expect bid_refusal(headings).contains("no items")
    and bid_refusal("1,Dig,m,5,1,5").contains("row of headings")
}

test "no text makes it panic" (text: Text) {
  _ = bid_refusal(text)
  _ = bid_refusal(headings + text)
}

test "a ditto mark doesn't swallow the row that it's in" {
  rows = "1\tPipe 4\"\tm\t100\t10\t1000\n2\t\" 6 inch\tm\t10\t90\t900\n3\tBend 8\"\tm\t50\t2\t100\n"
  expect bid_refusal(headings.replace(",", "\t") + rows)
    .contains("A quotation mark has run several cells together")
}

test "a tab in a CSV file's description is just part of it" {
  expect bid_refusal(headings + "1,Dig\tdeep,m,5,1,5\n") == no_refusal
}

table Wording    | text: Str {
  plain          | "Pipe"
  ditto          | "\""
  ditto_and_more | "\" deeper"
  inches         | "Pipe 6\""
  nickname       | "\"Type A\" pipe"
  sizes          | "Pipe, 150; 1,200"
  two_lines      | "Pipe,\n1,200 long"
  tabbed         | "Pipe\t150"
}

type Wordings = List<(Wording, Wording)> where 1 <= it.size <= 4

// Each row has a description and a unit as drawn, and figures that no other row has.
fn worded_rows(drawn: Wordings) -> List<List<Text>> {
  var rows: List<List<Text>> = [["Item", "Description", "Unit", "Quantity", "Rate", "Amount"]]
  for at, (description, unit) in drawn {
    rows.push(["{at}", description.text, unit.text, "1{at}", "2{at}", "3{at}"])
  }

  rows
}

fn expect_own_figures(sheet: Sheet, count: Int) {
  expect sheet.items.map(it => "{it.code} {it.quantity} {it.rate else 0} {it.amount else 0}")
    == List.filled_by(count, at => "{at} 1{at}.000 2{at}.00 3{at}.00")
}

test "a table that's properly quoted is read in full, whatever its wording" (drawn: Wordings) {
  var out = csv.Writer.for_programs(each(',', ';', '\t'))
  for cells in worded_rows(drawn) { out.write_row(cells) }
  expect_own_figures(read_sheet(out.take_text()), drawn.size)
}

// A spreadsheet may copy a cell's quotation marks as they are, if it has no tab or line break.
fn copied(cell: Str) -> Text {
  if cell.has('\t') or cell.has('\n') { "\"{cell}\"" } else { cell }
}

test "pasted quotation marks never move a figure to another item, or lose it" (drawn: Wordings) {
  text = worded_rows(drawn).map(cells => cells.map(it => copied(it)).join("\t")).join("\n")
  sheet = read_sheet(text) catch _ {
    expect text.contains("\t\"\t") or text.contains("\" deeper")
    return
  }

  expect_own_figures(sheet, drawn.size)
}

test "a lump sum for Ward Street isn't an amount carried forward" {
  expect bid_refusal(headings + "1,Traffic control for Ward Street,,,,5000\n2,Dig,m,5,1,5\n")
    .contains("A quantity is needed.")
}

table Term        | text: Str         | is_sum: Bool {
  total           | "TOTAL:"          | true
  subtotal        | "Sub-total"       | true
  subtotals       | "Subtotals"       | true
  carried         | "carried forward" | true
  for_ward        | "for Ward"        | false
  to_tall         | "to tall"         | false
  totally         | "totally"         | false
  straightforward | "straightforward" | false
  kerbs           | "kerbs"           | false
}

test "a row with just an amount is left out only if a word of its name calls it a sum" (
  terms: (Term, Term),
) {
  text = headings + ",{terms.0.text} {terms.1.text},,,,500\n1,Dig,m,5,1,5\n"
  expect (bid_refusal(text) == no_refusal) == (terms.0.is_sum or terms.1.is_sum)
}

test "a row with two faults is refused for just one" {
  expect bid_refusal(birch + ",Tender sum on total,,,,12.345").contains(": “12.345” isn't a price.")
  expect bid_refusal(birch + ",Tender sum after discount,,,,12.345").contains("tax after “after”,")
  expect bid_refusal(birch + ",Less 100%,,,,140").ends_with("take the word “less” out of its name.")
}

test "a bid with two faulty rows is refused for the one that's met first" {
  expect bid_refusal(birch + ",VAT,,,,280\n3,Kerb,m,5,2,10\n4,Fill,m,5,2O,100")
    == "In the row “VAT”: It's tax, so it has to come after the last item."
}

const heading = "Item,Description,Unit,Quantity,Rate,Amount\n"

fn why(text: Str) -> Text {
  _ = read_sheet(text) catch e { return e.why }
  "It was read."
}

test "a pasted bid is read past its title, its headings and its subtotals" {
  sheet = read_sheet(
    "Bid form\n"
      + "Qty\tItem No.\tItem\tUnit Price ($)\tUOM\tTotal\n"
      + "\t\tDrainage\n"
      + "1,200\t1\t12\" pipe, laid\t$4.50\tft\t$5,400.00\n"
      + "\t2\tTotal station survey\t\tLS\t900\n"
      + "\t\tSubtotal\t\t\t6,300\n"
      + "\t\tTotal\t\t\t6,300\n"
  )
  expect sheet.items == [
    SheetItem {
      code: "1",
      description: "12\" pipe, laid",
      unit: "ft",
      quantity: 1200,
      rate: 4.50,
      amount: 5400,
    },
    SheetItem {
      code: "2",
      description: "Total station survey",
      unit: "LS",
      quantity: 1,
      rate: none,
      amount: 900,
    },
  ]
  expect sheet.total?.amount == some(6300) and sheet.subtotals == ["Subtotal"]
}

test "an empty or missing cell is a blank" {
  item = read_sheet(heading + each("1,Dig,m,5,,", "1,Dig,m,5", "1,Dig,m,5,incl,-")).items[0]
  expect item.rate is none and item.amount is none
}

test "a section's total isn't taken for the bid's" {
  text = heading + "1,Dig,m,5,1,5\n,Total,,,,5\n2,Fill,m,5,1,5\n,Total,,,,5\n"
  expect read_sheet(text).total is none
  expect read_sheet(text + ",Grand total,,,,10\n").total?.amount == some(10)
}

test "money is never dropped or misread without a word" {
  expect why(heading + "1,Dig,m,1,200,5,6000").contains("more cells than the headings")
  expect why(heading + ",Contingency,,,,500")
    .contains("“Contingency    500”: A quantity is needed.")
  expect why(heading + "9,Discount,LS,1,-500,-500").contains("isn't a price")
  expect why("Description,Qty,Rate (A),Rate (B)\nDig,5,1,2").contains("two columns")
  expect why(heading).contains("no items") and why("1,Dig,m,5,1,5").contains("row of headings")
}

test "no text makes it panic" (text: Text) {
  _ = why(text)
  _ = why(heading + text)
}

const pasted_heading = "Item\tDescription\tUnit\tQuantity\tRate\tAmount\n"

test "a ditto mark doesn't swallow the row that it's in" {
  rows = "1\tPipe 4\"\tm\t100\t10\t1000\n2\t\" 6 inch\tm\t10\t90\t900\n3\tBend 8\"\tm\t50\t2\t100\n"
  expect why(pasted_heading + rows).contains("A quotation mark has run several cells together")
}

test "a tab in a CSV file's description is just part of it" {
  expect why(heading + "1,Dig\tdeep,m,5,1,5\n") == "It was read."
}

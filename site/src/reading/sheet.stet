// Reads one bid, or the council's schedule, from CSV or from cells pasted out of a spreadsheet.
import csv
import unicode
import ../rules/figures { Estimate, Money }
import ../rules/tender { Currency }
import ../rules/units { is_lump_sum }
import ./cells { Cells }
import ./doubtful_names { check_name }
import ./foot { FootLine, Sum, check_above_item, check_fixed_discount, check_order, read_foot_row }
import ./foot_names { grand_totals, words_in }
import ./numbers { Unreadable, has_digit, is_figure, read_estimate, read_money }
import ./row_kind { kind_of }

pub data SheetItem {
  code: Text,
  description: Text,
  unit: Text,
  quantity: Estimate,
  rate: Money?,
  amount: Money?,
}

// The last four name what was left out, so that a person can check it.
pub data Sheet {
  items: List<SheetItem> = [],
  // Every row below the last item.
  foot: List<FootLine> = [],
  total: Sum? = none,
  // Those whose code is in the heading of its rates or its amounts.
  currencies: List<Currency> = [],
  subtotals: List<Text> = [],
  unread_columns: List<Text> = [],
  // Those above the headings that have a figure.
  unread_rows: List<Text> = [],
  // The rows that were taken for headings, though they have a word such as "Included" for a price.
  doubtful_headings: List<Text> = [],
}

// Only a bid has to have prices. A schedule's rates are the engineer's.
pub type Document = bid | schedule

type Column = code | description | unit | quantity | rate | amount | engineer_rate

// Where a row has several of a column's headings, the earliest here is taken.
table headings_for(column: Column) -> Str {
  :code          => "itemno itemnumber no ref code item biditem payitem"
  :description   => "description itemdescription descriptionofwork descriptionofworks work item"
  :unit          => "unit units uom um unitofmeasure unitofmeasurement"
  :quantity      => "quantity qty estimatedquantity estqty"
  :rate          => "rate unitrate unitprice unitcost price"
  :amount        => "amount extension extendedprice totalprice totalamount total"
  :engineer_rate => "engineersrate"
}

fn letters(text: Str) -> Text {
  text.lower_ascii().bytes.filter(c => c is 'a'..='z').utf8_lossy()
}

// "Unit Price (USD)" becomes "unitprice".
fn heading_key(cell: Str) -> Text { letters(cell.cut('(').0) }

data Header { positions: Map<Column, Int>, width: Int }

fn header_in(cells: [Text], document: Document) -> Header? {
  names = cells.map(cell => heading_key(cell))
  var positions = Map<Column, Int>()
  for column in Column.all {
    found = headings_for(column)
      .split(' ')
      .list()
      .filter_map(heading => names.find_where(it => it == heading))
    positions[column] = found.first() else continue
  }

  if not positions.has(:description) or not positions.has(:quantity) { return none }

  // With no other description, a column called "Item" is that, and not a number.
  if positions.get(:code) == positions.get(:description) { _ = positions.swap_remove(:code) }
  if document == :schedule and positions.get(:engineer_rate) is some(at) { positions[:rate] = at }
  Header { positions, width: cells.size }
}

// A sheet that has two bids side by side would otherwise be read as just the first.
fn check_headings(cells: [Text], header: Header) {
  for _, at in header.positions {
    if cells.count(cell => heading_key(cell) == heading_key(cells[at])) > 1 {
      fail Unreadable { why: "It has two columns called “{cells[at]}”. Give each bid by itself." }
    }
  }
}

// The column may not be there, and a row may stop short of it.
spec fn has_figure(header: Header, cells: [Text], column: Column) -> Bool {
  header.positions.get(column) is some(at) and 0 <= at < cells.size and has_digit(cells[at])
}

fn Header.cell(self, cells: [Text], column: Column) -> Text {
  claim has_digit(result) == has_figure(self, cells, column)

  at = @positions.get(column) else return ""
  unicode.trim(cells.get(at) else "")
}

fn currencies_in(cells: [Text], header: Header) -> List<Currency> {
  words = words_in("{header.cell(cells, :rate)} {header.cell(cells, :amount)}")
  Currency.all.filter(currency => words.has(currency.code.lower_ascii()))
}

fn Header.cells(self, row: [Text]) -> Cells {
  Cells {
    code: @cell(row, :code),
    description: @cell(row, :description),
    unit: @cell(row, :unit),
    quantity: @cell(row, :quantity),
    rate: @cell(row, :rate),
    amount: @cell(row, :amount),
  }
}

type Row = heading | sum(label: Text, amount: Money) | foot(FootLine) | item(SheetItem)

// The row is a markup, a discount or tax, and this is what was made of it.
spec fn is_line_for(line: FootLine, header: Header, cells: [Text]) -> Bool {
  line.label == header.cells(cells).label()
    and line.role.kind().is_foot_only
    and line.role.kind() == kind_of(header.cells(cells))
}

// The item is this row's, and has a rate or an amount just if the row has a figure in that column.
spec fn is_read_from(item: SheetItem, header: Header, cells: [Text]) -> Bool {
  item.code == header.cell(cells, :code)
    and item.description == header.cell(cells, :description)
    and (item.rate is not none) == has_figure(header, cells, :rate)
    and (item.amount is not none) == has_figure(header, cells, :amount)
}

spec fn has_work(header: Header, cells: [Text]) -> Bool {
  has_figure(header, cells, :quantity) or has_figure(header, cells, :rate)
}

fn read_row(header: Header, cells: [Text]) -> Row {
  claim if succeeds and result is :item(item) { is_read_from(item, header, cells) }
  claim if succeeds and result is :foot(line) { is_line_for(line, header, cells) }
  claim if succeeds {
    (result is :foot(_)) == kind_of(header.cells(cells)).is_foot_only
  }

  claim if succeeds and has_work(header, cells) { result is :item(_) | :foot(_) }

  if cells.size > header.width {
    fail Unreadable {
      why: "It has more cells than the headings. Does a number have a comma in it?",
    }
  }

  // A spreadsheet copies a ditto mark as it is, and it then opens a cell that runs on to the next
  // quotation mark.
  if cells.any(cell => cell.has('\t') and (cell.has('\n') or cells.size < header.width)) {
    fail Unreadable {
      why: "A quotation mark has run several cells together. Write out any ditto marks in full.",
    }
  }

  row = header.cells(cells)
  kind = kind_of(row)

  // A price that can't be read is reported before a doubtful name. A markup, a discount or tax may
  // have a sign in those cells, so its figures aren't read as prices.
  (rate, amount) = if kind.is_foot_only { (none, none) } else { prices_in(row) }
  check_name(row, kind)
  match kind {
    :heading => :heading
    :sum => :sum(row.label(), amount else panic("a sum has an amount"))
    :item => :item(read_item(row, rate, amount))
    :markup | :discount | :tax => :foot(read_foot_row(row, kind))
  }
}

fn prices_in(cells: Cells) -> (Money?, Money?) {
  (read_money(cells.rate), read_money(cells.amount))
}

fn read_item(cells: Cells, rate: Money?, amount: Money?) -> SheetItem {
  Cells { code, description, unit, .. } = cells
  if description.is_empty() { fail Unreadable { why: "It has no description." } }
  needs_no_quantity = cells.quantity.is_empty() and is_lump_sum(unit, 1)
  quantity: Estimate = if needs_no_quantity { 1 } else { read_estimate(cells.quantity) }
  SheetItem { code, description, unit, quantity, rate, amount }
}

// What a heading says, if its rate or its amount has a letter in it.
fn doubtful_heading(header: Header, cells: [Text]) -> Text? {
  if letters(header.cell(cells, :rate) + header.cell(cells, :amount)).is_empty() { return none }
  said = [Column.code, :description, :rate, :amount].map(column => header.cell(cells, column))
  said.filter(cell => not cell.is_empty()).join(" ")
}

// A plain "Total" is the bid's only if there's no other, since each section may have one.
fn is_grand_total(label: Str, sums: [Sum]) -> Bool {
  grand_totals.has(letters(label))
    or (letters(label) == "total" and sums.count(it => letters(it.label) == "total") == 1)
}

// No list of wordings is complete, so a total that isn't known by its name is known by its place.
// A last sum that has items between it and the one before may be just the last section's.
fn find_total(sums: [Sum], item_count: Int) -> Int? {
  if sums.find_last_where(it => is_grand_total(it.label, sums)) is some(at) { return at }
  is_at_foot = match sums {
    [] => false
    [only] => only.items_above == item_count
    [.., previous, _] => previous.items_above == item_count
  }

  if is_at_foot { sums.size - 1 } else { none }
}

// Names each column that wasn't read, and that has a cell that matters in one of the rows.
fn unread_columns(
  cells: [Text],
  header: Header,
  rows: [List<Text>],
  matters: fn(Str) -> Bool,
) -> List<Text> {
  var names = List<Text>()
  for at, cell in cells {
    if header.positions.any((_, position) => position == at) { continue }
    if not rows.any(row => row.get(at) is some(value) and matters(value)) { continue }
    heading = unicode.trim(cell)
    names.push(if heading.is_empty() { "column {at + 1}" } else { "“{heading}”" })
  }

  names
}

// A column that isn't found reads as empty cells, which the bidder would be blamed for, and so does
// one that the form left unused. So a bid may lack rates or amounts only if none of its unread
// figures could be them.
fn check_price_columns(cells: [Text], header: Header, item_rows: [List<Text>]) {
  lacking = [Column.rate, :amount].filter(column => {
    not item_rows.any(row => is_figure(header.cell(row, column)))
  })

  (missing, advice) = match lacking {
    [] => return
    [:rate] => ("rates", "“Rate” for rates")
    [_] => ("amounts", "“Amount” for amounts")
    else => ("rates or amounts", "“Rate” for rates and “Amount” for amounts")
  }

  unread = unread_columns(cells, header, item_rows, cell => is_figure(cell))
  if unread.is_empty() and (header.positions.has(:rate) or header.positions.has(:amount)) { return }
  var why: Text = "No column of {missing} was found."
  if not unread.is_empty() {
    why.add(" There are unread figures in {unread.join(" and ")}.")
  }

  for column in lacking.filter(it => header.positions.has(it)) {
    why.add(" Delete the empty column “{header.cell(cells, column)}”.")
  }

  fail Unreadable { why: "{why} Use the heading {advice}." }
}

fn split_at(text: Str, separator: csv.Separator) -> List<List<Text>> {
  csv.rows(csv.repair(text, separator, csv.Leniency { quotes: :allow_stray }), separator) catch e {
    fail Unreadable { why: "It isn't a table: {e}" }
  }
}

const separators: List<csv.Separator> = ['\t', ',', ';', '|']

// The separator is the one that gives a row of headings.
fn table_in(text: Str, document: Document) -> List<List<Text>> {
  for separator in separators {
    rows = split_at(text, separator) catch _ { continue }
    if rows.any(cells => header_in(cells, document) is not none) { return rows }
  }

  // It will be refused, and the likeliest separator gives the best reason.
  split_at(text, if text.has('\t') { '\t' } else { csv.guess_separator(text) })
}

spec fn are_read_from(
  items: [SheetItem],
  below: [FootLine],
  header: Header,
  headings: [Text],
  rows: [List<Text>],
) -> Bool {
  (every item in items { rows.any(cells => is_read_from(item, header, cells)) })
    and every cells in rows {
      if cells != headings and kind_of(header.cells(cells)).is_foot_only {
        below.any(line => is_line_for(line, header, cells))
      } else if cells != headings and has_work(header, cells) {
        items.any(item => is_read_from(item, header, cells))
      }
    }
}

fn row_name(cells: [Text]) -> Text { "“{cells.join(" ").trim().first_bytes(40)}”" }

// A row with nothing in it isn't listed.
fn heading_line(header: Header, cells: [Text]) -> FootLine? {
  label = header.cells(cells).label()
  said = if label.is_empty() { Text(cells.join(" ").trim()) } else { label }
  if said.is_empty() { none } else { FootLine { label: said, role: :heading } }
}

pub fn read_sheet(text: Str, document: Document = :bid) -> Sheet {
  // Every item is read from a row below the headings, and no row with a quantity or a rate is lost.
  // Each markup, discount and tax is in the foot.
  claim if succeeds {
    rows = table_in(text, document)
    rows.find_where(cells => header_in(cells, document) is not none) is some(first)
      and header_in(rows[first], document) is some(header)
      and are_read_from(result.items, result.foot, header, rows[first], rows[first + 1..])
  }

  rows = table_in(text, document)
  first = rows.find_where(cells => header_in(cells, document) is not none) else fail Unreadable {
    why: "It needs a row of headings, such as Item, Description, Unit, Quantity, Rate and Amount.",
  }

  header = header_in(rows[first], document) else panic("it was just found")
  check_headings(rows[first], header)
  var sheet = Sheet {}, sums = List<Sum>(), item_rows = List<List<Text>>()
  for at, cells in rows[first + 1..] {
    invariant are_read_from(sheet.items, sheet.foot, header, rows[first], rows[first + 1..][..at])

    // A long schedule repeats its headings on each page.
    if cells == rows[first] {
      if heading_line(header, cells) is some(line) { sheet.foot.push(line) }
      continue
    }

    row = read_row(header, cells) catch e {
      fail Unreadable { why: "In the row {row_name(cells)}: {e.why}" }
    }

    match row {
      :heading => {
        if doubtful_heading(header, cells) is some(said) { sheet.doubtful_headings.push(said) }
        if heading_line(header, cells) is some(line) { sheet.foot.push(line) }
      }
      :sum(label, _) if sheet.foot.any(line => line.role == :tax) =>
        sheet.foot.push(FootLine { label, role: :sum_below_tax })
      :sum(label, amount) => {
        sum = Sum { label, amount, items_above: sheet.items.size, row: at }
        sheet.foot.push(FootLine { label, role: :sum(sum) })
        sums.push(sum)
      }
      :foot(line) => {
        // No sum above a markup or a discount can be the total.
        if line.role != :tax {
          sheet.subtotals += replace(edit sums, []).map(it => it.label)
        }

        sheet.foot.push(line)
      }
      :item(item) => {
        check_above_item(sheet.foot)
        sheet.foot.clear()
        sheet.items.push(item)
        item_rows.push(cells)
      }
    }
  }

  if sheet.items.is_empty() { fail Unreadable { why: "It has headings, but no items." } }
  check_order(sheet.foot)
  if document == :bid {
    check_price_columns(rows[first], header, item_rows)
    check_fixed_discount(sheet.foot, sheet.items.sum(item => i128(item.amount?.units else 0)))
  }

  if find_total(sums, sheet.items.size) is some(at) { sheet.total = sums.remove(at) }
  sheet.currencies = currencies_in(rows[first], header)
  sheet.subtotals += sums.map(it => it.label)
  below = rows[first + 1..].filter(cells => cells != rows[first])
  sheet.unread_columns = unread_columns(rows[first], header, below, cell => not cell.is_blank())
  sheet.unread_rows =
    rows[..first].filter(cells => cells.any(cell => is_figure(cell))).map(cells => row_name(cells))
  sheet
}

// Reads one bid, or the council's schedule, from CSV or from cells pasted out of a spreadsheet.
import csv
import unicode
import ../rules/tender { Currency, Name }
import ./cells { Cells }
import ./foot {
  SheetFoot, check_above_item, check_fixed_discount, check_order, foot_of, has_foot_last,
}
import ./foot_names { letters, words_in }
import ./numbers { Unreadable, has_digit, is_figure }
import ./row { Row, SheetItem, read_content }
import ./row_kind { RowKind, kind_of }

// The last three name what was left out, so that a person can check it.
pub data Sheet {
  items: List<SheetItem> = [],
  foot: SheetFoot = SheetFoot {},
  // Those whose code is in the heading of its rates or its amounts.
  currencies: List<Currency> = [],
  unread_columns: List<Text> = [],
  // Those above the headings that have a figure.
  unread_rows: List<Text> = [],
  // The rows that were taken for headings, though they have a word such as "Included" for a price.
  doubtful_headings: List<Text> = [],
}

pub fn Sheet.item_names(self) -> List<Name> {
  @items.map(item => Name { code: item.code, description: item.description })
}

// `name` is the bidder's.
pub data Bid { name: Text, sheet: Sheet }

// Only a bid has to have prices. A schedule's rates are the engineer's.
pub type Document = bid | schedule

type Column = code | description | unit | quantity | rate | amount | engineer_rate

// Where a row has several of a column's headings, the earliest here is taken.
table headings_for(column: Column) -> Str {
  :code          => "itemno itemnumber no ref code item biditem payitem"
  :description   => "description itemdescription descriptionofwork descriptionofworks work item"
  :unit          => "unit units uom um unitofmeasure unitofmeasurement"
  :quantity      => "quantity qty estimatedquantity estqty"
  :rate          => "rate unitrate unitprice unitcost price"
  :amount        => "amount extension extendedprice totalprice totalamount total"
  :engineer_rate => "engineersrate"
}

// "Unit Price (USD)" becomes "unitprice".
fn heading_key(cell: Str) -> Text { letters(cell.cut('(').0) }

data Header { positions: Map<Column, Int>, width: Int }

fn header_in(cells: [Text], document: Document) -> Header? {
  names = cells.map(cell => heading_key(cell))
  var positions = Map<Column, Int>()
  for column in Column.all {
    found = headings_for(column)
      .split(' ')
      .list()
      .filter_map(heading => names.find_where(it => it == heading))
    positions[column] = found.first() else continue
  }

  if not positions.has(:description) or not positions.has(:quantity) { return none }

  // With no other description, a column called "Item" is that, and not a number.
  if positions.get(:code) == positions.get(:description) { _ = positions.swap_remove(:code) }
  if document == :schedule and positions.get(:engineer_rate) is some(at) { positions[:rate] = at }
  Header { positions, width: cells.size }
}

// A sheet that has two bids side by side would otherwise be read as just the first.
fn check_headings(cells: [Text], header: Header) {
  for _, at in header.positions {
    if cells.count(cell => heading_key(cell) == heading_key(cells[at])) > 1 {
      fail Unreadable { why: "It has two columns called “{cells[at]}”. Give each bid by itself." }
    }
  }
}

// The column may not be there, and a row may stop short of it.
spec fn has_figure(header: Header, cells: [Text], column: Column) -> Bool {
  header.positions.get(column) is some(at) and 0 <= at < cells.size and has_digit(cells[at])
}

fn Header.cell(self, cells: [Text], column: Column) -> Text {
  claim has_digit(result) == has_figure(self, cells, column)

  at = @positions.get(column) else return ""
  unicode.trim(cells.get(at) else "")
}

fn currencies_in(cells: [Text], header: Header) -> List<Currency> {
  words = words_in("{header.cell(cells, :rate)} {header.cell(cells, :amount)}")
  Currency.all.filter(currency => words.has(currency.code.lower_ascii()))
}

fn Header.cells(self, row: [Text]) -> Cells {
  Cells {
    code: @cell(row, :code),
    description: @cell(row, :description),
    unit: @cell(row, :unit),
    quantity: @cell(row, :quantity),
    rate: @cell(row, :rate),
    amount: @cell(row, :amount),
  }
}

// The row has these cells' label, and was read as the kind that they are.
spec fn is_row_for(row: Row, header: Header, cells: [Text]) -> Bool {
  row.label == header.cells(cells).label() and row.content.kind() == kind_of(header.cells(cells))
}

// The item is this row's, and has a rate or an amount just if the row has a figure in that column.
spec fn is_read_from(item: SheetItem, header: Header, cells: [Text]) -> Bool {
  item.code == header.cell(cells, :code)
    and item.description == header.cell(cells, :description)
    and (item.rate is not none) == has_figure(header, cells, :rate)
    and (item.amount is not none) == has_figure(header, cells, :amount)
}

spec fn has_work(header: Header, cells: [Text]) -> Bool {
  has_figure(header, cells, :quantity) or has_figure(header, cells, :rate)
}

// A row that has a quantity or a rate is never taken for a heading or a sum.
spec fn is_reading_of(row: Row, header: Header, cells: [Text]) -> Bool {
  kind = row.content.kind()
  kind == kind_of(header.cells(cells))
    and (if kind != :heading { is_row_for(row, header, cells) })
    and (if row.content is :item(item) { is_read_from(item, header, cells) })
    and (if has_work(header, cells) { kind == :item or kind.is_foot_only })
}

// A heading with no name is known by whatever its other cells say.
fn heading_row(at: Int, header: Header, cells: [Text]) -> Row {
  label = header.cells(cells).label()
  Row {
    at,
    label: if label.is_empty() { cells.join(" ").trim() } else { label },
    content: :heading,
  }
}

fn read_row(at: Int, header: Header, cells: [Text]) -> Row {
  claim if succeeds { is_reading_of(result, header, cells) }

  if cells.size > header.width {
    fail Unreadable {
      why: "It has more cells than the headings. Does a number have a comma in it?",
    }
  }

  // A spreadsheet copies a ditto mark as it is, and it then opens a cell that runs on to the next
  // quotation mark.
  if cells.any(cell => cell.has('\t') and (cell.has('\n') or cells.size < header.width)) {
    fail Unreadable {
      why: "A quotation mark has run several cells together. Write out any ditto marks in full.",
    }
  }

  named = header.cells(cells)
  content = read_content(named)
  if content is :heading { return heading_row(at, header, cells) }
  Row { at, label: named.label(), content }
}

fn row_name(cells: [Text]) -> Text { "“{cells.join(" ").trim().first_bytes(40)}”" }

spec fn are_readings_of(
  rows: [Row],
  header: Header,
  headings: [Text],
  below: [List<Text>],
) -> Bool {
  rows.size == below.size and every at, row in rows {
    if below[at] == headings {
      row.content is :heading
    } else {
      is_reading_of(row, header, below[at])
    }
  }
}

// The first fault that's met is the one that's reported, so each item is checked against the rows
// above it as it's read.
fn read_rows(header: Header, headings: [Text], below: [List<Text>]) -> List<Row> {
  claim if succeeds { are_readings_of(result, header, headings, below) }
  claim if succeeds { has_foot_last(result) }

  var rows = List<Row>(), after_item = 0
  for at, cells in below {
    // Each row so far has been read, and no markup, discount or tax is above the latest item.
    invariant are_readings_of(rows, header, headings, below[..at])
    invariant 0 <= after_item <= at and every done, it in rows {
      if done < after_item {
        not it.content.kind().is_foot_only
      } else {
        it.content is not :item(_)
      }
    }

    // A long schedule repeats its headings on each page.
    row = if cells == headings {
      heading_row(at, header, cells)
    } else {
      read_row(at, header, cells) catch e {
        fail Unreadable { why: "In the row {row_name(cells)}: {e.why}" }
      }
    }

    if row.content is :item(_) {
      check_above_item(rows[after_item..])
      after_item = at + 1
    }

    rows.push(row)
  }

  rows
}

// The cells of each row that's of one kind.
fn cells_of(kind: RowKind, rows: [Row], below: [List<Text>]) -> List<List<Text>> {
  rows.filter_map(row => if row.content.kind() == kind { some(below[row.at]) } else { none })
}

// What a heading says, if its rate or its amount has a letter in it.
fn doubtful_heading(header: Header, cells: [Text]) -> Text? {
  if letters(header.cell(cells, :rate) + header.cell(cells, :amount)).is_empty() { return none }
  said = [Column.code, :description, :rate, :amount].map(column => header.cell(cells, column))
  said.filter(cell => not cell.is_empty()).join(" ")
}

// Names each column that wasn't read, and that has a cell that matters in one of the rows.
fn unread_columns(
  cells: [Text],
  header: Header,
  rows: [List<Text>],
  matters: fn(Str) -> Bool,
) -> List<Text> {
  var names = List<Text>()
  for at, cell in cells {
    if header.positions.any((_, position) => position == at) { continue }
    if not rows.any(row => row.get(at) is some(value) and matters(value)) { continue }
    heading = unicode.trim(cell)
    names.push(if heading.is_empty() { "column {at + 1}" } else { "“{heading}”" })
  }

  names
}

// A column that isn't found reads as empty cells, which the bidder would be blamed for, and so does
// one that the form left unused. So a bid may lack rates or amounts only if none of its unread
// figures could be them.
fn check_price_columns(cells: [Text], header: Header, item_rows: [List<Text>]) {
  lacking = [Column.rate, :amount].filter(column => {
    not item_rows.any(row => is_figure(header.cell(row, column)))
  })

  (missing, advice) = match lacking {
    [] => return
    [:rate] => ("rates", "“Rate” for rates")
    [_] => ("amounts", "“Amount” for amounts")
    else => ("rates or amounts", "“Rate” for rates and “Amount” for amounts")
  }

  unread = unread_columns(cells, header, item_rows, cell => is_figure(cell))
  if unread.is_empty() and (header.positions.has(:rate) or header.positions.has(:amount)) { return }
  var why: Text = "No column of {missing} was found."
  if not unread.is_empty() {
    why.add(" There are unread figures in {unread.join(" and ")}.")
  }

  for column in lacking.filter(it => header.positions.has(it)) {
    why.add(" Delete the empty column “{header.cell(cells, column)}”.")
  }

  fail Unreadable { why: "{why} Use the heading {advice}." }
}

fn split_at(text: Str, separator: csv.Separator) -> List<List<Text>> {
  csv.rows(csv.repair(text, separator, csv.Leniency { quotes: :allow_stray }), separator) catch e {
    fail Unreadable { why: "It isn't a table: {e}" }
  }
}

const separators: List<csv.Separator> = ['\t', ',', ';', '|']

// The separator is the one that gives a row of headings.
fn table_in(text: Str, document: Document) -> List<List<Text>> {
  for separator in separators {
    rows = split_at(text, separator) catch _ { continue }
    if rows.any(cells => header_in(cells, document) is not none) { return rows }
  }

  // It will be refused, and the likeliest separator gives the best reason.
  split_at(text, if text.has('\t') { '\t' } else { csv.guess_separator(text) })
}

spec fn are_read_from(
  items: [SheetItem],
  foot: [Row],
  header: Header,
  headings: [Text],
  below: [List<Text>],
) -> Bool {
  (every item in items { below.any(cells => is_read_from(item, header, cells)) })
    and every cells in below {
      if cells != headings and kind_of(header.cells(cells)).is_foot_only {
        foot.any(row => is_row_for(row, header, cells))
      } else if cells != headings and has_work(header, cells) {
        items.any(item => is_read_from(item, header, cells))
      }
    }
}

pub fn read_sheet(text: Str, document: Document = :bid) -> Sheet {
  // Every item is read from a row below the headings, and no row with a quantity or a rate is lost.
  // Each markup, discount and tax is in the foot.
  claim if succeeds {
    grid = table_in(text, document)
    grid.find_where(cells => header_in(cells, document) is not none) is some(first)
      and header_in(grid[first], document) is some(header)
      and are_read_from(result.items, result.foot.rows, header, grid[first], grid[first + 1..])
  }

  grid = table_in(text, document)
  first = grid.find_where(cells => header_in(cells, document) is not none) else fail Unreadable {
    why: "It needs a row of headings, such as Item, Description, Unit, Quantity, Rate and Amount.",
  }

  (above, headings, below) = (grid[..first], grid[first][..], grid[first + 1..])
  header = header_in(headings, document) else panic("it was just found")
  check_headings(headings, header)
  rows = read_rows(header, headings, below)
  items = rows.filter_map(row => if row.content is :item(item) { some(item) } else { none })
  if items.is_empty() { fail Unreadable { why: "It has headings, but no items." } }

  foot = foot_of(rows)
  check_order(foot.rows)
  if document == :bid {
    check_price_columns(headings, header, cells_of(:item, rows, below))
    check_fixed_discount(foot.rows, items.sum(item => i128(item.amount?.units else 0)))
  }

  body = below.filter(cells => cells != headings)
  Sheet {
    items,
    foot,
    currencies: currencies_in(headings, header),
    unread_columns: unread_columns(headings, header, body, cell => not cell.is_blank()),
    unread_rows: above.filter(cells => cells.any(is_figure)).map(cells => row_name(cells)),
    doubtful_headings: cells_of(:heading, rows, below)
      .filter(cells => cells != headings)
      .filter_map(cells => doubtful_heading(header, cells)),
  }
}

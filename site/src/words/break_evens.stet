// The report's table of break-even quantities, for the page and for a spreadsheet.
import csv
import fields
import ../rules/break_even { BreakEven, measured_lines }
import ../rules/comparison { Comparison, Line }
import ../rules/findings { findings }
import ../rules/markups { name_of }
import ../rules/priced_foot { PricedRow, priced_foot }
import ../rules/tender { Item, Side, Tender }
import ./foot { terms }
import ./format

pub data Row {
  at: Int,
  code: Text,
  description: Text,
  estimate: Text,
  range: Text,
  break_even: Text,
  change: Text,
  remark: Text,
  is_in_range: Bool,
}

pub Row is fields.Fields

fn remark(comparison: Comparison, line: Line, found: BreakEven?) -> Str {
  if comparison.estimated.low() is none { return "The bids are level" }
  if line.step is none { return "Lump sum" }
  if found is none and not line.is_dearer(:a) and not line.is_dearer(:b) {
    return if line.gains.a == line.gains.b {
      "Same rate in both bids"
    } else {
      "Same rate after percentages"
    }
  }

  point = found else return "Can't reverse it alone"
  range = line.range else return "No range given"
  if range.holds(point.quantity) { "Inside the range" } else { "Outside the range" }
}

fn row(item: Item, comparison: Comparison, line: Line, found: BreakEven?) -> Row {
  Row {
    at: line.at,
    code: item.code,
    description: item.description,
    estimate: format.measure(item.quantity, item.unit),
    range: line.range.map(range => format.range(range, item.unit)) else "",
    break_even: found.map(point => format.measure(point.quantity, item.unit)) else "None",
    change: found.map(point => format.change(point.estimate, point.quantity)) else "",
    remark: remark(comparison, line, found),
    is_in_range: found is some(point) and point.is_within(line.range),
  }
}

// A row for every item, with the nearest break-even first and the lump sums last.
pub fn rows(tender: Tender, comparison: Comparison, found: [BreakEven]) -> List<Row> {
  lines = measured_lines(comparison, found) + comparison.lines.filter(line => line.step is none)
  lines.map(line => {
    row(tender.items[line.at], comparison, line, found.first_where(it => it.at == line.at))
  })
}

// Each bid has its own order, so a row of a foot is for one bid, and leaves the other's cell empty.
fn foot_cells(tender: Tender, side: Side, priced: PricedRow) -> List<Text> {
  (name, amount) = (name_of(tender, side, priced.row), format.plain(priced.cents))
  how = if priced.charge is :fixed_discount(_) {
    "a fixed amount"
  } else {
    "{terms(priced.charge)}, taken on {format.plain(priced.above)}"
  }

  (a, b) = if side == :a { (amount, Text("")) } else { (Text(""), amount) }
  [name.code, name.description, "", "", a, b, "", "{tender.name(side)}: {how}"]
}

// The corrected bids in the schedule's order, with plain numbers that a spreadsheet can add up.
pub fn spreadsheet(tender: Tender, comparison: Comparison, found: [BreakEven]) -> Text {
  var out = csv.Writer.for_people(',')
  (a, b) = (tender.name(:a), tender.name(:b))
  out.write_row([
    "Item",
    "Description",
    "Unit",
    "Quantity",
    "{a} amount",
    "{b} amount",
    "Break-even quantity",
    "Remark",
  ])
  for line in comparison.lines {
    item = tender.items[line.at]
    point = found.first_where(it => it.at == line.at)
    out.write_row([
      item.code,
      item.description,
      item.unit,
      "{item.quantity}",
      format.plain(line.prices.a.cost(line.estimate)),
      format.plain(line.prices.b.cost(line.estimate)),
      point.map(it => "{it.quantity}") else "",
      remark(comparison, line, point),
    ])
  }

  for side in Side.all {
    for priced in priced_foot(tender, comparison, side) {
      out.write_row(foot_cells(tender, side, priced))
    }
  }

  totals = comparison.estimated
  open_count = findings(tender).count(finding => not finding.is_settled)
  out.write_row([
    "",
    "Corrected total",
    "",
    "",
    format.plain(totals.a),
    format.plain(totals.b),
    "",
    if open_count == 0 { "" } else { "Provisional: {open_count} to settle" },
  ])

  // Excel needs this mark to read the file as UTF-8.
  "\u{feff}{out.take_text()}"
}

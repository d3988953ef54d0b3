// One row of a bid or the schedule, as the text in each column.
import ../rules/tender { Name }
import ./foot_names { percentage_in }
import ./numbers { is_one }

// No cell has spaces at its ends.
pub data Cells {
  code: Text,
  description: Text,
  unit: Text,
  quantity: Text,
  rate: Text,
  amount: Text,
}

pub fn has_number(cell: Str) -> Bool { cell.bytes.any(c => c.is_digit()) }

pub fn Cells.label(self) -> Text { "{@code} {@description}".trim() }

// A row that has no number may have its name in that column.
pub fn Cells.name(self) -> Name {
  if @description.is_empty() { return Name { description: @code } }
  Name { code: @code, description: @description }
}

// It has no unit, quantity or rate.
pub fn Cells.is_bare(self) -> Bool {
  @unit.is_empty() and @quantity.is_empty() and not has_number(@rate)
}

// The rate, or else the quantity, if that's a percentage.
pub fn Cells.percentage_cell(self) -> Text? {
  [@rate, @quantity].first_where(it => has_number(it) and (it.has('%') or @unit == "%"))
}

// The percentage of a markup or a discount, as it's written in a cell, or else in the name.
pub fn Cells.percentage(self) -> Text? {
  if @percentage_cell() is some(cell) { cell } else { percentage_in(@name().description) }
}

// A bid form may give a row in % a quantity of 1 before anyone has priced it. That isn't 1%.
pub fn Cells.without_nominal_quantity(self) -> Cells {
  if @unit == "%" and is_one(@quantity) { Cells { ..self, quantity: "" } } else { self }
}

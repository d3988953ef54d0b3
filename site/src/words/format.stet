// Writes figures for people. Money and quantities are written exactly.
import ../rules/figures { Cents, Estimate, Money, Percent, Price, Quantity }
import ../rules/tender { Currency, Item, Name, Range }

const longest_name = 48

fn with_commas(digits: Str) -> Text {
  var grouped = ""
  for at in 0..digits.size {
    if at > 0 and (digits.size - at) % 3 == 0 { grouped.add(",") }
    grouped.add(digits[at..at + 1])
  }

  grouped
}

pub fn money(cents: Cents, currency: Currency) -> Text {
  sign = if cents < 0 { "−" } else { "" }
  (whole, part) = (cents.abs() / 100, Int(cents.abs() % 100))
  "{sign}{currency.symbol}{with_commas("{whole}")}.{part.zero_pad(2)}"
}

// A sum with no symbol or commas, for a spreadsheet.
pub fn plain(cents: Cents) -> Text {
  "{if cents < 0 { "-" } else { "" }}{cents.abs() / 100}.{Int(cents.abs() % 100).zero_pad(2)}"
}

pub fn written(figure: Money, currency: Currency) -> Text { money(figure.units, currency) }

// A rate that isn't a whole number of cents says so, since it won't multiply out exactly.
pub fn rate(price: Price, currency: Currency) -> Text {
  is_exact = price.money.units * 1000 % price.per.units == 0
  "{if is_exact { "" } else { "≈" }}{money(price.rate(), currency)}"
}

pub fn unit_rate(price: Price, currency: Currency, unit: Str) -> Text {
  if unit.is_empty() { rate(price, currency) } else { "{rate(price, currency)} / {unit}" }
}

pub fn quantity(amount: Quantity) -> Text {
  whole = (amount.units / 1000).with_commas()
  var part = amount.units % 1000, places = 3
  if part == 0 { return whole }
  while part % 10 == 0 { (part, places) = (part / 10, places - 1) }
  "{whole}.{part.zero_pad(places)}"
}

pub fn percentage(share: Percent) -> Text { "{quantity(Quantity.units(share.units * 10))}%" }

// "50 each" would read as a price, so that unit is left off.
pub fn measure(amount: Quantity, unit: Str) -> Text {
  if unit.lower_ascii() is "" | "each" | "ea" {
    quantity(amount)
  } else {
    "{quantity(amount)} {unit}"
  }
}

pub fn range(range: Range, unit: Str) -> Text {
  "{quantity(range.low)} to {measure(range.high, unit)}"
}

// The size of a change. It's rounded up, so that a change said to be enough is never too small.
fn tenths_of_percent(estimate: Estimate, changed: Quantity) -> Int {
  spec change = (changed.units - estimate.units).abs()
  claim (result - 1) * estimate.units < change * 1000 <= result * estimate.units

  ((changed - estimate).abs().units * 1000).ceil_div(estimate.units)
}

pub fn percent(estimate: Estimate, changed: Quantity) -> Text {
  tenths = tenths_of_percent(estimate, changed)
  "{(tenths / 10).with_commas()}.{tenths % 10}%"
}

pub fn change(estimate: Estimate, changed: Quantity) -> Text {
  "{if changed < estimate { "−" } else { "+" }}{percent(estimate, changed)}"
}

// Cuts text short at the end of a word.
pub fn shortened(text: Str, longest: Size) -> Text {
  if text.size <= longest { text } else { "{text.first_bytes(longest).cut_last(' ').0}…" }
}

// Long descriptions often begin alike, so one is cut short only if it has a number to go by.
fn numbered(code: Str, description: Str) -> Text {
  if code.is_empty() { description } else { "{code} {shortened(description, longest_name)}" }
}

pub fn label(item: Item) -> Text { numbered(item.code, item.description) }

pub fn foot_label(row: Name) -> Text { numbered(row.code, row.description) }

// What to call an item in a sentence. It needs its number if its description is long, or if another
// item in the schedule has the same one.
pub fn name(item: Item, schedule: [Item]) -> Text {
  is_shared = schedule.any(it => it.description == item.description and it.code != item.code)
  if is_shared or item.description.size > longest_name { label(item) } else { item.description }
}

expect money(123_456_789, :dollar) == "$1,234,567.89"
expect money(-5, :euro) == "−€0.05"
expect [plain(123_456), plain(-5)] == ["1234.56", "-0.05"]
expect money(100_000, :pound) == "£1,000.00"
expect rate(Price { money: 100, per: 3 }, :dollar) == "≈$33.33"
expect rate(Price { money: 100, per: 4 }, :dollar) == "$25.00"
expect [quantity(1200), quantity(0.05), quantity(12.345)] == ["1,200", "0.05", "12.345"]
expect [percentage(10), percentage(2.5), percentage(0.25)] == ["10%", "2.5%", "0.25%"]
expect change(380, 450.82) == "+18.7%"
expect change(100, 50) == "−50.0%"
expect shortened("Northern Roads Ltd", 16) == "Northern Roads…"

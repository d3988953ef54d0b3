// Reads money and quantities as people type them. Anything doubtful is refused, and not guessed at.
import unicode
import ../rules/figures { Estimate, Hundredths, Money, Percent, Quantity, Thousandths }
import ../rules/tender { Currency }

// Why something that was typed or pasted can't be used, in a sentence for the person.
pub data Unreadable { why: Text }

// What bidders write in place of a price. None of them is a number, so each is a blank to settle.
const no_price: List<Text> = [
  "", "-", "–", "—", "n/a", "na", "nil", "incl", "incl.", "included", "tbc", "tba",
]

pub spec fn has_digit(text: [u8]) -> Bool { text.any(c => c.is_digit()) }

// Takes out the commas between thousands. It's none if one is misplaced, as a decimal comma is.
fn plain_digits(text: Str, places: Int) -> Text? {
  claim if result is not none { has_digit(text) }

  (whole, fraction) = text.cut('.')
  groups = whole.split(',').list()
  for at, group in groups {
    is_grouped = if at == 0 { 1 <= group.size <= 3 and group[0] != '0' } else { group.size == 3 }
    if groups.size > 1 and not is_grouped { return none }
  }

  (before, after) = (groups.join(""), fraction else "")
  digits = before + after
  if digits.is_empty() or after.size > places or not digits.bytes.all(c => c.is_digit()) {
    return none
  }

  "0{before}.{after.pad_end(places, fill: '0')}"
}

fn without_symbol(text: Str) -> Text {
  claim has_digit(result) == has_digit(text)

  for currency in Currency.all {
    if text.strip_prefix(currency.symbol) is some(rest) { return unicode.trim(rest) }
  }

  text
}

// It's none if there's no price there.
pub fn read_money(typed: Str) -> Money? {
  claim if unicode.trim(typed).is_empty() { succeeds and result is none }

  // No price is made up, not even a zero, and none that was written is passed over.
  claim if succeeds { (result is not none) == has_digit(typed) }

  text = without_symbol(unicode.trim(typed))
  if no_price.has(text.lower_ascii()) { return none }
  digits = plain_digits(text, 2) else fail Unreadable {
    why: "“{typed.trim()}” isn't a price. Write it like 1,234.50, with no sign.",
  }

  some(Money.of(Hundredths.read(digits) else fail too_large(text)) else fail too_large(text))
}

// It's none if there's no percentage there. The % sign is optional.
pub fn read_percent(typed: Str) -> Percent? {
  claim if succeeds { (result is not none) == has_digit(typed) }

  trimmed = unicode.trim(typed)
  text = unicode.trim(trimmed.strip_suffix("%") else trimmed)
  if no_price.has(text.lower_ascii()) { return none }
  refusal = Unreadable {
    why: "“{trimmed}” isn't a percentage that's below 100, with two decimals at most.",
  }

  digits = plain_digits(text, 2) else fail refusal
  some(Percent.of(Hundredths.read(digits) else fail refusal) else fail refusal)
}

pub const minus_signs: List<Text> = ["-", "−", "–"]

// A discount comes off however it's signed, so "-$140", "140-" and "$(140)" all lose their sign.
pub fn unsigned(typed: Str) -> Text {
  var text = without_symbol(unicode.trim(typed))
  if text.starts_with("(") and (text.ends_with(")") or text.ends_with(")%")) {
    text = unicode.trim(text.replace("(", "").replace(")", ""))
  }

  for minus in minus_signs {
    if (text.strip_prefix(minus) else text.strip_suffix(minus)) is some(rest) { return rest }
  }

  text
}

pub fn is_signed(typed: Str) -> Bool { unsigned(typed) != without_symbol(unicode.trim(typed)) }

pub fn read_quantity(typed: Str) -> Quantity {
  text = unicode.trim(typed)
  if text.is_empty() { fail Unreadable { why: "A quantity is needed." } }
  digits = plain_digits(text, 3)
    else fail Unreadable { why: "“{text}” isn't a quantity. Write it like 1,234.5, with no sign." }
  Quantity.of(Thousandths.read(digits) else fail too_large(text)) else fail too_large(text)
}

pub fn is_one(quantity: Str) -> Bool {
  (read_quantity(quantity) == 1) catch _ { false }
}

pub fn read_estimate(typed: Str) -> Estimate {
  Estimate.of(read_quantity(typed))
    else fail Unreadable { why: "A quantity can't be 0. Give a rate-only item a nominal one." }
}

// What may come between the digits of one number, somewhere in the world.
const digit_marks: List<Text> = [".", "'", " ", "\u{a0}", "\u{202f}"]

// Whether a cell holds a price or a plain number. That includes those that `read_money` refuses,
// such as a discount or a decimal comma, but not a reference such as "2.1.3" or "A12".
pub fn is_figure(cell: Str) -> Bool {
  var text: Text = unicode.trim(cell)
  if not text.bytes.any(c => c.is_digit()) { return false }
  if without_symbol(text) != text { return true }

  for currency in Currency.all { text = text.replace(currency.symbol, "") }
  text = text.replace("(", "").replace(")", "").replace("−", "-")
  text = unicode.trim(text.strip_prefix("-") else text.strip_prefix("+") else text)
  for mark in digit_marks { text = text.replace(mark, ",") }
  groups = text.split(',').list()
  groups.all(group => group.bytes.all(c => c.is_digit()))
    and (groups.size <= 2 or groups[1..groups.size - 1].all(group => group.size == 3))
}

fn too_large(text: Str) -> Unreadable { Unreadable { why: "“{text}” is too large." } }

// What the name of a sum, a markup, a discount or a tax says.
import unicode
import ./numbers { Unreadable, minus_signs }

// The text in lower case, with a space for every byte that isn't a letter, so nothing moves.
fn letters_and_spaces(text: Str) -> Text {
  text.lower_ascii().bytes.map(c => if c is 'a'..='z' { c } else { ' ' }).utf8_lossy()
}

pub fn words_in(text: Str) -> List<Text> {
  letters_and_spaces(text).words().list().map(word => Text(word))
}

// "Sub-total:" becomes "subtotal".
pub fn letters(text: Str) -> Text {
  text.lower_ascii().bytes.filter(c => c is 'a'..='z').utf8_lossy()
}

pub const grand_totals: List<Text> = [
  "grandtotal", "bidtotal", "totalbid", "tendertotal", "totaltender",
]

const sum_words: List<Text> = ["total", "totals", "subtotal", "subtotals", "forward", "forwarded"]

pub fn names_a_sum(name: Str) -> Bool {
  words_in(name).any(word => sum_words.has(word) or grand_totals.has(word))
}

pub fn names_a_discount(name: Str) -> Bool {
  words_in(name).any(word => word is "discount" | "discounts")
}

pub fn names_a_tax(name: Str) -> Bool {
  words = words_in(name) + words_in(name.replace(".", ""))
  words.any(word => word is "vat" | "gst" | "hst" | "pst" | "qst" | "tax" | "taxes")
}

// What follows one of these says what a row is taken on or includes, and not what it is.
const qualifiers: List<Text> = [
  "on", "before", "after", "excl", "exclude", "excludes", "excluded", "excluding", "exclusive",
  "incl", "include", "includes", "included", "including", "inclusive",
]

// Gives the part of the name that's before its first qualifier, and that qualifier.
pub fn cut_at_qualifier(name: Str) -> (Text, Text)? {
  qualifier = try words_in(name).first_where(word => qualifiers.has(word))
  before = " {letters_and_spaces(name)} ".cut_text(" {qualifier} ").0.size
  (name[..before], qualifier)
}

// Whether it has a word for a discount before any qualifier, or any word for a sum.
pub fn leads_with_discount(name: Str) -> Bool {
  telling = words_in(name).first_where(word => {
    names_a_discount(word) or names_a_sum(word) or qualifiers.has(word)
  })

  names_a_discount(telling else "")
}

// Whether it's just "Total" and then what's totalled, as "Total discount" and "Total GST/HST" are.
pub fn is_total_of_discount_or_tax(name: Str) -> Bool {
  words = words_in(without_percentage(name).replace(".", ""))
  words is ["total" | "totals", _, ..]
    and words[1..].all(word => names_a_discount(word) or names_a_tax(word))
}

// Splits off the number that the text ends with. It takes in all of "2,5" or "1/2", which are then
// refused, so that they aren't read as 5 or 2.
fn last_number(text: Str) -> (Text, Text)? {
  whole = unicode.trim(text)
  if not (whole.bytes.last()?.is_digit() else false) { return none }
  var start = whole.bytes.find_last_where(c => c is not '0'..='9' | '.' | ',' | '/' | '-') else -1
  start += 1

  // A mark in front is punctuation, unless it's the point of ".5".
  is_after_word = start > 0 and whole[start - 1] is 'a'..='z' | 'A'..='Z'
  while whole[start] is ',' | '/' | '-' or (whole[start] == '.' and is_after_word) { start += 1 }
  (whole[..start], whole[start..])
}

// The text around one % sign, as far as the sign on each side of it. `number` is the figure just in
// front of the sign, if there is one, and isn't part of `before`.
data PercentSign { before: Text, number: Text?, after: Text }

fn percent_signs(name: Str) -> List<PercentSign> {
  parts = name.split('%').list()
  List.filled_by(parts.size - 1, at => match last_number(parts[at]) {
    some((before, number)) => PercentSign { before, number, after: parts[at + 1] }
    none => PercentSign { before: parts[at], number: none, after: parts[at + 1] }
  })
}

pub fn percentages_in(name: Str) -> List<Text> {
  percent_signs(name).filter_map(sign => sign.number.map(number => "{number}%"))
}

pub fn percentage_in(name: Str) -> Text? {
  found = percentages_in(name)
  if found.any(it => it != found[0]) {
    fail Unreadable { why: "Its name has more than one percentage. Put the right one under Rate." }
  }

  found.first()
}

// So that "2½" is seen to be a figure, and a wide "％" to be that sign.
fn in_plain_signs(text: Str) -> Text { unicode.nfkc(text).replace("\u{2044}", "/") }

pub fn has_numeral(text: Str) -> Bool { in_plain_signs(text).bytes.any(c => c.is_digit()) }

// Whether it has the sign or the words for a percentage, with or without a figure.
pub fn mentions_percent(text: Str) -> Bool {
  spelled = words_in(text).join(" ")
  text.has('%')
    or text.contains("％")
    or spelled.contains("percent")
    or " {spelled} ".contains(" per cent ")
}

fn has_signed_percentage(name: Str) -> Bool {
  percent_signs(in_plain_signs(name)).any(sign => {
    sign.number is not none
      and minus_signs.any(minus => sign.before.ends_with(minus) or sign.after.starts_with(minus))
  })
}

const reduction_words: List<Text> = [
  "less", "rebate", "rebates", "deduct", "deducts", "deduction", "deductions", "reduction",
  "reductions",
]

// A markup is always added, so its name can't say that it comes off.
pub fn check_markup_name(name: Str) {
  hint: Text = match words_in(name).first_where(word => reduction_words.has(word)) {
    some(word) => "the word “{word}”"
    none if has_signed_percentage(name) => "the minus"
    none => return
  }

  fail Unreadable {
    why: "A markup is added, but this one's name says that it comes off. If it does, call it “Discount” and give it as one. If it's added, take {hint} out of its name.",
  }
}

// What's left hanging when the percentage is taken from "Bond @ 2%" or "Bond (at 2%)".
const lead_ins: List<Text> = ["@", "-", "–", ":", ",", "=", " at", " of"]

fn without_lead_in(text: Str) -> Text {
  trimmed = unicode.trim(text)
  for lead_in in lead_ins {
    if trimmed.strip_suffix(lead_in) is some(rest) { return rest }
  }

  if trimmed.strip_suffix("(at") is some(rest) { "{rest}(" } else { text }
}

pub fn without_percentage(name: Str) -> Text {
  signs = percent_signs(name)
  var kept = ""
  for sign in signs {
    keeps_sign = sign.number is none or sign.after.lower_ascii().starts_with(" of")
    kept.add(if keeps_sign { "{sign.before}%" } else { without_lead_in(sign.before) })
  }

  kept.add(signs.last()?.after else name)
  kept.replace("()", "").words().list().join(" ")
}

// Markups are matched by this, so that "Bond (%)" is the same as "BOND:".
pub fn markup_key(description: Str) -> Text {
  spaced = unicode.name_key(description).bytes.map(c => {
    if c < 128 and c is not 'a'..='z' | '0'..='9' { ' ' } else { c }
  })

  spaced.utf8_lossy().words().list().join(" ")
}

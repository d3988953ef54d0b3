// What the name of a sum, a markup, a discount or a tax says.
import unicode
import ./numbers { Unreadable, minus_signs }

pub fn words_in(text: Str) -> List<Text> {
  spaced = text.lower_ascii().bytes.map(c => if c is 'a'..='z' { c } else { ' ' }).utf8_lossy()
  spaced.split(' ').list().map(word => Text(word))
}

pub const grand_totals: List<Text> = [
  "grandtotal", "bidtotal", "totalbid", "tendertotal", "totaltender",
]

const sum_words: List<Text> = ["total", "totals", "subtotal", "subtotals", "forward", "forwarded"]

pub fn names_a_sum(name: Str) -> Bool {
  words_in(name).any(word => sum_words.has(word) or grand_totals.has(word))
}

pub fn names_a_discount(name: Str) -> Bool {
  words_in(name).any(word => word is "discount" | "discounts")
}

pub fn names_a_tax(name: Str) -> Bool {
  words = words_in(name) + words_in(name.replace(".", ""))
  words.any(word => word is "vat" | "gst" | "hst" | "pst" | "qst" | "tax" | "taxes")
}

// What follows one of these says what a row is taken on or includes, and not what it is.
const qualifiers: List<Text> = [
  "on", "before", "after", "excl", "exclude", "excludes", "excluded", "excluding", "exclusive",
  "incl", "include", "includes", "included", "including", "inclusive",
]

// Gives the part of the name that's before its first qualifier, and that qualifier.
pub fn cut_at_qualifier(name: Str) -> (Text, Text)? {
  var at = 0
  for word in words_in(name) {
    if qualifiers.has(word) { return (name[..at], word) }
    at += word.size + 1  // There's one byte between each word and the next, and some are empty.
  }

  none
}

// Whether it has a word for a discount before any qualifier, or any word for a sum.
pub fn leads_with_discount(name: Str) -> Bool {
  telling = words_in(name).first_where(word => {
    names_a_discount(word) or names_a_sum(word) or qualifiers.has(word)
  })

  names_a_discount(telling else "")
}

// Whether it's just "Total" and then what's totalled, as "Total discount" and "Total GST/HST" are.
pub fn is_total_of_discount_or_tax(name: Str) -> Bool {
  words = words_in(without_percentage(name).replace(".", "")).filter(word => not word.is_empty())
  words is ["total" | "totals", _, ..]
    and words[1..].all(word => names_a_discount(word) or names_a_tax(word))
}

// Splits off the number that the text ends with. It takes in all of "2,5" or "1/2", which are then
// refused, so that they aren't read as 5 or 2.
fn last_number(text: Str) -> (Text, Text)? {
  whole = unicode.trim(text)
  if not (whole.bytes.last()?.is_digit() else false) { return none }
  var start = whole.bytes.find_last_where(c => c is not '0'..='9' | '.' | ',' | '/' | '-') else -1
  start += 1

  // A mark in front is punctuation, unless it's the point of ".5".
  is_after_word = start > 0 and whole[start - 1] is 'a'..='z' | 'A'..='Z'
  while whole[start] is ',' | '/' | '-' or (whole[start] == '.' and is_after_word) { start += 1 }
  (whole[..start], whole[start..])
}

pub fn percentages_in(name: Str) -> List<Text> {
  parts = name.split('%').list()
  parts[..parts.size - 1].filter_map(part => last_number(part).map(((_, number)) => "{number}%"))
}

pub fn percentage_in(name: Str) -> Text? {
  found = percentages_in(name)
  if found.any(it => it != found[0]) {
    fail Unreadable { why: "Its name has more than one percentage. Put the right one under Rate." }
  }

  found.first()
}

// So that "2½" is seen to be a figure, and a wide "％" to be that sign.
fn in_plain_signs(text: Str) -> Text { unicode.nfkc(text).replace("\u{2044}", "/") }

pub fn has_numeral(text: Str) -> Bool { in_plain_signs(text).bytes.any(c => c.is_digit()) }

// Whether it has the sign or the words for a percentage, with or without a figure.
pub fn mentions_percent(text: Str) -> Bool {
  spelled = words_in(text).filter(word => not word.is_empty()).join(" ")
  text.has('%')
    or text.contains("％")
    or spelled.contains("percent")
    or " {spelled} ".contains(" per cent ")
}

fn has_signed_percentage(name: Str) -> Bool {
  parts = in_plain_signs(name).split('%').list()
  for at, part in parts[..parts.size - 1] {
    (before, _) = last_number(part) else continue
    if minus_signs.any(it => before.ends_with(it) or parts[at + 1].starts_with(it)) { return true }
  }

  false
}

const reduction_words: List<Text> = [
  "less", "rebate", "rebates", "deduct", "deducts", "deduction", "deductions", "reduction",
  "reductions",
]

// A markup is always added, so its name can't say that it comes off.
pub fn check_markup_name(name: Str) {
  hint: Text = match words_in(name).first_where(word => reduction_words.has(word)) {
    some(word) => "the word “{word}”"
    none if has_signed_percentage(name) => "the minus"
    none => return
  }

  fail Unreadable {
    why: "A markup is added, but this one's name says that it comes off. If it does, call it “Discount” and give it as one. If it's added, take {hint} out of its name.",
  }
}

// What's left hanging when the percentage is taken from "Bond @ 2%" or "Bond (at 2%)".
const lead_ins: List<Text> = ["@", "-", "–", ":", ",", "=", " at", " of"]

fn without_lead_in(text: Str) -> Text {
  trimmed = unicode.trim(text)
  for lead_in in lead_ins {
    if trimmed.strip_suffix(lead_in) is some(rest) { return rest }
  }

  if trimmed.strip_suffix("(at") is some(rest) { "{rest}(" } else { text }
}

pub fn without_percentage(name: Str) -> Text {
  parts = name.split('%').list()
  var kept = ""
  for at, part in parts[..parts.size - 1] {
    kept.add(match last_number(part) {
      none => "{part}%"
      some((before, _)) if parts[at + 1].lower_ascii().starts_with(" of") => "{before}%"
      some((before, _)) => without_lead_in(before)
    })
  }

  kept.add(parts[parts.size - 1])
  kept.replace("()", "").words().list().join(" ")
}

// Markups are matched by this, so that "Bond (%)" is the same as "BOND:".
pub fn name_key(description: Str) -> Text {
  spaced = unicode.name_key(description).bytes.map(c => {
    if c < 128 and c is not 'a'..='z' | '0'..='9' { ' ' } else { c }
  })

  spaced.utf8_lossy().words().list().join(" ")
}

// What the name of a markup, a discount or a tax says.
import unicode
import ./numbers { Unreadable }

pub fn words_in(text: Str) -> List<Text> {
  spaced = text.lower_ascii().bytes.map(c => if c is 'a'..='z' { c } else { ' ' }).utf8_lossy()
  spaced.split(' ').list().map(word => Text(word))
}

pub fn names_a_discount(name: Str) -> Bool {
  words_in(name).any(word => word is "discount" | "discounts")
}

pub fn names_a_tax(name: Str) -> Bool {
  words = words_in(name) + words_in(name.replace(".", ""))
  words.any(word => word is "vat" | "gst" | "tax" | "taxes")
}

// Splits off the number that the text ends with. It takes in all of "2,5" or "1/2", which are then
// refused, so that they aren't read as 5 or 2.
fn last_number(text: Str) -> (Text, Text)? {
  whole = unicode.trim(text)
  if not (whole.bytes.last()?.is_digit() else false) { return none }
  var start = whole.bytes.find_last_where(c => c is not '0'..='9' | '.' | ',' | '/' | '-') else -1
  start += 1

  // A mark in front is punctuation, unless it's the point of ".5".
  is_after_word = start > 0 and whole[start - 1] is 'a'..='z' | 'A'..='Z'
  while whole[start] is ',' | '/' | '-' or (whole[start] == '.' and is_after_word) { start += 1 }
  (whole[..start], whole[start..])
}

pub fn percentages_in(name: Str) -> List<Text> {
  parts = name.split('%').list()
  parts[..parts.size - 1].filter_map(part => last_number(part).map(((_, number)) => "{number}%"))
}

pub fn percentage_in(name: Str) -> Text? {
  found = percentages_in(name)
  if found.any(it => it != found[0]) {
    fail Unreadable { why: "Its name has more than one percentage. Put the right one under Rate." }
  }

  found.first()
}

// What's left hanging when the percentage is taken from "Bond @ 2%" or "Bond (at 2%)".
const lead_ins: List<Text> = ["@", "-", "–", ":", ",", "=", " at", " of"]

fn without_lead_in(text: Str) -> Text {
  trimmed = unicode.trim(text)
  for lead_in in lead_ins {
    if trimmed.strip_suffix(lead_in) is some(rest) { return rest }
  }

  if trimmed.strip_suffix("(at") is some(rest) { "{rest}(" } else { text }
}

pub fn without_percentage(name: Str) -> Text {
  parts = name.split('%').list()
  var kept = ""
  for at, part in parts[..parts.size - 1] {
    kept.add(match last_number(part) {
      none => "{part}%"
      some((before, _)) if parts[at + 1].lower_ascii().starts_with(" of") => "{before}%"
      some((before, _)) => without_lead_in(before)
    })
  }

  kept.add(parts[parts.size - 1])
  kept.replace("()", "").words().list().join(" ")
}

// Markups are matched by this, so that "Bond (%)" is the same as "BOND:".
pub fn name_key(description: Str) -> Text {
  spaced = unicode.name_key(description).bytes.map(c => {
    if c < 128 and c is not 'a'..='z' | '0'..='9' { ' ' } else { c }
  })

  spaced.utf8_lossy().words().list().join(" ")
}

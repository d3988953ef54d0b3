// What an item's unit says about how its quantity can change.
import unicode
import ./figures { Estimate }

const lump_units: List<Text> = ["ls", "lumpsum", "lump", "sum", "item", "lot", "job"]
const counted_units: List<Text> = ["ea", "each", "no", "nr", "number", "pc", "piece", "item"]
const punctuation: List<Text> = [".", " ", "\u{a0}", "/", "-"]

// The same key for the usual spellings of a unit, such as "m3" and "M³", or "L.S." and "LS".
pub fn unit_key(unit: Str) -> Text {
  var key = unicode.name_key(unit).replace("²", "2").replace("³", "3")
  for mark in punctuation { key = key.replace(mark, "") }
  key
}

// The least that a quantity can change by. It's none for a lump sum, which isn't remeasured.
pub fn step(unit: Str, quantity: Estimate) -> Estimate? {
  key = unit_key(unit)
  if lump_units.has(key) and quantity == 1 { return none }
  if counted_units.has(key.strip_suffix("s") else key) and quantity % 1 == 0 { return 1 }
  if quantity % 0.01 == 0 { 0.01 } else { 0.001 }
}

// A lump sum is one "LS", "sum", "item" or the like. Four "item" are things that are counted.
pub fn is_lump_sum(unit: Str, quantity: Estimate) -> Bool { step(unit, quantity) is none }

expect is_lump_sum("Item", 1) and not is_lump_sum("Item", 4) and not is_lump_sum("m", 1)
expect step("L.S.", 1) is none
expect step("Each", 6) == some(1)
expect step("item", 4) == some(1)
expect step("m³", 400) == some(0.01)
expect step("t", 12.345) == some(0.001)
expect step("L/S", 1) is none
expect step("Nos.", 6) == some(1)

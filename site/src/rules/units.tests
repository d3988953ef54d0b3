test "a unit is the same however it's punctuated" {
  mark = each("", " ", ".", ". ", "/", "-", "\u{a0}")
  (first, second) = each(("L", "S"), ("l", "s."), ("Lump", "Sum"))
  expect step("{first}{mark}{second}", 1) is none
  expect unit_key("{first}{mark}{second}") == unit_key(first + second)
}

test "things that are counted move in whole units, in the singular or the plural" {
  expect step(each("No", "Nr", "Pc", "Piece", "Number") + each("", ".", "s", "s."), 6) == some(1)
}

test without_percentage {
  "Contingency 10%"               => "Contingency"
  "Contingency (10 %)"            => "Contingency"
  "Contingency (at 2.5%)"         => "Contingency"
  "Contingency @ 10% on all work" => "Contingency on all work"
  "Contingency - 10%"             => "Contingency"
  "10% contingency"               => "contingency"
  "Contingency (10% of subtotal)" => "Contingency (% of subtotal)"
  "Stage 2 bond (%)"              => "Stage 2 bond (%)"
}

test "a name's percentage is the whole of the number before its sign" {
  names = ["Bond 2.25%", "Bond .5 %", "Bond approx.5%", "Bond-5%", "Bond 2,5%", "Stage 2 (%)"]
  expect names.flat_map(name => percentages_in(name)) == ["2.25%", ".5%", "5%", "5%", "2,5%"]
  expect percentage_in("Overheads 10% and profit 5%") fails Unreadable { .. }
}

test "only a whole word makes a discount or a tax" {
  expect names_a_discount("Less: DISCOUNT") and not names_a_discount("Discounted fill")
  expect names_a_tax(each("VAT@20%", "V.A.T.", "Add GST", "Sales taxes"))
  expect not names_a_tax(each("Excavation", "Taxiway"))
}

test "no name makes it panic" (name: Text, mark: Text) {
  _ = markup_key(without_percentage("{name}{mark}5%{name}"))
}

test "a name is cut at the first qualifier that's a whole word" {
  expect words_in(" Sub-total (excl. VAT)") == ["sub", "total", "excl", "vat"]
  expect cut_at_qualifier("Façade bond, ON total after tax") == some(("Façade bond, ", "on"))
  expect cut_at_qualifier("Before tax") == some(("", "before"))
  expect cut_at_qualifier("Oncosts") is none
}

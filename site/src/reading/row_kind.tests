// The row is written as it would be in a bid.
fn cells_of(row: Str) -> Cells {
  [code, description, unit, quantity, rate, amount] =
    row.split(',').list() else panic("a row has six cells")
  Cells { code, description, unit, quantity, rate, amount }
}

fn kind_of_row(row: Str) -> RowKind { kind_of(cells_of(row)) }

test kind_of_row {
  ",Discount 10%,,,nil,"          => :heading
  ",Total after discount,,,,5"    => :sum
  ",Total after discount,,,,-5"   => :discount
  ",Bond (10% of total),,,,5"     => :markup
  "3,Bond,%,,,"                   => :markup
  ",VAT,,20%,,5"                  => :tax
  "3,Landfill tax,t,2,50,100"     => :item
  "3,Overheads 20%,sum,1,260,260" => :item
  ",Total,,110,,1300"             => :item
}

test "before its qualifier, a row still has the percentage that comes after it" {
  expect kind_before_qualifier(cells_of(",Bond on total 10%,,,,5")) == some((:markup, "on"))
  expect kind_before_qualifier(cells_of(",Bond 10%,,,,5")) is none
}

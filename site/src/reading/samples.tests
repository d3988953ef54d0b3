// Two small bids and their schedule, for tests to vary. Ash comes to 1,300 and Birch to 1,400.
import ../rules/tender { Pair }
import ./pasted { Pasted }
import ./row { Content }
import ./sheet { read_sheet }

pub const headings = "Item,Description,Unit,Quantity,Rate,Amount\n"
pub const ash = headings + "1,Dig,m3,100,10,1000\n2,Rock,m3,10,30,300\n"
pub const birch = headings + "1,Dig,m3,100,12,1200\n2,Rock,m3,10,20,200\n"
pub const schedule = "Item,Description,Unit,Quantity\n1,Dig,m3,100\n2,Rock,m3,10\n"

// Feet for Ash and for Birch that have the same rows in different orders.
pub const discount_first = ",Discount,,,,50\n3,Bond,%,,2.25,28.13"
pub const discount_last = "3,Bond,%,,2.25,31.50\n,Discount,,,,150"

pub fn from_ash_and_birch(a: Str, b: Str, council: Str = "") -> Pasted {
  Pasted { names: Pair { a: "Ash", b: "Birch" }, bids: Pair { a, b }, schedule: council }
}

// Each has just these rows below its headings. There's no schedule unless it has some.
pub fn with_only(a: Str, b: Str, council: Str? = none) -> Pasted {
  from_ash_and_birch(headings + a, headings + b, council: council.map(it => headings + it) else "")
}

// Each has these rows below its usual items. There's no schedule unless it has some.
pub fn with_added(a: Str, b: Str, council: Str? = none) -> Pasted {
  from_ash_and_birch(ash + a, birch + b, council: council.map(it => schedule + it) else "")
}

// What each of these rows is read as, below Ash's items.
pub fn contents(rows: Str) -> List<Content> {
  read_sheet(ash + rows).foot.rows.map(it => it.content)
}

pub const no_refusal = "It was read."

// Why the import is refused.
pub fn refusal(form: Pasted) -> Text {
  _ = form.read(:dollar) catch e { return e.why }
  no_refusal
}

// Why a bid is refused by itself, before it's lined up with another.
pub fn bid_refusal(bid: Str) -> Text {
  _ = read_sheet(bid) catch e { return e.why }
  no_refusal
}

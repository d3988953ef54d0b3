// Two small bids and their schedule, for tests to vary. Ash comes to 1,300 and Birch to 1,400.
import ../rules/tender { Pair }
import ./pasted { Pasted }

pub const headings = "Item,Description,Unit,Quantity,Rate,Amount\n"
pub const ash = headings + "1,Dig,m3,100,10,1000\n2,Rock,m3,10,30,300\n"
pub const birch = headings + "1,Dig,m3,100,12,1200\n2,Rock,m3,10,20,200\n"
pub const schedule = "Item,Description,Unit,Quantity\n1,Dig,m3,100\n2,Rock,m3,10\n"

pub fn from_ash_and_birch(a: Str, b: Str, council: Str = "") -> Pasted {
  Pasted { names: Pair { a: "Ash", b: "Birch" }, bids: Pair { a, b }, schedule: council }
}

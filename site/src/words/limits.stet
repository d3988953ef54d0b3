// The limit on markups, in words. The build fails if `max_markups` outgrows these lists.
import ../rules/tender { max_markups }

const counts: List<Text> = ["no", "one", "two", "three", "four", "five", "six"]
const ordinals: List<Text> = ["first", "second", "third", "fourth", "fifth", "sixth", "seventh"]

pub const markup_limit = "A tender can have only {counts[max_markups]} markups."

// What to say of a row that there's no room for.
pub const one_markup_too_many =
  "the tender's {ordinals[max_markups]} markup. It can have {counts[max_markups]}."

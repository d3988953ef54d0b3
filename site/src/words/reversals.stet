// The ways that the low bid can lose, in sentences.
import ../rules/reversals { Reversal }
import ../rules/tender { Tender }
import ./verdict

pub fn title(reversal: Reversal) -> Str {
  match reversal.way {
    :one_item(_) => "One item alone"
    :drift(_) => "A little of everything"
    :fewest_items => "The fewest surprises"
    :worst_case => "The worst case"
  }
}

pub fn summary(tender: Tender, reversal: Reversal) -> Text {
  match reversal.way {
    :one_item(found) => {
      place = match tender.items[found.at].range {
        some(range) if range.holds(found.quantity) => "which is inside the panel's range"
        some(_) => "which is outside the panel's range"
        none => "and has no range yet"
      }

      "{verdict.movement(tender, found)}, {place}."
    }
    :drift(percent) => "Each doubtful quantity goes about {percent}% of the way to its bad end."
    :fewest_items => {
      count = reversal.outcome.scenario.size
      "Just {count.with_noun("quantity reaches its bad end", "quantities reach their bad ends")}."
    }
    :worst_case => "Every range ends up against the low bid."
  }
}

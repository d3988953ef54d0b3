import ../rules/helpers { rated, tender_of }
import ../rules/tender { Item }

const trench = "Excavate trench in ordinary soil for 450 mm pipe"
const descriptions: List<Text> = ["Rock", "Fill", "{trench}, 1 m deep", "{trench}, 2 m deep"]

test "items that differ in number or description are never called the same" {
  codes = each(("", ""), ("A1", "B1"), ("", "B1"))
  (one, other) = (
    Item { ..rated(10, 5, 6), code: codes.0, description: each(descriptions) },
    Item { ..rated(10, 5, 6), code: codes.1, description: each(descriptions) },
  )
  if one == other { return }

  tender = tender_of([one, other])
  moved = [0, 1].map(at => BreakEven { at, estimate: 10, last_safe: 19, quantity: 20 })
  expect movement(tender, moved[0]) != movement(tender, moved[1])
  expect scenario(tender, Map.of([0], at => (at, 20)))
    != scenario(tender, Map.of([1], at => (at, 20)))

  // Settle and the letters use this.
  expect format.label(one) != format.label(other)
}

// The items that can be charted, with the change that each needs to reverse the ranking.
import text_search
import ../desk
import ../rules/comparison { Line }
import ../rules/tender { Tender }
import ../trial
import ../words/format

// A list that's longer than this gets a search field.
const short_list = 15

pub view ItemList(lines: List<Line>, charted: Int) {
  var search = ""
  live shown = lines.filter(line => lines.size <= short_list or matches(line, desk.tender, @search))

  <section class="items">
    <h2>"Change needed for the low bid to lose"</h2>
    if lines.size > short_list {
      <input
        type="search"
        aria-label="Find an item"
        placeholder="Find an item"
        value={edit @search}
      />
    }
    if @shown.is_empty() { <p class="muted">"No item matches."</p> }
    <ul>
      for line in @shown {
        <ItemChoice line={line} is_charted={line.at == charted}/>
      }
    </ul>
  </section>
}

fn matches(line: Line, tender: Tender, search: Str) -> Bool {
  item = tender.items.get(line.at) else return false
  text_search.contains("{item.code} {item.description}", search.trim())
}

view ItemChoice(line: Line, is_charted: Bool) {
  item = desk.tender.items.get(line.at) else return
  found = desk.break_evens.first_where(it => it.at == line.at)

  <li>
    <button
      class="plain"
      aria-label="Chart {format.label(item)}"
      aria-pressed={is_charted}
      on.click={trial.chart(line.at)}
    >
      <span class="item-name">{format.name(item, desk.tender.items)}</span>
      if found is some(point) {
        <span class="change" class.in-range={point.is_within(line.range)}>
          {format.change(point.estimate, point.quantity)}
        </span>
      } else {
        <span class="change muted">"None"</span>
      }
      <small>
        {format.measure(line.estimate, item.unit)}
        if line.range is some(range) { " · could be {format.range(range, "")}" }
      </small>
    </button>
  </li>
}

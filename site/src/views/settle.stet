// The panel chooses its policy, and settles each irregularity under it.
import icons { Icon }
import ../desk
import ../rules/findings {
  Finding, can_settle, flaw_of, reopen, settle_all_but_blanks, totals_under,
}
import ../rules/tender { BlankRule, Policy, Side, SlipRule }
import ../words/findings as words
import ../words/format
import ../words/verdict

pub view Settle() {
  <div class="settle">
    <PolicyForm/>
    <div class="agenda">
      <Irregularities/>
      <HighRates/>
    </div>
  </div>
}

view PolicyForm() {
  policy = desk.tender.policy

  <section class="policy panel stack">
    <hgroup>
      <h2>"One policy for both bids"</h2>
      <p>"Take it from the conditions of tender. Changing a rule reopens whatever it decided."</p>
    </hgroup>
    <fieldset>
      <legend>"When a rate and its amount disagree"</legend>
      for rule in SlipRule.all {
        <Rule
          group="slips"
          title={words.slip_rule(rule)}
          policy={Policy { ..policy, slips: rule }}
        />
      }
    </fieldset>
    <fieldset>
      <legend>"When an item is blank"</legend>
      for rule in [BlankRule.rival, :engineer, :included] {
        <Rule
          group="blanks"
          title={words.blank_rule(rule)}
          policy={Policy { ..policy, blanks: rule }}
        />
      }
    </fieldset>
  </section>
}

// `policy` is the one that choosing this rule would give.
view Rule(group: HtmlName, title: Str, policy: Policy) {
  live totals = totals_under(desk.tender, policy)

  <label class="rule">
    <input
      type="radio"
      name={group}
      aria-label={title}
      checked={desk.tender.policy == policy}
      on.change={desk.change(tender => tender.policy = policy)}
    />
    <span>
      {title}
      <small>
        if @totals is some(found) {
          "Once settled: {verdict.ranking(desk.tender, found)}"
        } else {
          "Leaves a blank without a price"
        }
      </small>
    </span>
  </label>
}

view Irregularities() {
  count = desk.findings.size
  unchecked = Side.all.filter(side => desk.tender.bidders.of(side).stated_total is none)

  <section class="stack">
    <header class="step-header">
      <hgroup>
        <h2>"Irregularities"</h2>
        <p role="status">
          if count == 0 and unchecked.is_empty() {
            "Every item is priced, and the arithmetic is right to the cent."
          } else if count == 0 {
            "Every item is priced, and each amount is right to the cent."
          } else {
            "{count - desk.open_count} of {count} settled. A blank has no price until it's settled."
          }
        </p>
      </hgroup>
      if desk.findings.count(it => not it.is_settled and not it.is_blank()) > 1 {
        <button on.click={desk.change(tender => settle_all_but_blanks(edit tender))}>
          "Settle all but blanks"
        </button>
      }
    </header>
    for side in unchecked {
      <p class="unchecked alert warning">
        "{desk.tender.name(side)}'s addition wasn't checked, since the page has no stated total for that bid. "
        "Enter it under “Names and totals”, in the Line up step."
      </p>
    }
    <ul class="cards">
      for finding in desk.findings key (finding.side, finding.place) {
        <Irregularity finding={finding}/>
      }
    </ul>
  </section>
}

// The second half of a double click would take back what the first had just done.
fn toggle(finding: Finding, click: PointerEvent) {
  if click.click_count > 1 { return }
  if finding.is_settled {
    desk.change(tender => reopen(edit tender, finding))
  } else {
    desk.settle(finding)
  }
}

view Irregularity(finding: Finding) {
  tender = desk.tender
  flaw = flaw_of(tender, finding)
  (name, subject) = (tender.name(finding.side), words.subject(tender, flaw))
  verb = if finding.is_settled { "Reopen" } else { "Settle" }

  <li class="finding panel side-{finding.side.name}" class.settled={finding.is_settled}>
    <div>
      <h3>
        {subject}
        if finding.is_settled {
          <span class="badge success"><Icon name={icons.check}/>"Settled"</span>
        }
      </h3>
      <p class="byline"><span class="bidder">{name}</span> " · {words.kind(finding)}"</p>
      <p class="problem">{words.problem(tender, flaw)}</p>
      <p class="remedy">{words.remedy(tender, finding)}</p>
    </div>
    <button
      class={if finding.is_settled { "ghost" } else { "primary" }}
      aria-label="{verb} {subject} for {name}"
      disabled={not can_settle(tender, finding)}
      on.click={toggle(finding, event)}
    >
      {verb}
    </button>
  </li>
}

view HighRates() {
  <section class="stack">
    <hgroup>
      <h2>"High rates on work likely to grow"</h2>
      <p>
        if desk.high_rates.is_empty() {
          "None was found. Giving quantities a range may bring some to light."
        } else {
          "These aren't errors, so they stand as bid. Each becomes a question for the bidder."
        }
      </p>
    </hgroup>
    <ul class="cards">
      for high in desk.high_rates key (high.at, high.side) {
        <li class="high-rate panel side-{high.side.name}">
          <div>
            <h3>{format.label(desk.tender.items[high.at])}</h3>
            <p class="byline"><span class="bidder">{desk.tender.name(high.side)}</span></p>
            <p class="problem">{words.high_rate(desk.tender, high)}</p>
          </div>
        </li>
      }
    </ul>
  </section>
}

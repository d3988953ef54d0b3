import test_tabs { css, open_tab }
import ./pages { go_to }

with test_tabs

test "every step fits a phone" {
  tab = open_tab("/")
  tab.resize(360, 740)
  for step in Step.all {
    go_to(tab, step.title)
    expect not tab.overflows_horizontally(css("html"))
    expect not tab.overflows_horizontally(css(".steps"))
  }
}

test "clicking and typing at random never breaks the page" {
  set_time_limit(120s)
  open_tab("/").run_random_steps(80)
}

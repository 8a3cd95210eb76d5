import test_tabs { css }
import ./page_helpers { draw, open_blank_card }

with test_tabs

test "nothing that someone presses at random breaks the page" {
  set_time_limit(120s)
  tab = open_blank_card()
  draw(tab, "Slow", (100.0, 375.0), (950.0, 375.0))
  tab.run_random_steps(60)
  expect tab.count(css("#card")) == 1
}

import test_tabs { css }
import ./page_helpers {
  click_at, counts, draw, new_card, open_blank_card, open_page, press_download, throw_at, tip,
  wetness,
}

with test_tabs

test "nothing that someone presses at random breaks the page" {
  set_time_limit(120s)
  tab = open_blank_card()
  draw(tab, "Slow", (100.0, 375.0), (950.0, 375.0))
  tab.run_random_steps(60)
  expect tab.count(css("#card")) == 1
}

test "the example in README.md runs as shown" {
  set_time_limit(120s)
  tab = open_page()
  new_card(tab, "Blank")
  for label in ["Slow glue", "Heart"] { tab.click(label) }
  click_at(tab, 525.0, 375.0)
  expect wetness(tab) == ["Slow: 6 throws left"]
  throw_at(tab, 525.0, 375.0, paper: "Cherry")
  expect wetness(tab) == ["Slow: 5 throws left"]
  tip(tab)
  expect counts(tab).0 > 100 and counts(tab).1 == 0
  tab.click("Save")
  expect press_download(tab).name == "confetti-card.png"
}

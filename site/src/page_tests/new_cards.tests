// The welcome card, and starting from a blank card or a pattern.
import test_tabs { css }
import ../page_helpers { all_fresh, counts, looks_wet, open_page, throw_at, wetness }

with test_tabs

test "a first visit finds a half-made card, where one click throws onto wet glue" {
  tab = open_page()
  (stuck, loose) = counts(tab)
  expect stuck > 1000 and loose == 0 and wetness(tab) == all_fresh
  throw_at(tab, 525.0, 560.0)
  expect counts(tab).0 > stuck + 200
}

test "a new card starts with just its pattern, and undo brings the old one back" {
  tab = open_page()
  before = counts(tab)
  tab.click("New card")
  tab.click("Cancel")
  expect counts(tab) == before

  tab.click("New card")
  tab.click("Cake")
  expect counts(tab) == (0, 0) and wetness(tab) == all_fresh and looks_wet(tab, 210.0, 660.0)
  tab.click("Undo")
  expect counts(tab) == before and not looks_wet(tab, 210.0, 660.0)
}

test "the dialog says whether the old card will be kept, and Undo can't reach it after a reload" {
  tab = open_page()
  tab.click("New card")
  expect tab.texts(css("dialog footer p"))
    == ["The card that you have now is untouched, so it won't be kept."]
  tab.click("Cancel")
  throw_at(tab, 525.0, 560.0)
  tab.click("New card")
  expect tab.texts(css("dialog footer p"))
    == ["The card that you have now will be kept in this browser, under Earlier cards."]
  tab.click("Blank")
  tab.reload()
  expect tab.is_disabled("Undo")
}

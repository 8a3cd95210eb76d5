// Showing a card being made again.
import test_tabs { becomes_true, wait }
import ../page_helpers {
  all_fresh, colors_along, counts, hint, is_chosen, looks_coated, open_page, open_tipped_card,
  saved_moves, throw_at, tip, wetness,
}

with test_tabs

test "a replay starts from a bare card, and ends with the same picture" {
  tab = open_tipped_card()
  (before, picture) = (counts(tab), colors_along(tab, "#picture", 330.0))
  tab.click("Replay")
  expect counts(tab) == (0, 0) and wetness(tab) == ["No wet glue"]
  wait(600ms)
  expect wetness(tab) == ["Medium: 3 throws left"]
  expect becomes_true(10s, () => tab.is_visible("Replay"))
  expect counts(tab) == before and colors_along(tab, "#picture", 330.0) == picture
}

test "a click on the card only stops a replay, and undo acts on the real card" {
  tab = open_tipped_card()
  before = counts(tab)
  tab.click("Replay")
  wait(1.2s)
  throw_at(tab, 500.0, 330.0)
  expect counts(tab) == before and wetness(tab) == ["Medium: 2 throws left"]

  tab.click("Replay")
  tab.click("Undo")
  wait(3s)
  expect counts(tab) == (before.0, 260 - before.0) and tab.is_visible("Replay")

  tab.click("Replay")
  tip(tab)
  expect counts(tab) == before and tab.is_visible("Replay")
}

test "a coat during a replay ends it, and goes on the real card" {
  tab = open_page()
  tab.click("Replay")
  wait(1s)
  tab.press("o")
  expect tab.is_visible("Replay") and saved_moves(tab).size == 35 and counts(tab) == (4983, 0)
  expect wetness(tab) == ["Slow: 6 throws left"] and looks_coated(tab, 20.0, 20.0)
  expect hint(tab) == "Click the card to throw, or drag to sweep the dots along."
  tab.click("Undo")
  expect wetness(tab) == all_fresh
}

test "a replay goes on through a change of color, and through a move that's refused" {
  tab = open_tipped_card()
  tab.click("Replay")
  tab.click("Mint card")
  tab.press("l")
  expect tab.is_visible("Stop") and counts(tab) == (0, 0) and is_chosen(tab, "Mint card")
}

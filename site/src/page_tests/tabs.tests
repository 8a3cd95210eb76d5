// Tabs share one card. The scripts test/tabs_*.py draw in one tab while another is busy.
import test_tabs { BrowserTab, open_tab, wait }
import ../page_helpers {
  all_fresh, click_at, counts, drag, draw, open_blank_card, open_page, open_tipped_card, sight_of,
  start_drag, throw_at, tip, wetness,
}

with test_tabs

test "two tabs work on the same card, and neither loses the other's moves" {
  first = open_blank_card()
  second = open_tab("/")
  draw(first, "Quick", (100.0, 200.0), (900.0, 200.0))
  wait(1s)
  draw(second, "Slow", (100.0, 500.0), (900.0, 500.0))
  wait(1s)
  expect wetness(first) == ["Quick: 1 throw left", "Slow: 6 throws left"]

  first.click("Undo")
  wait(1s)
  expect wetness(second) == ["Quick: 1 throw left"]
}

test "a move in one tab while the other is drawing, throwing or replaying loses neither's work" {
  set_time_limit(120s)
  first = open_tipped_card()
  second = open_page()
  first.click("Slow glue")
  second.click("Pinch")

  // One throws in the middle of the other's line, which then ends while those dots are in the air.
  start_drag(first, (100.0, 600.0), (900.0, 600.0))
  click_at(second, 500.0, 330.0)
  wait(300ms)
  first.pointer_up()
  wait(2.2s)
  expect wetness(first) == ["Medium: 1 throw left", "Slow: 6 throws left"]
  expect sight_of(first) == sight_of(second)

  first.click("Replay")
  wait(600ms)
  tip(second)
  expect first.is_visible("Replay") and counts(first).1 == 0
  expect sight_of(first) == sight_of(second)
}

test "a card that another tab replaces can be brought back, once that tab has gone" {
  set_time_limit(120s)
  first = open_tipped_card()
  before = sight_of(first)
  second = open_tab("/")
  second.click("New card")
  second.click("Blank")
  second.close()
  wait(1s)
  expect counts(first) == (0, 0) and first.is_enabled("Undo")
  first.click("Undo")
  expect sight_of(first) == before
}

test "a card that's been put aside can be brought back after another tab undoes a move" {
  set_time_limit(120s)
  first = open_tipped_card()
  before = sight_of(first)
  first.click("New card")
  first.click("Blank")
  drag(first, (100.0, 200.0), (900.0, 200.0))
  open_tab("/").click("Undo")
  wait(1s)
  expect wetness(first) == ["No wet glue"] and first.is_enabled("Undo")
  first.click("Undo")
  expect sight_of(first) == before
}

// A tab that still shows a blank card, since it hasn't been told that another has drawn hearts.
fn tab_that_missed_the_hearts() -> BrowserTab {
  tab = open_blank_card()
  tab.click("New card")
  tab.click("Hearts")
  hearts = tab.stored(:local, "card")
  tab.click("Undo")
  tab.store(:local, "card", hearts, is_heard: false)
  expect wetness(tab) == ["No wet glue"]
  tab
}

fn wetness_saved_after(clicks: [Str]) -> List<Text> {
  tab = tab_that_missed_the_hearts()
  for label in clicks { tab.click(label) }
  tab.reload()
  found = wetness(tab)
  tab.close()
  found
}

test "a tab that missed another's moves doesn't save over them" {
  set_time_limit(120s)
  expect wetness_saved_after(["Mint card"]) == all_fresh
  expect wetness_saved_after(["Undo"]) == all_fresh[1..]
  expect wetness_saved_after(["New card", "Blank", "Undo"]) == all_fresh

  tab = tab_that_missed_the_hearts()
  throw_at(tab, 500.0, 375.0, amount: "Pinch")
  expect wetness(tab) == ["Medium: 2 throws left", "Slow: 5 throws left"]
}

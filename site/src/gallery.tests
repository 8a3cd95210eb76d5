import test_tabs { BrowserTab, becomes_true, css, open_tab, role, wait }
import ./page_helpers {
  all_fresh, colors_along, counts, drag, listed, make_card_a, new_card, open_blank_card, saved_card,
  saved_moves, tab_to, throw_at, tip, wetness,
}
import ./project { Move }

with test_tabs

// The moves of each listed card, as choosing it gives them. Choosing from the end brings each to
// the front as the next is chosen, so the list ends as it began. The present card has to be blank.
fn moves_listed(tab: BrowserTab) -> List<List<Move>> {
  var found = List<List<Move>>()
  count = listed(tab)
  for _ in 0..count {
    new_card(tab, "Earlier card {count}")
    found.insert(0, saved_moves(tab))
    new_card(tab, "Blank")
  }

  found
}

test "a card that's put aside comes back exactly on a later visit, as one step of Undo" {
  set_time_limit(120s)
  tab = open_blank_card()
  make_card_a(tab)
  (card_a, before) = (saved_card(tab), counts(tab))
  (stuck, loose) = (colors_along(tab, "#picture", 300.0), colors_along(tab, "#loose", 340.0))
  new_card(tab, "Hearts")
  tab.click("Mint card")
  tab.reload()
  expect listed(tab) == 1

  new_card(tab, "Earlier card 1")
  expect saved_card(tab) == card_a and counts(tab) == before
  expect colors_along(tab, "#picture", 300.0) == stuck
    and colors_along(tab, "#loose", 340.0) == loose
  expect wetness(tab) == ["Slow: 5 throws left"]
  expect tab.attribute("Midnight card", "aria-pressed") == "true" and listed(tab) == 1

  tab.click("Replay")
  expect counts(tab) == (0, 0)
  wait(600ms)
  expect wetness(tab) == ["Slow: 6 throws left"]
  expect becomes_true(10s, () => tab.is_visible("Replay")) and counts(tab) == before

  tab.click("Undo")
  expect counts(tab) == (0, 0) and wetness(tab) == all_fresh
  expect tab.attribute("Midnight card", "aria-pressed") == "true" and listed(tab) == 1
}

test "the latest card is first, none is listed twice, and a chosen one stays as it was" {
  set_time_limit(120s)
  tab = open_blank_card()
  make_card_a(tab)
  a = saved_moves(tab)
  new_card(tab, "Blank")
  drag(tab, (200.0, 500.0), (850.0, 500.0))
  b = saved_moves(tab)
  new_card(tab, "Blank")
  expect moves_listed(tab) == [b, a]

  new_card(tab, "Earlier card 2")
  new_card(tab, "Blank")
  expect moves_listed(tab) == [a, b]

  new_card(tab, "Earlier card 1")
  tip(tab)
  new_card(tab, "Blank")
  expect moves_listed(tab) == [a + [:tip], a, b]
}

test "an untouched card isn't listed, but the welcome card is after one pinch" {
  tab = open_tab("/")
  tab.click("Kraft card")
  new_card(tab, "Cake")
  new_card(tab, "Blank")
  tab.click("New card")
  expect not tab.is_visible(role(:heading, "Earlier cards"))

  other = open_tab("/", browser: "other")
  other.set_frame_rate(5)
  other.click("Pinch")
  throw_at(other, 525.0, 560.0)
  new_card(other, "Blank")
  other.click("New card")
  expect other.is_visible(role(:heading, "Earlier cards")) and other.count(css(".earlier li")) == 1
}

test "Remove asks first, empties the list in every tab, and leaves the present card" {
  set_time_limit(120s)
  tab = open_blank_card()
  make_card_a(tab)
  (a, before) = (saved_moves(tab), counts(tab))
  new_card(tab, "Blank")
  new_card(tab, "Earlier card 1")
  second = open_tab("/")
  second.click("New card")

  tab.click("New card")
  tab.click("Remove earlier card 1")
  tab.click("Keep it")
  expect tab.count(css(".earlier li")) == 1 and second.count(css(".earlier li")) == 1

  tab.click("Remove earlier card 1")
  tab.click("Remove it")
  expect not tab.is_visible(role(:heading, "Earlier cards"))
  expect becomes_true(2s, () => not second.is_visible(role(:heading, "Earlier cards")))
  expect saved_moves(tab) == a
  tab.reload()
  expect listed(tab) == 0 and counts(tab) == before
}

// Puts aside a card that has one level line, and gives its moves.
fn put_aside_a_line(tab: BrowserTab, y: F64) -> List<Move> {
  drag(tab, (200.0, y), (850.0, y))
  moves = saved_moves(tab)
  new_card(tab, "Blank")
  moves
}

test "Remove takes the card that it asked about, though another tab has reordered the list" {
  set_time_limit(120s)
  tab = open_blank_card()
  kept = put_aside_a_line(tab, 100.0)
  _ = put_aside_a_line(tab, 200.0)
  tab.click("New card")
  tab.click("Remove earlier card 1")

  second = open_tab("/")
  second.click("Slow glue")
  latest = put_aside_a_line(second, 300.0)
  wait(1s)
  tab.click("Remove it")
  tab.click("Cancel")
  expect moves_listed(tab) == [latest, kept]
}

test "the keyboard can remove one earlier card and choose another" {
  set_time_limit(120s)
  tab = open_blank_card()
  first = put_aside_a_line(tab, 100.0)
  _ = put_aside_a_line(tab, 200.0)
  tab.press_in("New card", "enter")
  for target in ["Remove earlier card 1", "Remove it", "Earlier card 1"] {
    tab_to(tab, target)
    tab.press("enter")
  }

  expect saved_moves(tab) == first and listed(tab) == 1
}

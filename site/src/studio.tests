import test_tabs { BrowserTab, becomes_true, open_blank_tab, open_tab, wait }
import ./helpers { at }
import ./page_helpers {
  Sight, all_fresh, click_at, colors_along, counts, drag, draw, looks_wet, open_blank_card,
  open_page, saved_moves, sight_of, start_drag, store_moves, throw_at, wetness,
}
import ./piping { Piping }

with test_tabs

test "a reload brings back the same dots and wetness, and can still be undone" {
  tab = open_blank_card()
  tab.click("Kraft card")
  draw(tab, "Medium", (100.0, 330.0), (950.0, 330.0))
  throw_at(tab, 500.0, 375.0, paper: "Violet")
  throw_at(tab, 500.0, 300.0)
  tab.click("Undo")
  (before, picture) = (counts(tab), colors_along(tab, "#picture", 330.0))

  tab.reload()
  expect counts(tab) == before and colors_along(tab, "#picture", 330.0) == picture
  expect wetness(tab) == ["Medium: 2 throws left"]
  expect tab.attribute("Kraft card", "aria-pressed") == "true"
  tab.click("Undo")
  expect counts(tab) == (0, 0) and wetness(tab) == ["Medium: 3 throws left"]
}

fn expect_reload_to_keep(tab: BrowserTab, unlike: Sight) {
  before = sight_of(tab)
  expect before != unlike
  tab.reload()
  expect sight_of(tab) == before
}

test "a reload straight after a redo, a tip or a new card brings back that card" {
  set_time_limit(120s)
  tab = small_card()
  for _ in 0..2 { tab.click("Undo") }
  unthrown = sight_of(tab)
  tab.click("Redo")
  expect_reload_to_keep(tab, unthrown)

  untipped = sight_of(tab)
  page_helpers.tip(tab)
  expect_reload_to_keep(tab, untipped)

  tipped = sight_of(tab)
  tab.click("New card")
  tab.click("Cake")
  expect_reload_to_keep(tab, tipped)
}

test "a card with more moves than Undo can reach keeps them all" {
  set_time_limit(120s)
  moves = List.filled_by(700, i => Move.glue(Piping {
    glue: :slow,
    nozzle: :fine,
    paths: [[at(100 + i, 100)]],
  }))

  tab = open_blank_tab()
  store_moves(tab, moves)
  tab.visit("/")
  draw(tab, "Quick", (100.0, 330.0), (950.0, 330.0))
  expect saved_moves(tab).size == 701 and saved_moves(tab).starts_with(moves)

  tab.reload()
  expect looks_wet(tab, 100.0, 100.0) and looks_wet(tab, 500.0, 330.0)
  for _ in 0..2 { tab.click("Undo") }
  expect saved_moves(tab) == moves[..699]
}

test "two tabs work on the same card, and neither loses the other's moves" {
  first = open_blank_card()
  second = open_tab("/")
  draw(first, "Quick", (100.0, 200.0), (900.0, 200.0))
  wait(1s)
  draw(second, "Slow", (100.0, 500.0), (900.0, 500.0))
  wait(1s)
  expect wetness(first) == ["Quick: 1 throw left", "Slow: 6 throws left"]

  first.click("Undo")
  wait(1s)
  expect wetness(second) == ["Quick: 1 throw left"]
}

test "a move in one tab while the other is drawing, throwing or replaying loses neither's work" {
  set_time_limit(120s)
  first = small_card()
  second = open_page()
  first.click("Slow glue")
  second.click("Pinch")

  // One throws in the middle of the other's line, which then ends while those dots are in the air.
  start_drag(first, (100.0, 600.0), (900.0, 600.0))
  click_at(second, 500.0, 330.0)
  wait(300ms)
  first.pointer_up()
  wait(2.2s)
  expect wetness(first) == ["Medium: 1 throw left", "Slow: 6 throws left"]
  expect sight_of(first) == sight_of(second)

  first.click("Replay")
  wait(600ms)
  page_helpers.tip(second)
  expect first.is_visible("Replay") and counts(first).1 == 0
  expect sight_of(first) == sight_of(second)
}

test "a card that another tab replaces can be brought back, once that tab has gone" {
  set_time_limit(120s)
  first = small_card()
  before = sight_of(first)
  second = open_tab("/")
  second.click("New card")
  second.click("Blank")
  second.close()
  wait(1s)
  expect counts(first) == (0, 0) and first.is_enabled("Undo")
  first.click("Undo")
  expect sight_of(first) == before
}

test "a card that's been put aside can be brought back after another tab undoes a move" {
  set_time_limit(120s)
  first = small_card()
  before = sight_of(first)
  first.click("New card")
  first.click("Blank")
  drag(first, (100.0, 200.0), (900.0, 200.0))
  open_tab("/").click("Undo")
  wait(1s)
  expect wetness(first) == ["No wet glue"] and first.is_enabled("Undo")
  first.click("Undo")
  expect sight_of(first) == before
}

// A tab that still shows a blank card, since it hasn't been told that another has drawn hearts.
fn tab_that_missed_the_hearts() -> BrowserTab {
  tab = open_blank_card()
  tab.click("New card")
  tab.click("Hearts")
  hearts = tab.stored(:local, "card")
  tab.click("Undo")
  tab.store(:local, "card", hearts, is_heard: false)
  expect wetness(tab) == ["No wet glue"]
  tab
}

fn wetness_saved_after(clicks: [Str]) -> List<Text> {
  tab = tab_that_missed_the_hearts()
  for label in clicks { tab.click(label) }
  tab.reload()
  found = wetness(tab)
  tab.close()
  found
}

test "a tab that missed another's moves doesn't save over them" {
  set_time_limit(120s)
  expect wetness_saved_after(["Mint card"]) == all_fresh
  expect wetness_saved_after(["Undo"]) == all_fresh[1..]
  expect wetness_saved_after(["New card", "Blank", "Undo"]) == all_fresh

  tab = tab_that_missed_the_hearts()
  throw_at(tab, 500.0, 375.0, amount: "Pinch")
  expect wetness(tab) == ["Medium: 2 throws left", "Slow: 5 throws left"]
}

test "a saved card that can't be read gives the welcome card" {
  tab = open_blank_tab()
  empty_hand = `{"from":{"x":1,"y":1},"to":{"x":1,"y":1},"amount":"pinch","papers":[],"seed":1}`
  tab.store(:local, "card", `{"stock":"mint","moves":[{"throw":` + empty_hand + "}]}")
  tab.visit("/")
  expect counts(tab).0 > 1000
}

test "the card still works when storage is full" {
  tab = open_blank_card()
  tab.set_storage_full(true)
  tab.click("Mint card")
  drag(tab, (100.0, 200.0), (900.0, 200.0))
  expect looks_wet(tab, 500.0, 200.0) and tab.attribute("Mint card", "aria-pressed") == "true"

  // Moves that couldn't be saved are kept, and are saved with the first one that can be.
  draw(tab, "Quick", (100.0, 400.0), (900.0, 400.0))
  tab.set_storage_full(false)
  draw(tab, "Medium", (100.0, 600.0), (900.0, 600.0))
  tab.reload()
  expect wetness(tab) == all_fresh and tab.attribute("Mint card", "aria-pressed") == "true"
}

fn small_card() -> BrowserTab {
  tab = open_blank_card()
  expect tab.is_disabled("Replay")
  draw(tab, "Medium", (100.0, 330.0), (950.0, 330.0))
  throw_at(tab, 500.0, 330.0, amount: "Pinch")
  page_helpers.tip(tab)
  tab
}

test "a replay starts from a bare card, and ends with the same picture" {
  tab = small_card()
  (before, picture) = (counts(tab), colors_along(tab, "#picture", 330.0))
  tab.click("Replay")
  expect counts(tab) == (0, 0) and wetness(tab) == ["No wet glue"]
  wait(600ms)
  expect wetness(tab) == ["Medium: 3 throws left"]
  expect becomes_true(10s, () => tab.is_visible("Replay"))
  expect counts(tab) == before and colors_along(tab, "#picture", 330.0) == picture
}

test "a click on the card only stops a replay, and undo acts on the real card" {
  tab = small_card()
  before = counts(tab)
  tab.click("Replay")
  wait(1.2s)
  throw_at(tab, 500.0, 330.0)
  expect counts(tab) == before and wetness(tab) == ["Medium: 2 throws left"]

  tab.click("Replay")
  tab.click("Undo")
  wait(3s)
  expect counts(tab) == (before.0, 260 - before.0) and tab.is_visible("Replay")

  tab.click("Replay")
  page_helpers.tip(tab)
  expect counts(tab) == before and tab.is_visible("Replay")
}

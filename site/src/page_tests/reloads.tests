// What a later visit finds of the present card.
import test_tabs { BrowserTab, open_blank_tab }
import ../helpers { at }
import ../page_helpers {
  Sight, all_fresh, colors_along, counts, drag, draw, is_chosen, looks_wet, open_blank_card,
  open_tipped_card, saved_moves, sight_of, store_moves, throw_at, tip, wetness,
}
import ../piping { Piping }
import ../project { Move }

with test_tabs

test "a reload brings back the same dots and wetness, and can still be undone" {
  tab = open_blank_card()
  tab.click("Kraft card")
  draw(tab, "Medium", (100.0, 330.0), (950.0, 330.0))
  throw_at(tab, 500.0, 375.0, paper: "Violet")
  throw_at(tab, 500.0, 300.0)
  tab.click("Undo")
  (before, picture) = (counts(tab), colors_along(tab, "#picture", 330.0))

  tab.reload()
  expect counts(tab) == before and colors_along(tab, "#picture", 330.0) == picture
  expect wetness(tab) == ["Medium: 2 throws left"]
  expect is_chosen(tab, "Kraft card")
  tab.click("Undo")
  expect counts(tab) == (0, 0) and wetness(tab) == ["Medium: 3 throws left"]
}

fn expect_reload_to_keep(tab: BrowserTab, unlike: Sight) {
  before = sight_of(tab)
  expect before != unlike
  tab.reload()
  expect sight_of(tab) == before
}

test "a reload straight after a redo, a tip or a new card brings back that card" {
  set_time_limit(120s)
  tab = open_tipped_card()
  for _ in 0..2 { tab.click("Undo") }
  unthrown = sight_of(tab)
  tab.click("Redo")
  expect_reload_to_keep(tab, unthrown)

  untipped = sight_of(tab)
  tip(tab)
  expect_reload_to_keep(tab, untipped)

  tipped = sight_of(tab)
  tab.click("New card")
  tab.click("Cake")
  expect_reload_to_keep(tab, tipped)
}

test "a card with more moves than Undo can reach keeps them all" {
  set_time_limit(120s)
  moves = List.filled_by(700, i => Move.glue(Piping {
    glue: :slow,
    nozzle: :fine,
    paths: [[at(100 + i, 100)]],
  }))

  tab = open_blank_tab()
  store_moves(tab, moves)
  tab.visit("/")
  draw(tab, "Quick", (100.0, 330.0), (950.0, 330.0))
  expect saved_moves(tab).size == 701 and saved_moves(tab).starts_with(moves)

  tab.reload()
  expect looks_wet(tab, 100.0, 100.0) and looks_wet(tab, 500.0, 330.0)
  for _ in 0..2 { tab.click("Undo") }
  expect saved_moves(tab) == moves[..699]
}

test "a saved card that can't be read gives the welcome card" {
  tab = open_blank_tab()
  empty_hand = `{"from":{"x":1,"y":1},"to":{"x":1,"y":1},"amount":"pinch","papers":[],"seed":1}`
  tab.store(:local, "card", `{"stock":"mint","moves":[{"throw":` + empty_hand + "}]}")
  tab.visit("/")
  expect counts(tab).0 > 1000
}

test "the card still works when storage is full" {
  tab = open_blank_card()
  tab.set_storage_full(true)
  tab.click("Mint card")
  drag(tab, (100.0, 200.0), (900.0, 200.0))
  expect looks_wet(tab, 500.0, 200.0) and is_chosen(tab, "Mint card")

  // Moves that couldn't be saved are kept, and are saved with the first one that can be.
  draw(tab, "Quick", (100.0, 400.0), (900.0, 400.0))
  tab.set_storage_full(false)
  draw(tab, "Medium", (100.0, 600.0), (900.0, 600.0))
  tab.reload()
  expect wetness(tab) == all_fresh and is_chosen(tab, "Mint card")
}

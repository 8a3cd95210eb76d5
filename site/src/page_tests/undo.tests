// Undo and Redo.
import test_tabs
import ../page_helpers {
  colors_along, counts, draw, is_chosen, looks_wet, open_blank_card, throw_at, tip, wetness,
}

with test_tabs

test "a line can be undone and redone" {
  tab = open_blank_card()
  draw(tab, "Slow", (200.0, 300.0), (800.0, 300.0))
  expect looks_wet(tab, 500.0, 300.0) and tab.is_disabled("Redo")
  tab.click("Undo")
  expect not looks_wet(tab, 500.0, 300.0)
  tab.click("Redo")
  expect looks_wet(tab, 500.0, 300.0)
}

test "undo brings back the loose dots, and then the wet glue" {
  tab = open_blank_card()
  draw(tab, "Quick", (100.0, 330.0), (950.0, 330.0))
  throw_at(tab, 500.0, 375.0, paper: "Cherry")
  (before, mess) = (counts(tab), colors_along(tab, "#loose", 400.0))
  tip(tab)
  tab.click("Undo")
  expect counts(tab) == before and colors_along(tab, "#loose", 400.0) == mess
  tab.click("Undo")
  expect counts(tab) == (0, 0) and looks_wet(tab, 500.0, 330.0)
  expect colors_along(tab, "#picture", 330.0).is_empty()
}

test "a throw that's undone and tried again falls differently" {
  tab = open_blank_card()
  throw_at(tab, 500.0, 375.0, paper: "Cherry")
  first_try = colors_along(tab, "#loose", 400.0)
  tab.click("Undo")
  throw_at(tab, 500.0, 375.0)
  expect colors_along(tab, "#loose", 400.0) != first_try
}

test "the card's color isn't undone, and choosing one leaves Redo as it was" {
  tab = open_blank_card()
  draw(tab, "Slow", (200.0, 300.0), (800.0, 300.0))
  for label in ["Undo", "Mint card", "Redo"] { tab.click(label) }
  expect looks_wet(tab, 500.0, 300.0) and is_chosen(tab, "Mint card")
  tab.click("Undo")
  tab.reload()
  expect is_chosen(tab, "Mint card") and wetness(tab) == ["No wet glue"]
}

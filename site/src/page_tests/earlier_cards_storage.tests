// Earlier cards when storage is full or damaged.
import test_tabs { BrowserTab, becomes_true, css, wait }
import ../keeping { Kept }
import ../page_helpers {
  colors_along, counts, drag, listed, make_midnight_card, moves_listed, new_card, open_blank_card,
  put_aside_a_line, saved_moves,
}
import ../project { Move }

with test_tabs

fn is_warned(tab: BrowserTab) -> Bool {
  tab.has_text(css("body"), "Your last card couldn't be kept")
}

test "when storage is full, the page says that the card wasn't kept, and Undo brings it back" {
  set_time_limit(120s)
  tab = open_blank_card()
  make_midnight_card(tab)
  (before, stuck) = (counts(tab), colors_along(tab, "#picture", 300.0))
  tab.set_storage_full(true)
  new_card(tab, "Blank")
  wait(1m)
  expect is_warned(tab) and counts(tab) == (0, 0) and listed(tab) == 0

  // The warning is clear of Stet's own notice, and of the buttons that can rescue the card.
  for (width, height) in [(390, 800), (1280, 800)] {
    tab.resize(width, height)
    warning = tab.bounding_box(css(".toast"))
    for other in [css("[role=alert]", showing: "couldn't be saved"), "Undo", "Save"] {
      expect not warning.overlaps(tab.bounding_box(other))
    }
  }

  tab.click("Undo")
  expect counts(tab) == before and colors_along(tab, "#picture", 300.0) == stuck

  tab.click(css(".toast button"))
  tab.set_storage_full(false)
  new_card(tab, "Blank")
  expect not is_warned(tab) and listed(tab) == 1
}

test "with storage full, a listed card can still be chosen, and isn't called lost or dropped" {
  set_time_limit(120s)
  tab = open_blank_card()
  moves = put_aside_a_line(tab, 100.0)
  tab.set_storage_full(true)
  new_card(tab, "Earlier card 1")
  new_card(tab, "Blank")
  expect not is_warned(tab)

  drag(tab, (200.0, 300.0), (850.0, 300.0))
  new_card(tab, "Earlier card 1")
  expect is_warned(tab)
  tab.set_storage_full(false)
  tab.click(css(".toast button"))
  new_card(tab, "Blank")
  expect moves_listed(tab) == [moves]
}

fn key_of(take moves: List<Move>) -> Text {
  "earlier/" + Kept { moves, stock: :cream, picture: [] }.id()
}

test "a card that can't be read is marked, harms no other, and stays until it's removed" {
  set_time_limit(120s)
  tab = open_blank_card()
  damaged = put_aside_a_line(tab, 100.0)
  sound = put_aside_a_line(tab, 200.0)
  drag(tab, (200.0, 300.0), (850.0, 300.0))
  present = saved_moves(tab)

  // It's damaged after its picture has been shown.
  tab.click("New card")
  expect becomes_true(30s, () => tab.color_at(css(".earlier li:last-child canvas"), 5.0, 5.0).a > 0)
  tab.store_file(key_of(damaged), each(`{"moves":[{"glue":`.bytes, [0xff, 0xfe], []))
  tab.click("Earlier card 2")
  expect tab.is_visible("That card can't be read.") and saved_moves(tab) == present

  tab.reload()
  tab.click("New card")
  expect becomes_true(30s, () => tab.is_visible("This card can't be read."))
  tab.click("Earlier card 1")
  expect saved_moves(tab) == sound and listed(tab) == 3

  tab.click("New card")
  for label in ["Remove earlier card 3", "Remove it", "Blank"] { tab.click(label) }
  expect moves_listed(tab) == [sound, present]
}

test "a card whose picture is damaged still comes back" {
  tab = open_blank_card()
  moves = put_aside_a_line(tab, 100.0)
  tab.store_file(key_of(moves), Kept { moves, stock: :cream, picture: [1, 2, 3] }.text())
  tab.click("New card")
  expect becomes_true(30s, () => tab.attribute(css(".earlier canvas"), "style") is not none)
  tab.click("Earlier card 1")
  expect saved_moves(tab) == moves
}

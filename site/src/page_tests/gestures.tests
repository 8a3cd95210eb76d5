// Gestures that make no move: those that are interrupted, and those of another button.
import test_tabs { css }
import ../page_helpers {
  card, counts, looks_wet, open_blank_card, saved_moves, start_drag, wetness,
}

with test_tabs

test "a gesture leaves no trace if it's canceled, or its tool is changed, or the focus leaves" {
  tab = open_blank_card()
  for key in ["escape", "c", "tab"] {
    tab.click("Slow glue")
    start_drag(tab, (200.0, 300.0), (800.0, 300.0))
    tab.press(key)
    tab.pointer_up()
    expect not looks_wet(tab, 500.0, 300.0) and wetness(tab) == ["No wet glue"]
  }

  tab.press("t")
  tab.click("Undo")
  expect counts(tab).0 > 1000  // The last move was to put the welcome card aside.
}

test "a second finger doesn't disturb the first, and an interrupted touch draws nothing" {
  tab = open_blank_card(has_touch: true)
  tab.click("Slow glue")
  tab.finger_down(card(), 200.0, 200.0)
  tab.finger_down(card(), 200.0, 600.0, finger: 2)
  tab.finger_move(card(), 400.0, 600.0, finger: 2)
  tab.finger_up(finger: 2)
  tab.finger_move(card(), 400.0, 200.0)
  tab.finger_up()
  expect looks_wet(tab, 300.0, 200.0) and not looks_wet(tab, 300.0, 600.0)

  tab.finger_down(card(), 600.0, 400.0)
  tab.finger_move(card(), 800.0, 400.0)
  tab.cancel_touch()
  expect not looks_wet(tab, 700.0, 400.0) and tab.count(css(".glue-preview")) == 0
}

test "a right click on the card makes no move" {
  tab = open_blank_card()
  for tool in ["Slow glue", "Cherry"] {
    tab.click(tool)
    tab.right_click(card())
    expect saved_moves(tab).is_empty()
  }
}

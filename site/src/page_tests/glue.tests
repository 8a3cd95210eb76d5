// Drawing lines, words and figures in glue.
import test_tabs
import ../helpers { at }
import ../page_helpers {
  color_on, drag, drag_through, draw, looks_wet, open_blank_card, saved_moves, wetness,
}
import ../vector { distance }

with test_tabs

test "a drag draws the chosen glue, as wide as the chosen nozzle" {
  tab = open_blank_card()
  tab.click("Quick glue")
  tab.click("Broad")
  drag(tab, (200.0, 300.0), (800.0, 300.0))
  expect looks_wet(tab, 500.0, 322.0) and not looks_wet(tab, 500.0, 330.0)
  amber = color_on(tab, "#glue", 500.0, 315.0)
  expect amber.r > amber.g > amber.b

  tab.click("Slow glue")
  tab.click("Fine")
  drag(tab, (200.0, 500.0), (800.0, 500.0))
  expect looks_wet(tab, 500.0, 501.0) and not looks_wet(tab, 500.0, 508.0)
  blue = color_on(tab, "#glue", 500.0, 502.0)
  expect blue.b > blue.g > blue.r
}

test "a long scribble is one line of glue, through every place that the pointer went" {
  set_time_limit(120s)
  tab = open_blank_card()
  tab.click("Medium glue")
  corners = List.filled_by(150, i => at(60 + 6 * i, if i % 2 == 0 { 200 } else { 500 }))
  drag_through(tab, corners.map(corner => (F64(corner.x), F64(corner.y))))
  [:glue(piping)] = saved_moves(tab) else panic("expected one move, of glue")
  expect piping.glue == :medium and piping.paths.size == 1 and piping.paths[0].size == corners.size

  // The pointer is at a whole pixel of the screen, which is a little more than a unit.
  for i, corner in corners { expect distance(piping.paths[0][i], corner) < 2.0 }
}

test "a line that runs off the card is kept" {
  tab = open_blank_card()
  draw(tab, "Slow", (900.0, 300.0), (1080.0, 300.0))
  expect looks_wet(tab, 1045.0, 300.0)
}

test "words are written where they're placed, as one move, and an empty field writes nothing" {
  tab = open_blank_card()
  tab.click("Words")
  tab.type("Words to write", " #")
  expect tab.is_visible("The glue can't write #")
    and tab.is_visible("Type some words to write in glue.")
  drag(tab, (400.0, 300.0), (472.0, 300.0))
  expect wetness(tab) == ["No wet glue"]

  tab.type("Words to write", "ii")
  drag(tab, (400.0, 300.0), (472.0, 300.0))
  expect looks_wet(tab, 400.0, 220.0)
    and looks_wet(tab, 472.0, 380.0)
    and not looks_wet(tab, 436.0, 300.0)
  tab.click("Undo")
  expect not looks_wet(tab, 400.0, 220.0) and not looks_wet(tab, 472.0, 380.0)
}

test "a ring is drawn round the start of a drag" {
  tab = open_blank_card()
  tab.click("Ring")
  drag(tab, (500.0, 300.0), (700.0, 300.0))
  expect looks_wet(tab, 300.0, 300.0) and not looks_wet(tab, 600.0, 300.0)
}

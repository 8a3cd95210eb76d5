// How glue dries, and what the bar says of it.
import test_tabs { wait }
import ../page_helpers {
  all_fresh, coat_with, counts, drag, draw, hint, lay_circle, middle_circle, open_blank_card,
  saved_card, stencils_down, throw_at, tip, wetness,
}

with test_tabs

test "thinking costs nothing" {
  tab = open_blank_card()
  draw(tab, "Quick", (100.0, 330.0), (950.0, 330.0))
  tab.set_frame_rate(1)
  wait(5m)
  throw_at(tab, 500.0, 330.0, amount: "Pinch")
  wait(2s)
  (stuck, loose) = counts(tab)
  expect stuck > 50 and stuck + loose == 260
}

test "each throw takes one from every glue, and undo gives it back" {
  tab = open_blank_card()
  expect wetness(tab) == ["No wet glue"]
  for i, glue in ["Slow", "Quick", "Medium"] {
    y = 270.0 + 30.0 * F64(i)
    draw(tab, glue, (400.0, y), (600.0, y))
  }

  expect wetness(tab) == all_fresh

  throw_at(tab, 500.0, 300.0, amount: "Pinch")
  expect wetness(tab) == ["Medium: 2 throws left", "Slow: 5 throws left"]
  tab.click("Undo")
  expect wetness(tab) == all_fresh

  for _ in 0..2 { throw_at(tab, 500.0, 300.0, amount: "Pinch") }
  tip(tab)
  draw(tab, "Slow", (400.0, 300.0), (600.0, 300.0))
  expect wetness(tab) == ["Medium: 1 throw left", "Slow: 4–6 throws left"]
}

test "glue that's sealed, covered with dots or off the card isn't called wet" {
  set_time_limit(120s)
  tab = open_blank_card()
  tab.click("Fine")
  draw(tab, "Slow", (495.0, 300.0), (505.0, 300.0))
  for _ in 0..4 { throw_at(tab, 500.0, 300.0, amount: "Pinch") }
  expect wetness(tab) == ["No wet glue"]
  expect hint(tab) == "No glue is wet. Tip the card to see what stuck."

  draw(tab, "Slow", (400.0, 300.0), (600.0, 300.0))
  tab.click("Broad")
  draw(tab, "Quick", (400.0, 300.0), (600.0, 300.0))
  expect wetness(tab) == ["Quick: 1 throw left"]

  tab.click("Medium glue")
  tab.click("Ring")
  drag(tab, (525.0, 375.0), (1080.0, 790.0))
  expect wetness(tab) == ["Quick: 1 throw left"]
}

test "glue under a Shield is listed, is said to be covered, and dries without catching a dot" {
  tab = open_blank_card()
  draw(tab, "Quick", (450.0, 375.0), (600.0, 375.0))
  lay_circle(tab, "Shield", middle_circle)
  expect wetness(tab) == ["Quick: 1 throw left"]
  for tool in ["Shield", "Slow glue", "Cherry"] {
    tab.click(tool)
    expect hint(tab) == "All the wet glue is covered. Lift a stencil to use it."
  }

  throw_at(tab, 525.0, 375.0, paper: "Cherry", amount: "Pinch")
  expect counts(tab) == (0, 260) and wetness(tab) == ["No wet glue"]
  expect hint(tab) == "No glue is wet. Tip the card to see what stuck."
  thrown = saved_card(tab)
  tab.click("Lift stencil")
  expect counts(tab) == (0, 0) and stencils_down(tab) == 0

  tab.click("Undo")
  expect counts(tab) == (0, 260) and stencils_down(tab) == 1 and saved_card(tab) == thrown
  tab.click("Undo")
  expect counts(tab) == (0, 0) and stencils_down(tab) == 1
  expect wetness(tab) == ["Quick: 1 throw left"]
}

test "a line and a coat of one glue share a range, until another coat hides the line" {
  tab = open_blank_card()
  draw(tab, "Slow", (100.0, 100.0), (300.0, 100.0))
  for _ in 0..2 { throw_at(tab, 900.0, 650.0, amount: "Pinch") }
  lay_circle(tab, "Window", middle_circle)
  coat_with(tab, "Slow")
  expect wetness(tab) == ["Slow: 4–6 throws left"]
  tab.click("Lift stencil")
  expect wetness(tab) == ["Slow: 4–6 throws left"]
  tab.click("Coat")
  expect wetness(tab) == ["Slow: 6 throws left"]
  tab.click("Undo")
  expect wetness(tab) == ["Slow: 4–6 throws left"]
}

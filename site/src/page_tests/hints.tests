// What the hint and the help say.
import test_tabs { css, role }
import ../page_helpers {
  coat_with, counts, draw, hint, lay_circle, left_circle, middle_circle, open_blank_card,
  open_true_size_card, throw_at, tip,
}

with test_tabs

test "the hint follows a card from start to finish" {
  tab = open_blank_card()
  tab.click("Cherry")
  expect hint(tab) == "Nothing will stick yet. Pick a glue, and draw first."
  tab.click("Quick glue")
  expect hint(tab) == "Drag on the card to draw in glue."
  draw(tab, "Quick", (400.0, 300.0), (600.0, 300.0))
  expect hint(tab) == "Keep drawing, or pick a color to throw."
  tab.click("Cherry")
  expect hint(tab) == "Click the card to throw, or drag to sweep the dots along."
  throw_at(tab, 500.0, 300.0, amount: "Pinch")
  expect hint(tab) == "No glue is wet. Tip the card to see what stuck."
  tip(tab)
  expect hint(tab) == "It's all dry. Save it, or draw more glue on top."
}

test "a heaped card asks to be tipped" {
  set_time_limit(120s)
  tab = open_blank_card()
  tab.set_reduced_motion(true)
  tab.click("Shower")
  for _ in 0..5 { throw_at(tab, 525.0, 375.0) }
  expect counts(tab) == (0, 12_000)
    and hint(tab) == "The card can't hold any more loose dots. Tip it."
}

test "the hints and the help lead from a Window to a Coat and a throw" {
  tab = open_blank_card()
  lay_circle(tab, "Window", middle_circle)
  tab.click("Slow glue")
  expect hint(tab) == "Drag to draw in glue, or Coat all that's uncovered."
  coat_with(tab, "Slow")
  expect hint(tab) == "Keep drawing, or pick a color to throw."
  tab.click("Help")
  expect tab.has_text(role(:dialog), "A Shield covers its shape, and a Window covers all the rest.")
}

test "a card that's heaped, with all its wet glue covered, says both" {
  set_time_limit(120s)
  tab = open_blank_card()
  tab.set_reduced_motion(true)
  draw(tab, "Slow", (400.0, 300.0), (600.0, 300.0))
  lay_circle(tab, "Shield", middle_circle)
  for _ in 0..5 {
    throw_at(tab, 525.0, 375.0, paper: "Cherry", amount: "Shower")
  }

  expect counts(tab) == (0, 12_000)
  expect hint(tab) == "All the wet glue is covered, and the card is heaped. Lift a stencil."
}

test "the hint says when there's nothing left to slide, and the help explains Slide" {
  tab = open_true_size_card()
  lay_circle(tab, "Window", left_circle)
  for label in ["Slide", "Lift stencil"] { tab.click(label) }
  expect hint(tab) == "There's no stencil to slide. Lay a Shield or a Window."
  tab.click("Help")
  expect tab.has_text(css("dialog"), "Slide moves the latest stencil as far as you drag")
}

test "the hint says how to place the chosen figure or stencil" {
  tab = open_blank_card()
  tab.click("Ring")
  expect hint(tab) == "Click to place the ring, or drag to size it."
  tab.click("Words")
  expect hint(tab) == "Click to write, or drag to set the size and slant."
  for label in ["Window", "Circle stencil"] { tab.click(label) }
  expect hint(tab) == "Click to lay a circle Window, or drag to size it."
  for label in ["Shield", "Words stencil"] { tab.click(label) }
  expect hint(tab) == "Click to lay a Shield of words, or drag to size it."
  tab.click("Freehand stencil")
  expect hint(tab) == "Drag a loop to lay a Shield. A straight line will close it."
}

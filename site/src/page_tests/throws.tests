// Throwing dots, what the glue catches, and tipping the card.
import test_tabs { BrowserTab, TestColor, css, wait }
import ../page_helpers {
  card, click_at, colors_along, colors_on, counts, drag, draw, is_blue, is_red, looks_wet,
  open_blank_card, start_drag, throw_at, tip,
}

with test_tabs

test "quick glue keeps the first color, slow glue takes the second too, and a tip sheds the rest" {
  set_time_limit(120s)
  tab = open_blank_card()
  draw(tab, "Quick", (100.0, 330.0), (950.0, 330.0))
  draw(tab, "Slow", (100.0, 420.0), (950.0, 420.0))
  throw_at(tab, 500.0, 375.0, paper: "Cherry")
  (stuck, loose) = counts(tab)
  expect stuck > 100 and stuck + loose == 1000
  expect not looks_wet(tab, 150.0, 330.0) and looks_wet(tab, 150.0, 420.0)
  first_quick = colors_along(tab, "#picture", 330.0)
  expect first_quick.size > 5 and first_quick.all(is_red)

  throw_at(tab, 500.0, 375.0, paper: "Cobalt")
  expect colors_along(tab, "#picture", 330.0) == first_quick
  expect colors_along(tab, "#picture", 420.0).any(is_blue)
  expect colors_along(tab, "#loose", 375.0).size > 3

  (kept, _) = counts(tab)
  slow = colors_along(tab, "#picture", 420.0)
  tip(tab)
  expect counts(tab) == (kept, 0) and tab.is_disabled("Tip the card")
  expect colors_along(tab, "#loose", 375.0).is_empty()
  expect colors_along(tab, "#picture", 375.0).is_empty()
  expect colors_along(tab, "#picture", 420.0) == slow
}

test "a mix throws each of its colors" {
  tab = open_blank_card()
  tab.click("Broad")
  draw(tab, "Slow", (100.0, 375.0), (950.0, 375.0))
  tab.click("Cherry")
  tab.click("Mix")
  throw_at(tab, 500.0, 375.0, paper: "Cobalt")
  caught = colors_along(tab, "#picture", 355.0) + colors_along(tab, "#picture", 395.0)
  expect caught.any(is_red) and caught.any(is_blue)
}

test "undo and tip can each interrupt a throw that's still in the air" {
  tab = open_blank_card()
  draw(tab, "Quick", (100.0, 330.0), (950.0, 330.0))
  tab.click("Cherry")
  click_at(tab, 500.0, 375.0)
  wait(1.2s)
  (stuck, loose) = counts(tab)
  expect 0 < stuck + loose < 1000
  tab.click("Undo")
  wait(2s)
  expect counts(tab) == (0, 0) and looks_wet(tab, 500.0, 330.0)

  click_at(tab, 500.0, 375.0)
  tip(tab)
  expect counts(tab).0 > 50 and counts(tab).1 == 0 and not looks_wet(tab, 150.0, 330.0)
}

test "with reduced motion, a throw lands at once" {
  tab = open_blank_card()
  tab.set_reduced_motion(true)
  tab.click("Pinch")
  click_at(tab, 500.0, 375.0)
  wait(500ms)
  expect counts(tab) == (0, 260)
}

// One canvas's colors at fifty places across the middle of the card.
fn across(tab: BrowserTab, canvas: Str) -> List<TestColor> {
  colors_on(tab, canvas, List.filled_by(50, i => (125.0 + 16.0 * F64(i), 375.0)))
}

test "a sweep covers what its outline promised, and the dots hide the glue that they stick to" {
  set_time_limit(120s)
  tab = open_blank_card()
  tab.click("Broad")
  drag(tab, (50.0, 375.0), (1000.0, 375.0))
  tab.click("Pinch")
  start_drag(tab, (400.0, 375.0), (800.0, 375.0))
  zoom = tab.bounding_box(card()).width / 1050.0
  aim = tab.bounding_box(css(".aim .area"))
  expect (aim.width / zoom).is_near(560.0, 4.0) and (aim.height / zoom).is_near(160.0, 4.0)
  tab.pointer_up()
  wait(2.2s)

  (picture, glue) = (across(tab, "#picture"), across(tab, "#glue"))
  expect picture[..9].all(color => color.a < 255) and glue[..9].all(color => color.a == 255)
  expect picture[17..25].any(color => color.a == 255)
    and picture[33..42].any(color => color.a == 255)
  for i, color in picture { expect color.a < 255 or glue[i].a < 128 }
}

test "dots are seen in the air before they land, and not afterward" {
  tab = open_blank_card()
  tab.click("Shower")
  click_at(tab, 525.0, 375.0)
  wait(400ms)
  expect across(tab, "#air").any(color => color.a == 255)
  wait(2s)
  expect across(tab, "#air").all(color => color.a == 0)
}

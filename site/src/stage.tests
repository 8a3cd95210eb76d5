import test_tabs { BrowserTab, TestColor, css, wait }
import ./page_helpers {
  card, click_at, colors_along, colors_on, drag, open_blank_card, start_drag, throw_at,
}

with test_tabs

// One canvas's colors at fifty places across the middle of the card.
fn across(tab: BrowserTab, canvas: Str) -> List<TestColor> {
  colors_on(tab, canvas, List.filled_by(50, i => (125.0 + 16.0 * F64(i), 375.0)))
}

test "a sweep covers what its outline promised, and the dots hide the glue that they stick to" {
  set_time_limit(120s)
  tab = open_blank_card()
  tab.click("Broad")
  drag(tab, (50.0, 375.0), (1000.0, 375.0))
  tab.click("Pinch")
  start_drag(tab, (400.0, 375.0), (800.0, 375.0))
  zoom = tab.bounding_box(card()).width / 1050.0
  aim = tab.bounding_box(css(".aim .area"))
  expect (aim.width / zoom).is_near(560.0, 4.0) and (aim.height / zoom).is_near(160.0, 4.0)
  tab.pointer_up()
  wait(2.2s)

  (picture, glue) = (across(tab, "#picture"), across(tab, "#glue"))
  expect picture[..9].all(color => color.a < 255) and glue[..9].all(color => color.a == 255)
  expect picture[17..25].any(color => color.a == 255)
    and picture[33..42].any(color => color.a == 255)
  for i, color in picture { expect color.a < 255 or glue[i].a < 128 }
}

test "dots are seen in the air before they land, and not afterward" {
  tab = open_blank_card()
  tab.click("Shower")
  click_at(tab, 525.0, 375.0)
  wait(400ms)
  expect across(tab, "#air").any(color => color.a == 255)
  wait(2s)
  expect across(tab, "#air").all(color => color.a == 0)
}

test "a throw that's undone and tried again falls differently" {
  tab = open_blank_card()
  throw_at(tab, 500.0, 375.0, paper: "Cherry")
  first_try = colors_along(tab, "#loose", 400.0)
  tab.click("Undo")
  throw_at(tab, 500.0, 375.0)
  expect colors_along(tab, "#loose", 400.0) != first_try
}

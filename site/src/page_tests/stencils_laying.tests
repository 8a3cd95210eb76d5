// Laying and lifting stencils, by mouse, keyboard and touch.
import test_tabs { BrowserTab, css, wait }
import ../page_helpers {
  card, coat_with, counts, drag, drag_through, hint, is_chosen, lay_circle, looks_coated,
  looks_covered, middle_circle, new_card, open_blank_card, open_touch_screen, saved_card,
  saved_moves, start_drag, stencils_down, store_moves, swipe, tab_to, throw_at, tip, wetness,
}

with test_tabs

const refusal = "Only 12 stencils can be down at once. Lift one first."

test "a stencil brushes away the dots that it covers, and a thirteenth is refused" {
  set_time_limit(120s)
  tab = open_blank_card()
  throw_at(tab, 525.0, 375.0, paper: "Cherry", amount: "Pinch")
  throw_at(tab, 150.0, 150.0, paper: "Lemon", amount: "Pinch")
  expect counts(tab) == (0, 520) and tab.is_disabled("Lift stencil")

  lay_circle(tab, "Shield", middle_circle)
  expect counts(tab) == (0, 260) and saved_card(tab).loose.all(dot => dot.paper == :lemon)
  tab.click("Undo")
  lay_circle(tab, "Window", middle_circle)
  expect counts(tab) == (0, 260) and saved_card(tab).loose.all(dot => dot.paper == :cherry)
  tip(tab)
  expect counts(tab) == (0, 0) and stencils_down(tab) == 1
  expect looks_covered(tab, 150.0, 150.0) and not looks_covered(tab, 525.0, 375.0)

  for _ in 0..11 { drag(tab, (525.0, 375.0), (825.0, 375.0)) }
  moves = saved_moves(tab)
  expect stencils_down(tab) == 12 and not tab.is_visible(refusal)
  expect hint(tab) == "No more stencils fit. Lift one to lay another."
  drag(tab, (525.0, 375.0), (625.0, 375.0))
  expect tab.is_visible(refusal) and saved_moves(tab) == moves
  tab.click("Undo")
  expect stencils_down(tab) == 11
}

test "a freehand Window and a Coat make a filled shape, however often the loop goes round" {
  tab = open_blank_card()
  for label in ["Window", "Freehand stencil"] { tab.click(label) }
  drag_through(
    tab,
    [(300.0, 200.0), (700.0, 200.0), (700.0, 500.0), (300.0, 500.0)].repeat(each(1, 2)),
  )
  coat_with(tab, "Medium")
  tab.click("Lift stencil")
  expect looks_coated(tab, 310.0, 350.0) and looks_coated(tab, 690.0, 490.0)
  expect not looks_coated(tab, 290.0, 350.0) and not looks_coated(tab, 500.0, 510.0)
  expect wetness(tab) == ["Medium: 3 throws left"] and not looks_covered(tab, 290.0, 350.0)
}

test "a gesture that gives no shape makes no move, and nor does lifting nothing" {
  tab = open_blank_card()
  for label in [each("Shield", "Window"), "Freehand stencil"] { tab.click(label) }
  drag_through(tab, [(300.0, 200.0)])
  drag_through(tab, [(300.0, 200.0), (500.0, 200.0), (700.0, 200.0)])
  tab.click("Words stencil")
  tab.type("Words to cut", "")
  expect hint(tab) == "Type some words to cut as a stencil."
  drag_through(tab, [(300.0, 200.0)])
  tab.type("Words to cut", "#")
  expect tab.is_visible("A stencil can't have #")
  drag_through(tab, [(300.0, 200.0), (700.0, 200.0)])
  tab.press_in(card(), "l")
  expect saved_moves(tab).is_empty()
}

// The width and height of what the preview would cover, in the card's units.
fn previewed_size(tab: BrowserTab) -> (F64, F64) {
  zoom = tab.bounding_box(card()).width / 1050.0
  box = tab.bounding_box(css(".stencil-preview .paper"))
  (box.width / zoom, box.height / zoom)
}

test "the preview shows what would be covered, and Escape leaves nothing" {
  tab = open_blank_card()
  for label in ["Shield", "Circle stencil"] { tab.click(label) }
  expect hint(tab) == "Click to lay a circle Shield, or drag to size it."
  tab.point_at(card(), 525.0, 375.0)
  expect previewed_size(tab).0.is_near(200.0, 3.0)
  start_drag(tab, (525.0, 375.0), (725.0, 375.0))
  expect previewed_size(tab).1.is_near(400.0, 4.0)
  tab.press("w")
  tab.pointer_up()
  expect previewed_size(tab).0 >= 1050.0

  // A loop is seen from its first side on.
  tab.click("Freehand stencil")
  start_drag(tab, (300.0, 200.0), (700.0, 200.0))
  expect tab.count(css(".stencil-preview path")) == 1
  tab.point_at(card(), 700.0, 500.0)
  expect tab.count(css(".stencil-preview .paper")) == 1
  tab.press("escape")
  tab.pointer_up()
  expect saved_moves(tab).is_empty()
}

fn expect_a_filled_heart(tab: BrowserTab) {
  expect saved_moves(tab) is [:lay(_), :coat(:slow), :lift] and tab.is_disabled("Lift stencil")
  expect looks_coated(tab, 525.0, 375.0) and not looks_coated(tab, 150.0, 150.0)
}

test "a Window can be laid, coated and lifted by the keyboard's shortcuts" {
  tab = open_blank_card()
  tab_to(tab, card())
  tab.press("w")
  tab.key_down("space")
  for _ in 0..10 { tab.press("right") }
  tab.key_up("space")
  for key in ["o", "l"] { tab.press(key) }
  expect_a_filled_heart(tab)
}

test "a Window can be laid, coated and lifted by tabbing to its buttons" {
  set_time_limit(120s)
  tab = open_blank_card()
  for target in ["Window", card(), "Coat", "Lift stencil"] {
    tab_to(tab, target)
    tab.press("space")
  }

  expect_a_filled_heart(tab)

  // The shortcuts still work, though the button that had the focus is now disabled.
  tab.press("ctrl+z")
  expect stencils_down(tab) == 1
}

test "a Window can be laid, coated and lifted by touch on a phone" {
  tab = open_touch_screen(390, 800)
  new_card(tab, "Blank")
  wait(1s)
  tab.tap("Window")
  swipe(tab, (525.0, 375.0), (725.0, 375.0))
  expect looks_covered(tab, 150.0, 150.0)

  // The tray scrolls under the card, which stays in sight.
  tab.scroll_by(css(".table"), 0.0, -800.0)
  for label in ["Coat", "Lift stencil"] { tab.tap(label) }
  expect_a_filled_heart(tab)
  expect not tab.overflows_horizontally(css("html"))
}

test "a tab that missed another's stencils doesn't lay a thirteenth, or lift one that's gone" {
  set_time_limit(120s)
  tab = open_blank_card()
  lay_circle(tab, "Shield", middle_circle)
  one = saved_moves(tab)
  store_moves(tab, one.repeat(12), is_heard: false)
  lay_circle(tab, "Shield", middle_circle)
  expect tab.is_visible(refusal) and saved_moves(tab).size == 12 and stencils_down(tab) == 12

  store_moves(tab, [], is_heard: false)
  tab.click("Lift stencil")
  expect saved_moves(tab).is_empty() and stencils_down(tab) == 0
}

test "the stencils have their own shape and words, apart from the glue's" {
  tab = open_blank_card()
  tab.click("Words")
  tab.type("Words to write", "Hi")
  tab.click("Words stencil")
  expect tab.value("Words to cut") == "Hello"
  tab.type("Words to cut", "Mum")
  tab.click("Star stencil")
  expect is_chosen(tab, "Words") and tab.value("Words to write") == "Hi"

  tab.click("Ring")
  expect is_chosen(tab, "Star stencil") and not is_chosen(tab, "Circle stencil")
  tab.click("Words stencil")
  expect tab.value("Words to cut") == "Mum" and saved_moves(tab).is_empty()
}

// Sliding stencils, by mouse, keyboard and touch.
import test_tabs { BrowserTab, css, wait }
import ../geometry { Disc }
import ../helpers { at }
import ../marks { Dot }
import ../page_helpers {
  Circle, card, colors_on, counts, drag, hint, is_chosen, lay_circle, left_circle, looks_covered,
  looks_wet, new_card, open_touch_screen, open_true_size_card, saved_card, saved_moves, slide,
  start_drag, stencils_down, store_moves, swipe, tab_to, throw_at, wetness,
}

with test_tabs

// How far each of the saved slides goes, across and down.
fn slides(tab: BrowserTab) -> List<(Int, Int)> {
  saved_moves(tab).filter_map(move => {
    :slide(made) = move else return none
    (made.to.x - made.from.x, made.to.y - made.from.y)
  })
}

// Which of these places, along the middle of the card, are seen to be covered.
fn covered_of(tab: BrowserTab, columns: [Int]) -> List<Int> {
  columns.filter(x => looks_covered(tab, F64(x), 375.0))
}

test "the latest stencil can be slid, even with twelve down, and that can be undone and redone" {
  set_time_limit(120s)
  tab = open_true_size_card()
  tab.press_in(card(), "d")
  expect tab.is_disabled("Slide") and tab.attribute("Slide", "aria-pressed") == "false"
  lay_circle(tab, "Shield", left_circle)
  slide(tab, 750, 0)
  expect ["Shield", "Window", "Slide"].filter(label => is_chosen(tab, label)) == ["Slide"]
  columns = [150, 770, 900, 1010]
  expect covered_of(tab, columns) == [900, 1010] and stencils_down(tab) == 1
  tab.click("Undo")
  expect covered_of(tab, columns) == [150]
  tab.click("Redo")
  expect covered_of(tab, columns) == [900, 1010]

  tab.click("Shield")
  for _ in 0..11 { drag(tab, (150.0, 375.0), (270.0, 375.0)) }
  before = saved_card(tab).cover.stencils
  slide(tab, 375, 0)
  expect covered_of(tab, [150, 340, 525, 710, 900]) == [150, 525, 900] and stencils_down(tab) == 12
  expect saved_card(tab).cover.stencils[..11] == before[..11]
  tab.click("Lift stencil")
  expect covered_of(tab, [150, 525, 900]) == [150, 900]
}

test "a slide is from the press to the release, however short and whichever way it went" {
  tab = open_true_size_card()
  lay_circle(tab, "Shield", left_circle)
  slide(tab, 0, 1)
  for end in [(502.0, 299.0), (500.0, 300.0)] {
    start_drag(tab, (500.0, 300.0), (900.0, 600.0))
    tab.point_at(card(), 504.0, 300.0)
    tab.point_at(card(), end.0, end.1)
    tab.pointer_up()
  }

  expect slides(tab) == [(0, 1), (2, -1)]
}

// The middle of the part of the preview that has this class, in the card's units.
fn previewed(tab: BrowserTab, part: Str) -> (F64, F64) {
  (frame, box) = (tab.bounding_box(card()), tab.bounding_box(css(".stencil-preview .{part}")))
  (box.x + box.width / 2.0 - frame.x, box.y + box.height / 2.0 - frame.y)
}

test "the preview shows where the stencil will go, unless that's off the card" {
  tab = open_true_size_card()
  lay_circle(tab, "Shield", left_circle)
  tab.click("Slide")
  start_drag(tab, (400.0, 300.0), (850.0, 200.0))
  expect previewed(tab, "paper") == (600.0, 275.0) and previewed(tab, "grip") == (850.0, 200.0)
  expect covered_of(tab, [150, 600]) == [150] and slides(tab).is_empty()
  tab.point_at(card(), 100.0, 300.0)
  expect tab.count(css(".stencil-preview .paper")) == 0
  tab.pointer_up()
  expect slides(tab).is_empty()
}

test "the keyboard alone can slide a stencil by three units, and shows its aim" {
  set_time_limit(120s)
  tab = open_true_size_card()
  lay_circle(tab, "Shield", left_circle)
  tab.hover("Help")
  if each(true, false) {
    tab_to(tab, "Slide")
    tab.press("space")
    tab_to(tab, card(), key: "shift+tab")
  } else {
    for key in ["shift+tab", "tab", "d"] { tab.press(key) }
  }

  expect previewed(tab, "grip") == (525.0, 375.0)
  tab.key_down("space")
  for _ in 0..3 { tab.press("shift+right") }
  expect previewed(tab, "paper") == (153.0, 375.0)
  tab.key_up("space")
  expect slides(tab) == [(3, 0)]
}

test "a stencil can be slid by touch on a phone" {
  tab = open_touch_screen(390, 800)
  new_card(tab, "Blank")
  wait(1s)
  for label in ["Shield", "Circle stencil"] { tab.tap(label) }
  swipe(tab, (150.0, 375.0), (270.0, 375.0))
  tab.tap("Slide")
  swipe(tab, (100.0, 100.0), (850.0, 100.0))
  expect slides(tab) == [(750, 0)]
  expect covered_of(tab, [150, 760, 900, 1010]) == [900, 1010]
  expect not tab.overflows_horizontally(css("html"))
}

test "a drag makes no move once the stencil has gone, even if another tab lifted it unheard" {
  tab = open_true_size_card()
  lay_circle(tab, "Shield", left_circle)
  tab.click("Slide")
  start_drag(tab, (100.0, 100.0), (850.0, 100.0))
  store_moves(tab, saved_moves(tab) + [:lift], is_heard: false)
  tab.pointer_up()
  drag(tab, (100.0, 100.0), (850.0, 100.0))
  expect saved_moves(tab) is [:lay(_), :lift] and tab.is_disabled("Slide")
}

fn loose_dots(tab: BrowserTab) -> List<Dot> { saved_card(tab).loose.map(dot => dot.value) }

fn moved(dot: Dot, across: Int, down: Int) -> Dot {
  Disc { center, radius } = dot.disc
  Dot { ..dot, disc: Disc { center: at(center.x + across, center.y + down), radius } }
}

// Whether a loose dot is painted at the middle of each of the first few of these.
fn are_painted(tab: BrowserTab, dots: [Dot]) -> List<Bool> {
  middles = dots[..5].map(dot => (F64(dot.disc.center.x), F64(dot.disc.center.y)))
  colors_on(tab, "#loose", middles).map(color => color.a == 255)
}

test "a slide carries its own dots, passes over others, and brushes away those where it lands" {
  set_time_limit(120s)
  tab = open_true_size_card()
  lay_circle(tab, "Shield", left_circle)
  for (paper, x) in [("Cherry", 150.0), ("Lemon", 525.0), ("Sky", 900.0)] {
    throw_at(tab, x, 375.0, paper: paper, amount: "Pinch")
  }

  before = loose_dots(tab)
  expect counts(tab) == (0, 780)
  slide(tab, 750, 0)
  expect counts(tab) == (0, 520)
  expect loose_dots(tab) == before[..260].map(dot => moved(dot, 750, 0)) + before[260..520]
  tab.click("Undo")
  expect counts(tab) == (0, 780) and loose_dots(tab) == before
}

fn is_wholly_on(dot: Dot, circle: Circle) -> Bool {
  Disc { center, radius } = dot.disc
  (across, down) = (center.x - circle.center.x, center.y - circle.center.y)
  for y in -radius..=radius {
    for x in -radius..=radius {
      is_off = (across + x).pow(2) + (down + y).pow(2) > circle.radius.pow(2)
      if is_off and x * x + y * y <= radius * radius { return false }
    }
  }

  true
}

test "dots that only overlap the edge are left behind, and the others are painted where they ride to" {
  set_time_limit(120s)
  tab = open_true_size_card()
  lay_circle(tab, "Shield", left_circle)
  throw_at(tab, 270.0, 375.0, paper: "Cherry", amount: "Pinch")
  before = loose_dots(tab)
  slide(tab, 0, -250)
  expect counts(tab) == (0, 260)
  expect loose_dots(tab)
    == before.map(dot => if is_wholly_on(dot, left_circle) { moved(dot, 0, -250) } else { dot })

  riders = before.filter(dot => dot.disc.center.x < 240 and is_wholly_on(dot, left_circle))
  expect not are_painted(tab, riders).has(true)
  expect not are_painted(tab, riders.map(dot => moved(dot, 0, -250))).has(false)
}

test "a stencil that's slid partly off the card loses the dots there, but none of its shape" {
  set_time_limit(120s)
  tab = open_true_size_card()
  lay_circle(tab, "Shield", left_circle)
  throw_at(tab, 150.0, 375.0, paper: "Cherry", amount: "Pinch")
  kept = loose_dots(tab).filter(dot => dot.disc.center.x >= 150)
  slide(tab, -150, 0)
  expect 100 < kept.size < 160 and counts(tab) == (0, kept.size)
  expect loose_dots(tab) == kept.map(dot => moved(dot, -150, 0))
  slide(tab, 375, 0)
  expect covered_of(tab, [245, 265, 485, 505]) == [265, 485]
  expect loose_dots(tab) == kept.map(dot => moved(dot, 225, 0))

  slide(tab, 900, 0)
  slide(tab, 0, 0)
  start_drag(tab, (100.0, 100.0), (200.0, 100.0))
  tab.press("escape")
  tab.pointer_up()
  expect slides(tab) == [(-150, 0), (375, 0)]
}

test "a slide uncovers wet glue, and neither moves it nor dries it" {
  set_time_limit(120s)
  tab = open_true_size_card()
  for label in ["Slow glue", "Round"] { tab.click(label) }
  drag(tab, (100.0, 375.0), (200.0, 375.0))
  lay_circle(tab, "Shield", left_circle)
  expect hint(tab) == "All the wet glue is covered. Lift a stencil to use it."
  tab.click("Slide")
  expect hint(tab) == "All the wet glue is covered. Drag to slide the latest stencil."
  slide(tab, 750, 0)
  expect hint(tab) == "Drag anywhere on the card to slide the latest stencil."
  expect wetness(tab) == ["Slow: 6 throws left"]
  expect looks_wet(tab, 150.0, 375.0) and not looks_wet(tab, 900.0, 375.0)
  throw_at(tab, 150.0, 375.0, paper: "Cherry", amount: "Pinch")
  expect counts(tab).0 > 20
}

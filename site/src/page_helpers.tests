// Steps and questions that the page tests share. Places are in the card's units.
import json { Json }
import test_tabs { BrowserTab, TestColor, TestFile, css, open_blank_tab, open_tab, wait }
import ./card { Card }
import ./geometry { Point }
import ./materials { Stock }
import ./project { Move, Project }
import ./vector { Vector }

pub fn card() -> Text { css("#card") }

// Opens the page in a new tab. On a first visit, it has the welcome card.
pub fn open_page() -> BrowserTab {
  tab = open_tab("/")
  tab.set_frame_rate(5)
  tab
}

pub fn open_blank_card(has_touch: Bool = false) -> BrowserTab {
  tab = open_blank_tab()
  if has_touch { tab.add_touch_screen() }
  tab.visit("/")
  tab.set_frame_rate(5)
  tab.click("New card")
  tab.click("Blank")
  tab
}

// At this size a pixel is a unit of the card, so the pointer can go to any place.
pub fn open_true_size_card() -> BrowserTab {
  tab = open_blank_card()
  tab.resize(1426, 1000)
  expect tab.bounding_box(card()).width == 1050.0
  tab
}

pub fn start_drag(tab: BrowserTab, from: (F64, F64), to: (F64, F64)) {
  tab.point_at(card(), from.0, from.1)
  tab.pointer_down()
  tab.point_at(card(), to.0, to.1)
}

pub fn drag(tab: BrowserTab, from: (F64, F64), to: (F64, F64)) { drag_through(tab, [from, to]) }

pub fn drag_through(tab: BrowserTab, places: [(F64, F64)]) {
  for i, place in places {
    tab.point_at(card(), place.0, place.1)
    if i == 0 { tab.pointer_down() }
  }

  tab.pointer_up()
}

pub fn click_at(tab: BrowserTab, x: F64, y: F64) { drag(tab, (x, y), (x, y)) }

// A drag by a finger.
pub fn swipe(tab: BrowserTab, from: (F64, F64), to: (F64, F64)) {
  tab.finger_down(card(), from.0, from.1)
  tab.finger_move(card(), to.0, to.1)
  tab.finger_up()
}

// Picks a glue, such as "Slow", and drags with it.
pub fn draw(tab: BrowserTab, glue: Str, from: (F64, F64), to: (F64, F64)) {
  tab.click("{glue} glue")
  drag(tab, from, to)
}

// The colors of one of the card's canvases at these places, once the next frame has been painted.
pub fn colors_on(tab: BrowserTab, canvas: Str, places: [(F64, F64)]) -> List<TestColor> {
  wait(250ms)
  zoom = tab.bounding_box(css(canvas)).width / 1050.0
  places.map(((x, y)) => tab.color_at(css(canvas), x * zoom, y * zoom))
}

pub fn color_on(tab: BrowserTab, canvas: Str, x: F64, y: F64) -> TestColor {
  colors_on(tab, canvas, [(x, y)])[0]
}

pub fn is_red(color: TestColor) -> Bool { color.r > color.b + 60 }
pub fn is_blue(color: TestColor) -> Bool { color.b > color.r + 60 }

pub fn looks_wet(tab: BrowserTab, x: F64, y: F64) -> Bool { color_on(tab, "#glue", x, y).a > 200 }

// Throws at one place, and waits until every dot is at rest. A paper or an amount is picked first.
pub fn throw_at(tab: BrowserTab, x: F64, y: F64, paper: Str? = none, amount: Str? = none) {
  if paper is some(label) { tab.click(label) }
  if amount is some(label) { tab.click(label) }
  click_at(tab, x, y)
  wait(2.2s)
}

pub fn tip(tab: BrowserTab) {
  tab.click("Tip the card")
  wait(2.2s)
}

// The stuck and loose dots, as the page counts them.
pub fn counts(tab: BrowserTab) -> (Int, Int) {
  numbers =
    tab.texts(css(".counts"))[0].replace(",", "").words().list().filter_map(word => word.to_int())
  (numbers[0], numbers[1])
}

// The colors at twenty places along a level line, on one canvas. Bare places are left out.
pub fn colors_along(tab: BrowserTab, canvas: Str, y: F64) -> List<TestColor> {
  places = List.filled_by(20, i => (420.0 + 8.0 * F64(i), y))
  colors_on(tab, canvas, places).filter(color => color.a == 255)
}

pub fn wetness(tab: BrowserTab) -> List<Text> { tab.texts(css(".wetness li")) }

pub const all_fresh: List<Text> = [
  "Quick: 1 throw left",
  "Medium: 3 throws left",
  "Slow: 6 throws left",
]

data Stored { moves: List<Move>, stock: Stock }
Stored is Json

pub fn store_moves(tab: BrowserTab, take moves: List<Move>, is_heard: Bool = true) {
  tab.store(:local, "card", json.encode(Stored { moves, stock: :cream }), is_heard: is_heard)
}

pub fn saved_moves(tab: BrowserTab) -> List<Move> {
  text = tab.stored(:local, "card") else panic("nothing has been saved")
  json.decode<Stored>(text).moves
}

// The card that the tab's saved moves make. It's worked out here, and not by the page.
pub fn saved_card(tab: BrowserTab) -> Card { Project(saved_moves(tab)).draft.card }

// The middle of the aim that's drawn on the card, for glue or for confetti, if there is one.
pub fn aim_of(tab: BrowserTab) -> Point? {
  shapes = css("#card .aim .area, #card .glue-preview")
  if tab.count(shapes) == 0 { return none }
  (frame, aim) = (tab.bounding_box(card()), tab.bounding_box(shapes))
  middle = Vector { x: aim.x + aim.width / 2.0 - frame.x, y: aim.y + aim.height / 2.0 - frame.y }
  (middle * (1050.0 / frame.width)).rounded()
}

// Presses the Tab key until the target has the focus.
pub fn tab_to(tab: BrowserTab, target: Str, key: Str = "tab") {
  for _ in 0..80 {
    if tab.is_focused(target) { return }
    tab.press(key)
  }

  panic("the keyboard never reached {target}")
}

pub fn open_touch_screen(width: Int, height: Int) -> BrowserTab {
  tab = open_blank_tab()
  tab.add_touch_screen()
  tab.resize(width, height)
  tab.visit("/")
  tab.set_frame_rate(5)
  tab
}

// Unlike the other places here, these two are in pixels of the window.
pub fn middle_of(tab: BrowserTab, target: Str) -> Vector {
  box = tab.bounding_box(target)
  Vector { x: box.x + box.width / 2.0, y: box.y + box.height / 2.0 }
}

// Taps whatever is at a place.
pub fn touch(tab: BrowserTab, place: Vector) {
  top = css(
    ["dialog.confirm", "dialog"].first_where(layer => tab.count(css(layer)) > 0) else "html"
  )
  box = tab.bounding_box(top)
  tab.finger_down(top, place.x - box.x, place.y - box.y)
  tab.finger_up()
}

// Chooses a pattern or an earlier card, and waits until the old card has been put aside.
pub fn new_card(tab: BrowserTab, choice: Str) {
  tab.click("New card")
  tab.click(choice)
  expect tab.count(css("dialog")) == 0
}

// How many earlier cards the New card dialog has.
pub fn listed(tab: BrowserTab) -> Int {
  tab.click("New card")
  count = tab.count(css(".earlier li"))
  tab.click("Cancel")
  count
}

// A slow line on Midnight, with one handful thrown at it. It begins with a blank card.
pub fn make_midnight_card(tab: BrowserTab) {
  for label in ["Midnight card", "Slow glue", "Round"] { tab.click(label) }
  drag(tab, (200.0, 300.0), (850.0, 300.0))
  throw_at(tab, 500.0, 300.0, paper: "Cherry", amount: "Handful")
}

pub fn hint(tab: BrowserTab) -> Text { tab.texts(css(".hint"))[0] }

pub data Circle { center: Point, radius: Int }

pub const middle_circle = Circle { center: Point { x: 525, y: 375 }, radius: 200 }
pub const left_circle = Circle { center: Point { x: 150, y: 375 }, radius: 120 }

// Lays it as a "Shield" or a "Window".
pub fn lay_circle(tab: BrowserTab, cut: Str, circle: Circle) {
  for label in [cut, "Circle stencil"] { tab.click(label) }
  (x, y) = (F64(circle.center.x), F64(circle.center.y))
  drag(tab, (x, y), (x + F64(circle.radius), y))
}

// The drag is centered on the card, wherever the stencil is.
pub fn slide(tab: BrowserTab, across: Int, down: Int) {
  tab.click("Slide")
  (x, y) = (525 - across / 2, 375 - down / 2)
  drag(tab, (F64(x), F64(y)), (F64(x + across), F64(y + down)))
}

pub fn coat_with(tab: BrowserTab, glue: Str) {
  for label in ["{glue} glue", "Coat"] { tab.click(label) }
}

// How many stencils the page says are down.
pub fn stencils_down(tab: BrowserTab) -> Int {
  tab.texts(css(".down"))[0].strip_suffix(" of 12")?.to_int() else panic("that isn't a count")
}

pub fn looks_covered(tab: BrowserTab, x: F64, y: F64) -> Bool {
  color_on(tab, "#stencils", x, y).a > 100
}

pub fn looks_coated(tab: BrowserTab, x: F64, y: F64) -> Bool {
  color_on(tab, "#glue", x, y).a > 100
}

// The browser encodes and decodes pictures in real time, which the page's clock knows nothing of.
// `becomes_true` asks only twice if no timer is set, so this asks many times over.
pub fn is_true_once_encoded(condition: fn() -> Bool) -> Bool {
  for _ in 0..2000 {
    if condition() { return true }
    wait(5ms)
  }

  false
}

// What the page says of its card, and a line across each of its canvases.
pub data Sight { counts: (Int, Int), wetness: List<Text>, stencils: Int, colors: List<TestColor> }

pub fn sight_of(tab: BrowserTab) -> Sight {
  places = List.filled_by(12, i => (152.0 + 30.0 * F64(i), 350.0))
  canvases = ["#picture", "#glue", "#stencils", "#loose"]
  Sight {
    counts: counts(tab),
    wetness: wetness(tab),
    stencils: stencils_down(tab),
    colors: colors_along(tab, "#picture", 330.0)
      + canvases.flat_map(canvas => colors_on(tab, canvas, places)),
  }
}

// Presses Download in the Save dialog, and gives the file.
pub fn press_download(tab: BrowserTab) -> TestFile {
  tab.click("Download")
  expect is_true_once_encoded(() => tab.is_visible("Downloaded as confetti-card.png."))
  tab.downloads().last() else panic("nothing was downloaded")
}

// The moves of each listed card, as choosing it gives them. Choosing from the end brings each to
// the front as the next is chosen, so the list ends as it began. The present card has to be blank.
pub fn moves_listed(tab: BrowserTab) -> List<List<Move>> {
  var found = List<List<Move>>()
  count = listed(tab)
  for _ in 0..count {
    new_card(tab, "Earlier card {count}")
    found.insert(0, saved_moves(tab))
    new_card(tab, "Blank")
  }

  found
}

// Puts aside a card that has one level line, and gives its moves.
pub fn put_aside_a_line(tab: BrowserTab, y: F64) -> List<Move> {
  drag(tab, (200.0, y), (850.0, y))
  moves = saved_moves(tab)
  new_card(tab, "Blank")
  moves
}

// A card of three moves: a Medium line, a pinch at its middle, and a tip.
pub fn open_tipped_card() -> BrowserTab {
  tab = open_blank_card()
  expect tab.is_disabled("Replay")
  draw(tab, "Medium", (100.0, 330.0), (950.0, 330.0))
  throw_at(tab, 500.0, 330.0, amount: "Pinch")
  tip(tab)
  tab
}

pub fn is_chosen(tab: BrowserTab, label: Str) -> Bool {
  tab.attribute(label, "aria-pressed") == "true"
}

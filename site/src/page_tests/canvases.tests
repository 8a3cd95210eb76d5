// These hold each canvas up against a plain picture of the card that the saved moves make. The
// scripts test/graphics_restart_*.py check that the canvases outlast a restart of the graphics.
import test_tabs { BrowserTab, TestColor, css, wait }
import ../card { Card }
import ../geometry { card_width }
import ../helpers { at }
import ../likeness { Likeness, has_hue, loose_dots_of, stencils_of, stuck_dots_of, wet_glue_of }
import ../page_helpers {
  click_at, color_on, colors_along, colors_on, counts, draw, looks_wet, open_blank_card, saved_card,
  saved_moves, start_drag, store_moves, throw_at, tip, wetness,
}
import ../project { Move }
import ../stencil { Stencil }

with test_tabs

// A few of these places, spread evenly through them.
fn some_of(places: [Int]) -> List<Int> {
  count = min(places.size, 12)
  List.filled_by(count, i => places[(2 * i + 1) * places.size / (2 * count)])
}

// Reading a pixel is slow, so this looks where the canvas should just have gained or lost
// something, and at some of what it should have kept.
fn expect_canvas(tab: BrowserTab, canvas: Str, before: Likeness, now: Likeness) {
  var gained = List<Int>(), lost = List<Int>(), kept = List<Int>(), bare = List<Int>()
  for place, spot in now.spots {
    match (spot, spot == before.spots[place]) {
      (:inked(_) | :filmed(_) | :papered, false) => gained.push(place)
      (:inked(_) | :filmed(_) | :papered, true) => kept.push(place)
      (:bare, false) => if before.spots[place] != :unsure { lost.push(place) }
      (:bare, true) => bare.push(place)
      (:unsure, _) => {}
    }
  }

  zoom = tab.bounding_box(css(canvas)).width / F64(card_width)
  for place in some_of(gained) + some_of(lost) + some_of(kept) + some_of(bare) {
    (x, y) = (place % card_width, place / card_width)
    color = tab.color_at(css(canvas), F64(x) * zoom, F64(y) * zoom)

    // Wet glue has a white gleam along it, and dry glue leaves a faint stain on the picture.
    is_gleam = canvas == "#glue" and color.a == 255 and min(color.r, min(color.g, color.b)) > 230
    expect match now.spots[place] {
      :inked(hue) => has_hue(color, hue) or is_gleam
      :filmed(hue) => 100 <= color.a < 220 and has_hue(TestColor { ..color, a: 255 }, hue)
      :papered => 100 <= color.a < 170
      else => color.a < 100
    }
  }
}

fn expect_canvases(tab: BrowserTab, before: Card, now: Card) {
  expect counts(tab) == (now.stuck_count(), now.loose.size)
  expect_canvas(tab, "#picture", stuck_dots_of(before), stuck_dots_of(now))
  expect_canvas(tab, "#glue", wet_glue_of(before), wet_glue_of(now))
  expect_canvas(tab, "#loose", loose_dots_of(before), loose_dots_of(now))
  if before.has_stencil() or now.has_stencil() {
    expect_canvas(tab, "#stencils", stencils_of(before), stencils_of(now))
  }
}

// Expects the page to have gone from showing `card` to showing the saved one, which replaces it.
fn expect_change(tab: BrowserTab, edit card: Card) {
  wait(2.2s)
  now = saved_card(tab)
  expect now != card
  expect_canvases(tab, card, now)
  card = now
}

fn open_sharp_card() -> BrowserTab {
  tab = open_blank_card()
  tab.resize(1280, 800, pixel_ratio: 2.0)
  tab
}

test "dots that the nozzle brushes away are gone from the card, until that's undone" {
  set_time_limit(120s)
  tab = open_sharp_card()
  var card = Card()
  throw_at(tab, 500.0, 375.0, paper: "Cherry")
  expect_change(tab, edit card)

  tab.click("Broad")
  draw(tab, "Medium", (200.0, 375.0), (800.0, 375.0))
  expect_change(tab, edit card)
  expect card.loose.size < 900 and card.stuck_count() == 0
  tab.click("Undo")
  expect_change(tab, edit card)
  tab.click("Redo")
  expect_change(tab, edit card)

  throw_at(tab, 500.0, 375.0, paper: "Cobalt")
  expect_change(tab, edit card)
  tip(tab)
  expect_change(tab, edit card)
}

test "slow glue that's sealed under dry glue doesn't look wet, and catches nothing" {
  set_time_limit(120s)
  tab = open_sharp_card()
  tab.click("Round")
  draw(tab, "Slow", (100.0, 375.0), (950.0, 375.0))
  var card = Card()
  expect_change(tab, edit card)
  tab.click("Broad")
  draw(tab, "Quick", (300.0, 375.0), (700.0, 375.0))
  expect_change(tab, edit card)

  // This one is too far off to touch any glue, and only dries it.
  throw_at(tab, 500.0, 100.0, paper: "Fern", amount: "Pinch")
  expect_change(tab, edit card)
  expect not looks_wet(tab, 500.0, 375.0) and looks_wet(tab, 150.0, 375.0)

  throw_at(tab, 500.0, 375.0, paper: "Violet")
  expect_change(tab, edit card)
  expect card.stuck_count() == 0
  throw_at(tab, 150.0, 375.0, paper: "Lemon")
  expect_change(tab, edit card)
  expect card.stuck_count() > 20

  // Fresh glue lies on top of those dots.
  draw(tab, "Medium", (150.0, 300.0), (150.0, 450.0))
  expect_change(tab, edit card)
}

test "glue looks wet until the last dot of the throw that dries it has landed" {
  set_time_limit(120s)
  tab = open_sharp_card()
  draw(tab, "Quick", (100.0, 375.0), (950.0, 375.0))
  var card = Card()
  expect_change(tab, edit card)

  // Before any dot is down, the card looks as it did.
  tab.click("Cherry")
  click_at(tab, 600.0, 375.0)
  wait(400ms)
  expect_canvases(tab, saved_card(tab), card)

  wait(600ms)
  expect looks_wet(tab, 150.0, 375.0)
  expect 0 < counts(tab).0 < saved_card(tab).stuck_count()
  expect_change(tab, edit card)
  expect not looks_wet(tab, 150.0, 375.0)
}

test "the canvases show the whole card on opening, after a resize and after a new card is undone" {
  set_time_limit(120s)
  tab = open_sharp_card()
  var card = Card()
  tab.click("Undo")
  expect_change(tab, edit card)
  throw_at(tab, 525.0, 560.0, paper: "Cobalt")
  expect_change(tab, edit card)

  tab.resize(1000, 900, pixel_ratio: 3.0)
  wait(500ms)
  expect_canvases(tab, Card(), card)
  tab.reload()
  wait(500ms)
  expect_canvases(tab, Card(), card)
}

test "the glue at the point of a sharp turn looks wet, since dots will stick to it" {
  tab = open_sharp_card()
  tab.click("Broad")
  start_drag(tab, (300.0, 300.0), (508.0, 300.0))
  tab.point_at(page_helpers.card(), 300.0, 310.0)
  tab.pointer_up()
  [:glue(piping)] = saved_moves(tab) else panic("expected one move, of glue")
  turn = piping.paths[0][1]
  expect looks_wet(tab, F64(turn.x + 24), F64(turn.y))
  expect not looks_wet(tab, F64(turn.x + 28), F64(turn.y))
}

test "a coat is an even film, and leaves the picture as it was when it's dry" {
  set_time_limit(120s)
  tab = open_sharp_card()
  draw(tab, "Slow", (100.0, 375.0), (950.0, 375.0))
  throw_at(tab, 500.0, 375.0, paper: "Cherry", amount: "Pinch")
  var card = Card()
  expect_change(tab, edit card)
  picture = colors_along(tab, "#picture", 375.0)

  tab.click("Quick glue")
  tab.click("Coat")
  expect_change(tab, edit card)
  expect card.loose.is_empty() and wetness(tab) == ["Quick: 1 throw left"]
  film = colors_on(tab, "#glue", [(0.0, 0.0), (150.0, 375.0), (500.0, 375.0), (1049.0, 749.0)])
  expect film.all(color => color == film[0])

  throw_at(tab, 150.0, 150.0, paper: "Fern")
  expect_change(tab, edit card)
  expect wetness(tab) == ["No wet glue"] and color_on(tab, "#picture", 800.0, 600.0).a == 0
  expect picture.size > 5 and colors_along(tab, "#picture", 375.0) == picture
}

test "stencils are seen where they cover the card, and glue only where it got past them" {
  set_time_limit(120s)
  tab = open_sharp_card()
  window = Move.lay(Stencil { cut: :window, shape: :strokes([[at(525, 375)]], 300) })
  shields = List.filled_by(11, i => Move.lay(Stencil {
    cut: :shield,
    shape: :strokes([[at(300 + 10 * i, 375)]], 120),
  }))

  store_moves(tab, [window] + shields)
  var card = Card()
  expect_change(tab, edit card)

  // The card shows through eleven sheets as well as through one.
  expect color_on(tab, "#stencils", 350.0, 375.0).a < 170
  tab.click("Coat")
  tab.click("Broad")
  draw(tab, "Quick", (50.0, 375.0), (1000.0, 375.0))
  expect_change(tab, edit card)
  expect looks_wet(tab, 600.0, 375.0) and color_on(tab, "#picture", 600.0, 375.0).a > 0
  for canvas in ["#picture", "#glue"] {
    expect colors_on(tab, canvas, [(100.0, 375.0), (517.0, 375.0), (828.0, 375.0)])
      .all(color => color.a == 0)
  }

  for _ in 0..13 { tab.click("Undo") }
  expect_change(tab, edit card)
  expect card.cover.stencils.size == 1
}

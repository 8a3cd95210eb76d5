// The page in windows of every shape.
import test_tabs { BrowserTab, css, open_tab, wait }
import ../geometry { Coordinate }
import ../handful { Handful }
import ../helpers { at }
import ../materials { Glue }
import ../page_helpers { card, counts, open_blank_card, open_touch_screen, store_moves, wetness }
import ../piping { Piping }
import ../project { Move }

with test_tabs

test "the page fits each size of screen, and the card holds still as the bars change" {
  set_time_limit(120s)
  for (width, height) in [(360, 740), (768, 1024), (1024, 700), (1280, 720)] {
    tab = open_blank_card()
    tab.resize(width, height)
    bare = tab.bounding_box(card())
    tab.click("New card")
    tab.click("Cake")
    full = tab.bounding_box(card())
    expect (full.width, full.height) == (bare.width, bare.height) and full.width > 300.0
    expect not tab.overflows_horizontally(css("html"))
    expect tab.bounding_boxes(css(".bar > *")).all(box => box.x + box.width <= F64(width))
    tab.close()
  }
}

test "the card and the Save button can be reached in a window that's zoomed to 300%" {
  tab = open_tab("/")
  tab.resize(427, 240, pixel_ratio: 3.0)
  expect tab.bounding_boxes(css(".stage, .spot")).all(box => box.height > 150.0)
  tab.click("Save")
  expect tab.is_visible("Download")
}

fn expect_room(tab: BrowserTab, width: Int, height: Int, has_touch: Bool) {
  tab.resize(width, height)
  table = tab.bounding_box(css(".table"))
  expect table.x + table.width <= F64(width) and tab.bounding_box(card()).width > 200.0
  for box in tab.bounding_boxes(css(".bar button, .bar li, .counts, #card")) {
    expect table.x <= box.x and box.x + box.width <= table.x + table.width
    expect table.y <= box.y and box.y + box.height <= table.y + table.height
  }

  if has_touch {
    expect tab.bounding_boxes(css(".bar button")).all(box => min(box.width, box.height) >= 44.0)
  }
}

test "in a window of any shape, the card is large enough to use and nothing by it is cut off" {
  set_time_limit(240s)
  has_touch = each(false, true)
  tab = open_blank_card(has_touch: has_touch)
  tab.click("New card")
  tab.click("Cake")
  for width in [320, 427, 568, 639, 640, 660, 700, 899, 900, 1280] {
    for height in [200, 320, 500, 900] { expect_room(tab, width, height, has_touch) }
  }
}

fn shower_at(x: Coordinate, seed: Int) -> Move {
  place = at(x, 300)
  :throw(Handful { from: place, to: place, amount: :shower, papers: [:cherry], seed: u32(seed) })
}

// The moves of a card that fills the bars, with long counts and a range of throws for two glues.
fn crowded() -> List<Move> {
  lines = [100, 200].map(x => Glue.all.map(glue => Move.glue(Piping {
    glue,
    nozzle: :fine,
    paths: [[at(x, 650 + 20 * Int(glue))]],
  })))

  showers = List.filled_by(10, i => shower_at(200 + 150 * (i % 5), i))
  [Move.coat(:slow)] + showers + lines[0] + [shower_at(800, 0)] + lines[1]
}

test "full bars leave room for the card and fit, in the tightest window of each layout" {
  set_time_limit(240s)
  has_touch = each(false, true)
  tab = open_blank_card(has_touch: has_touch)
  store_moves(tab, crowded())
  expect min(counts(tab).0, counts(tab).1) >= 10_000
  expect wetness(tab)[1..] == ["Medium: 2–3 throws left", "Slow: 5–6 throws left"]
  for width in [320, 660, 674, 680, 700, 740, 976, 1012, 1256] {
    for height in [330, 400, 900] { expect_room(tab, width, height, has_touch) }
  }
}

test "on a small phone that's held sideways, the card is large and its buttons are in sight" {
  set_time_limit(120s)
  tab = open_touch_screen(667, 375)
  expect tab.count(css(".wetness li")) == 3 and tab.bounding_box(card()).width >= 250.0
  for width in [660, 667, 676, 680, 700, 740] {
    for height in [331, 375] {
      tab.resize(width, height)
      expect tab.bounding_box(card()).width > 200.0
      for box in tab.bounding_boxes(css(".bar button, #card")) {
        expect box.x + box.width <= F64(width) and 0.0 <= box.y <= F64(height) - box.height
      }
    }
  }

  for (width, height, least) in [(390, 800, 370.0), (1280, 800, 904.0)] {
    tab.resize(width, height)
    expect tab.bounding_box(card()).width >= least
  }
}

test "on a phone, the help opens at its start, with Got it in sight" {
  tab = open_tab("/")
  tab.resize(390, 660)
  tab.click("Help")
  wait(1s)
  got_it = tab.bounding_box("Got it")
  expect tab.bounding_box(css("dialog h2")).y > 0.0 and got_it.y + got_it.height < 660.0
}

// How the New card dialog lists earlier cards, with their pictures.
import test_tabs { BrowserTab, TestColor, becomes_true, css, wait }
import ../handful { Handful }
import ../helpers { at }
import ../keeping { Kept }
import ../page_helpers {
  coat_with, colors_on, drag, is_blue, is_red, is_true_once_encoded, lay_circle, make_midnight_card,
  middle_circle, new_card, open_blank_card, open_touch_screen, saved_moves, stencils_down,
}
import ../piping { Piping }
import ../project { Move }

with test_tabs

fn picture(number: Int) -> Text { "[aria-label='Earlier card {number}'] canvas" }

// The colors along a level line of a listed card's picture, from x = 420 to 572.
fn pictured(tab: BrowserTab, number: Int, y: F64) -> List<TestColor> {
  expect is_true_once_encoded(() => tab.color_at(css(picture(number)), 5.0, 5.0).a == 255)
  colors_on(tab, picture(number), List.filled_by(20, i => (420.0 + 8.0 * F64(i), y)))
}

fn is_near(color: TestColor, r: Int, g: Int, b: Int) -> Bool {
  [color.r - r, color.g - g, color.b - b].all(difference => difference.abs() < 16)
}

test "each card is pictured on its own color, with its stuck dots, loose dots and wet glue" {
  set_time_limit(120s)
  tab = open_blank_card()
  make_midnight_card(tab)

  // It's put aside during a replay, when the table shows a bare card.
  tab.click("Replay")
  new_card(tab, "Blank")
  for label in ["Kraft card", "Broad"] { tab.click(label) }
  drag(tab, (200.0, 650.0), (850.0, 650.0))
  new_card(tab, "Hearts")
  tab.click("Mint card")
  tab.reload()
  tab.click("New card")

  expect pictured(tab, 2, 650.0).all(color => is_near(color, 0x1c, 0x21, 0x42))
  expect pictured(tab, 2, 292.0).count(is_red) > 12
  expect pictured(tab, 2, 360.0).count(is_red) > 2
  expect pictured(tab, 1, 300.0).all(color => is_near(color, 0xcb, 0xa7, 0x7a))
  expect pictured(tab, 1, 660.0).all(is_blue)
}

// A card of glue and 100 handfuls, which takes most of a second to make.
fn busy_card(number: Int) -> Kept {
  line = Piping { glue: :slow, nozzle: :broad, paths: [[at(100, 300), at(900, 100 + number)]] }
  throws = List.filled_by(100, i => Move.throw(Handful {
    from: at(10 * i, 300),
    to: at(10 * i, 300),
    amount: :handful,
    papers: [:cherry],
    seed: u32(number),
  }))

  Kept { moves: [Move.glue(line)] + throws, stock: :kraft, picture: [] }
}

test "on a phone, 20 busy cards and Cancel can be reached, and only those in sight are read" {
  set_time_limit(120s)
  tab = open_touch_screen(390, 800)
  new_card(tab, "Blank")
  cards = List.filled_by(20, busy_card)
  for i, kept in cards { tab.store_file("earlier/{i.zero_pad(2)}", kept.text()) }
  tab.reload()
  tab.tap("New card")
  expect tab.count(css(".earlier li")) == 20 and not tab.overflows_horizontally(css("dialog"))
  wait(1s)
  were_read = css(".earlier canvas[style]")
  expect tab.count(were_read) <= 6

  // Cancel stays in sight, however far the list has been scrolled.
  for number in 1..=20 {
    for label in ["Earlier card {number}", "Remove earlier card {number}"] {
      tab.focus(label)
      (box, cancel) = (tab.bounding_box(label), tab.bounding_box("Cancel"))
      expect 0.0 <= box.x and box.x + box.width <= 390.0
      expect 0.0 <= box.y and box.y + box.height <= tab.bounding_box(css("dialog footer")).y
      expect cancel.y + cancel.height <= 800.0
    }
  }

  expect becomes_true(30s, () => tab.count(were_read) == 20)
  tab.tap("Cancel")
  wait(1s)
  tab.tap("New card")
  tab.tap("Earlier card 20")
  expect saved_moves(tab) == cards[19].moves
}

test "a list that takes more than one frame to draw is drawn down to its last card" {
  set_time_limit(120s)
  tab = open_blank_card()
  kept = Kept { moves: [:tip], stock: :mint, picture: [] }
  for i in 0..45 { tab.store_file("earlier/{i}", kept.text()) }
  tab.click("New card")
  expect becomes_true(30s, () => tab.count(css(".earlier li")) == 45)
  tab.click("Earlier card 45")
  expect saved_moves(tab) == [:tip]
}

test "a card's picture shows its stencils and its coat" {
  tab = open_blank_card()
  tab.click("Midnight card")
  lay_circle(tab, "Window", middle_circle)
  coat_with(tab, "Medium")
  new_card(tab, "Hearts")
  expect stencils_down(tab) == 0
  tab.click("New card")
  expect pictured(tab, 1, 60.0).all(color => color.r > 110 and color.g > 110)
  expect pictured(tab, 1, 375.0).all(color => color.r > color.g + 60)
}

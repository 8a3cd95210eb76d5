import test_tabs { BrowserTab, TestColor, becomes_true, css }
import ./page_helpers { colors_on, drag, make_card_a, new_card, open_blank_card }

with test_tabs

fn picture(number: Int) -> Text { "[aria-label='Earlier card {number}'] canvas" }

// The colors along a level line of a listed card's picture, from x = 420 to 572.
fn pictured(tab: BrowserTab, number: Int, y: F64) -> List<TestColor> {
  expect becomes_true(5s, () => tab.color_at(css(picture(number)), 5.0, 5.0).a == 255)
  colors_on(tab, picture(number), List.filled_by(20, i => (420.0 + 8.0 * F64(i), y)))
}

fn is_near(color: TestColor, r: Int, g: Int, b: Int) -> Bool {
  [color.r - r, color.g - g, color.b - b].all(difference => difference.abs() < 16)
}

fn is_red(color: TestColor) -> Bool { color.r > color.b + 40 }

test "each card is pictured on its own color, with its stuck dots, loose dots and wet glue" {
  set_time_limit(120s)
  tab = open_blank_card()
  make_card_a(tab)

  // It's put aside during a replay, when the table shows a bare card.
  tab.click("Replay")
  new_card(tab, "Blank")
  for label in ["Kraft card", "Broad"] { tab.click(label) }
  drag(tab, (200.0, 650.0), (850.0, 650.0))
  new_card(tab, "Hearts")
  tab.click("Mint card")
  tab.reload()
  tab.click("New card")

  expect pictured(tab, 2, 650.0).all(color => is_near(color, 0x1c, 0x21, 0x42))
  expect pictured(tab, 2, 292.0).count(is_red) > 12
  expect pictured(tab, 2, 360.0).count(is_red) > 2
  expect pictured(tab, 1, 300.0).all(color => is_near(color, 0xcb, 0xa7, 0x7a))
  expect pictured(tab, 1, 660.0).all(color => color.b > color.r + 60)
}

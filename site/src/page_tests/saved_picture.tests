// The Save dialog, and the file that it downloads.
import test_tabs { TestColor, css }
import ../geometry { card_width }
import ../likeness { Spot, has_hue, stuck_dots_of }
import ../page_helpers {
  card, click_at, color_on, colors_along, draw, open_blank_card, open_page, press_download,
  saved_card, throw_at,
}
import ../png_reading { Picture }

with test_tabs

fn is_midnight(color: TestColor) -> Bool {
  color.a == 255 and color.r < 70 and color.r < color.b < 100
}

test "the picture has the stuck dots on the chosen card, with no loose dots or wet glue" {
  set_time_limit(120s)
  tab = open_blank_card()
  tab.click("Midnight card")
  expect is_midnight(color_on(tab, "#stock", 500.0, 375.0))
  draw(tab, "Slow", (100.0, 330.0), (950.0, 330.0))
  expect tab.is_disabled("Save")
  throw_at(tab, 500.0, 375.0, paper: "Cherry")
  expect colors_along(tab, "#loose", 420.0).size > 1

  tab.click("Save")
  expect colors_along(tab, "#keepsake", 330.0).count(color => color.r > 150) > 5
  expect colors_along(tab, "#keepsake", 420.0).count(is_midnight) == 20
  expect is_midnight(color_on(tab, "#keepsake", 150.0, 330.0))

  file = press_download(tab)
  expect tab.downloads().size == 1
  expect file.name == "confetti-card.png" and file.body[1..].starts_with("PNG")
  expect file.body.be32(16) == 2100 and file.body.be32(20) == 1500

  tab.click("Back to the table")
  expect tab.is_enabled("Tip the card")
}

// Cream, with room for the card's fibers and the stain of dry glue.
fn is_cream(color: TestColor) -> Bool {
  color.a == 255 and color.r > 225 and color.g > 215 and 190 < color.b < color.r - 10
}

test "the downloaded file has the stuck dots in their places and colors, and nothing else" {
  set_time_limit(120s)
  tab = open_page()
  for label in ["Mix", "Cobalt", "Fern", "Lemon"] { tab.click(label) }

  // It's saved while this throw is still in the air, and leaves loose dots and wet glue.
  click_at(tab, 525.0, 560.0)
  tab.click("Save")
  picture = Picture.read(press_download(tab).body)
  card = saved_card(tab)
  expect card.stuck_count() > 5200 and card.loose.size > 100

  spots = stuck_dots_of(card).spots
  var wrong = List<(Int, Int, Spot, TestColor)>()
  for place, spot in spots {
    (x, y) = (place % card_width, place / card_width)
    color = picture.color_at(2 * x, 2 * y)
    is_right = match spot {
      :inked(hue) => has_hue(color, hue)
      :bare => is_cream(color)
      :filmed(_) | :papered => false
      :unsure => true
    }

    if not is_right { wrong.push((x, y, spot, color)) }
  }

  expect wrong == []

  // The likeness is sure of enough places for that to mean something.
  expect spots.count(spot => spot is :inked(_)) > 15_000
    and spots.count(spot => spot == :bare) > 500_000
}

test "the shortcut for Save opens nothing while no dot is stuck" {
  tab = open_blank_card()
  tab.press_in(card(), "ctrl+s")
  expect tab.count(css("dialog")) == 0
}

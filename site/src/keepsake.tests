import test_tabs { TestColor, becomes_true }
import ./page_helpers { color_on, colors_along, drag, open_blank_card, throw_at }

with test_tabs

fn is_midnight(color: TestColor) -> Bool {
  color.a == 255 and color.r < 70 and color.r < color.b < 100
}

test "the picture has the stuck dots on the chosen card, with no loose dots or wet glue" {
  set_time_limit(120s)
  tab = open_blank_card()
  tab.click("Midnight card")
  expect is_midnight(color_on(tab, "#stock", 500.0, 375.0))
  tab.click("Slow glue")
  drag(tab, (100.0, 330.0), (950.0, 330.0))
  expect tab.is_disabled("Save")
  tab.click("Cherry")
  throw_at(tab, 500.0, 375.0)
  expect colors_along(tab, "#loose", 420.0).size > 1

  tab.click("Save")
  expect colors_along(tab, "#keepsake", 330.0).count(color => color.r > 150) > 5
  expect colors_along(tab, "#keepsake", 420.0).count(is_midnight) == 20
  expect is_midnight(color_on(tab, "#keepsake", 150.0, 330.0))

  tab.click("Download")
  expect becomes_true(10s, () => tab.is_visible("Downloaded as confetti-card.png."))
  [file] = tab.downloads() else panic("expected one download")
  expect file.name == "confetti-card.png" and file.body[1..].starts_with("PNG")
  expect file.body.be32(16) == 2100 and file.body.be32(20) == 1500

  tab.click("Back to the table")
  expect tab.is_enabled("Tip the card")
}

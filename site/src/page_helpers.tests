// Steps and questions that the page tests share. Places are in the card's units.
import test_tabs { BrowserTab, TestColor, css, open_blank_tab, wait }

pub fn card() -> Text { css("#card") }

pub fn open_blank_card(has_touch: Bool = false) -> BrowserTab {
  tab = open_blank_tab()
  if has_touch { tab.add_touch_screen() }
  tab.visit("/")
  tab
}

pub fn start_drag(tab: BrowserTab, from: (F64, F64), to: (F64, F64)) {
  tab.point_at(card(), from.0, from.1)
  tab.pointer_down()
  tab.point_at(card(), to.0, to.1)
}

pub fn drag(tab: BrowserTab, from: (F64, F64), to: (F64, F64)) {
  start_drag(tab, from, to)
  tab.pointer_up()
}

// The color of one of the card's canvases, once the next frame has been painted.
pub fn color_on(tab: BrowserTab, canvas: Str, x: F64, y: F64) -> TestColor {
  wait(40ms)
  zoom = tab.bounding_box(card()).width / 1050.0
  tab.color_at(css(canvas), x * zoom, y * zoom)
}

pub fn looks_wet(tab: BrowserTab, x: F64, y: F64) -> Bool { color_on(tab, "#glue", x, y).a > 200 }

// Double clicks, double taps and held presses, as a dialog comes or goes. The scripts
// test/stray_presses_*.py press while the page is busy.
import math { tau }
import random
import test_tabs { BrowserTab, css, wait }
import ../keeping { Kept }
import ../page_helpers {
  all_fresh, card, counts, draw, listed, middle_of, new_card, open_blank_card, open_page,
  open_touch_screen, saved_moves, throw_at, touch, wetness,
}
import ../patterns { Pattern }
import ../vector { Vector }

with test_tabs

const ways_out: List<(Text, Text)> = [
  ("Help", "Got it"), ("Save", "Back to the table"), ("New card", "Cancel"),
]

test "a double click that closes a dialog makes no move, and one on the card makes two" {
  set_time_limit(120s)
  tab = open_blank_card()
  draw(tab, "Slow", (100.0, 330.0), (950.0, 330.0))
  tab.click("Pinch")
  tab.double_click(card())
  moves = saved_moves(tab)
  expect moves.size == 3

  for tool in ["Pinch", "Slow glue"] {
    tab.click(tool)
    for (opener, closer) in ways_out {
      tab.click(opener)
      tab.double_click(closer)
      expect saved_moves(tab) == moves
    }
  }

  tab.double_click(card())
  expect saved_moves(tab).size == 5
  for pattern in Pattern.all {
    tab.click("New card")
    tab.double_click(pattern.label)
    expect saved_moves(tab) == pattern.moves()
  }
}

test "a double click on a pattern doesn't throw at the card that's under the dialog" {
  tab = open_page()
  tab.click("New card")
  tab.double_click("Hearts")
  wait(2.2s)
  expect counts(tab) == (0, 0) and wetness(tab) == all_fresh
}

test "a double tap on a pattern doesn't throw at the card that's under the dialog" {
  tab = open_touch_screen(820, 1100)
  tab.tap("New card")
  hearts = middle_of(tab, "Hearts")
  touch(tab, hearts)
  wait(150ms)
  touch(tab, hearts)
  wait(2.2s)
  expect counts(tab) == (0, 0) and wetness(tab) == all_fresh
}

// Taps a place and then another, which is `apart` from it, after a pause.
fn touch_twice(tab: BrowserTab, place: Vector, pause: Duration, apart: Vector = Vector {}) {
  touch(tab, place)
  expect tab.count(css("dialog")) == 0
  wait(pause)
  touch(tab, place + apart)
  wait(600ms)
}

test "a double tap that closes any dialog makes no move, whatever is under it" {
  set_time_limit(120s)
  tab = open_touch_screen(820, 1100)
  throw_at(tab, 525.0, 560.0, amount: "Pinch")
  moves = saved_moves(tab)
  for tool in ["Pinch", "Slow glue"] {
    tab.click(tool)
    for (opener, closer) in ways_out {
      tab.tap(opener)
      touch_twice(tab, middle_of(tab, closer), 200ms, apart: Vector { x: -9.0, y: -12.0 })
      expect saved_moves(tab) == moves
    }
  }

  // A tap outside a dialog closes it too. This window is tall enough that the help is clear of
  // Undo.
  tab.resize(1280, 900)
  for under in ["Undo", "Tip the card"] {
    apart = Vector { x: 38.0 }
    place = middle_of(tab, under) - apart * 0.5
    tab.tap("Help")
    touch_twice(tab, place, 200ms, apart: apart)
    expect saved_moves(tab) == moves
  }

  for pattern in Pattern.all {
    tab.tap("New card")
    touch_twice(tab, middle_of(tab, pattern.label), 200ms)
    expect saved_moves(tab) == pattern.moves()
  }
}

test "only a touch within half a second and 40 pixels of the tap that closed it is ignored" {
  set_time_limit(120s)
  tab = open_touch_screen(820, 1100)
  for (pause, x, y, throws) in [
    (0ms, 0.0, 0.0, 0),
    (480ms, 39.0, 0.0, 0),
    (480ms, -27.0, -27.0, 0),
    (520ms, 0.0, 0.0, 1),
    (1s, 0.0, 0.0, 1),
    (0ms, 0.0, -42.0, 1),
    (0ms, 30.0, -30.0, 1),
    (0ms, 200.0, 0.0, 1),
  ] {
    tab.tap("New card")
    touch_twice(tab, middle_of(tab, "Hearts"), pause, apart: Vector { x, y })
    expect (pause, x, y, saved_moves(tab).size - 3) == (pause, x, y, throws)
  }
}

test "a double tap on the card throws twice, even straight after a dialog has closed" {
  tab = open_touch_screen(820, 1100)
  tab.tap("New card")
  hearts = middle_of(tab, "Hearts")
  touch(tab, hearts)
  touch_twice(tab, hearts + Vector { x: 200.0 }, 100ms)
  expect saved_moves(tab).size == 5

  // No tap closed this one.
  tab.tap(card())
  for key in ["?", "escape"] { tab.press(key) }
  tab.tap(card())
  expect saved_moves(tab).size == 7
}

test "a double click outside a dialog doesn't press the button that's under it" {
  tab = open_blank_card()
  throw_at(tab, 525.0, 560.0, amount: "Pinch")
  moves = saved_moves(tab)
  for under in ["Undo", "Tip the card"] {
    place = middle_of(tab, under)
    tab.click("Help")
    box = tab.bounding_box(css("dialog"))
    tab.point_at(css("dialog"), place.x - box.x, place.y - box.y)
    tab.double_click(css("dialog"))
    expect tab.count(css("dialog")) == 0 and saved_moves(tab) == moves
  }
}

test "holding Enter on a dialog's button doesn't press the button that gets the focus back" {
  tab = open_blank_card()
  throw_at(tab, 525.0, 560.0, amount: "Pinch")
  moves = saved_moves(tab)
  tab.press_in("Tip the card", "?")
  tab.focus("Got it")
  tab.key_down("enter")
  expect tab.is_focused("Tip the card")
  for _ in 0..2 { tab.key_repeat("enter") }
  tab.key_up("enter")
  expect saved_moves(tab) == moves

  tab.press("enter")
  expect saved_moves(tab) == moves + [:tip]
}

test "a double tap on an earlier card, or on an answer to Remove, does only the one thing" {
  set_time_limit(120s)
  tab = open_touch_screen(820, 1100)
  throw_at(tab, 525.0, 560.0, amount: "Pinch")
  earlier = saved_moves(tab)
  new_card(tab, "Blank")
  tab.tap("New card")
  touch_twice(tab, middle_of(tab, "Earlier card 1"), 200ms)
  expect saved_moves(tab) == earlier

  // On a phone, a pattern is under each answer.
  tab.resize(390, 800)
  tab.tap("New card")
  for (answer, left) in [("Keep it", 1), ("Remove it", 0)] {
    wait(1s)
    tab.tap("Remove earlier card 1")
    wait(1s)
    place = middle_of(tab, answer)
    touch(tab, place)
    wait(200ms)
    touch(tab, place - Vector { y: 38.0 })
    expect tab.count(css("dialog")) == 1 and tab.count(css(".earlier li")) == left
    expect saved_moves(tab) == earlier
  }
}

// A phone with six earlier cards and a mess on the table.
fn open_phone(width: Int = 390, height: Int = 800) -> BrowserTab {
  tab = open_touch_screen(width, height)
  for i in 0..6 {
    tab.store_file("earlier/{i}", Kept { moves: [:tip], stock: :mint, picture: [] }.text())
  }

  throw_at(tab, 525.0, 560.0)
  tab
}

// Both of these are on a phone's Remove button, once that's scrolled to the middle of the screen.
// The second is also on "Remove it", when the question has opened.
const on_remove = Vector { x: 283.0, y: 439.0 }

const on_remove_and_its_answer = Vector { x: 313.0, y: 439.0 }

fn tap_remove_where_its_answer_appears(tab: BrowserTab) {
  tab.tap("New card")
  wait(1s)
  tab.scroll_by(css(".offers"), 0.0, middle_of(tab, "Remove earlier card 2").y - on_remove.y)
  wait(1s)
  expect middle_of(tab, "Remove earlier card 2").y.is_near(on_remove.y, 1.0)
  touch(tab, on_remove)
}

test "a double tap on Remove leaves its question open" {
  set_time_limit(120s)
  tab = open_phone()
  tap_remove_where_its_answer_appears(tab)
  wait(each(100ms, 200ms, 300ms))
  touch(tab, on_remove_and_its_answer)
  expect tab.is_visible("Remove this earlier card?")
  wait(1s)
  tab.tap("Keep it")
  expect tab.count(css(".earlier li")) == 6
  tab.reload()
  expect listed(tab) == 6
}

test "a tap that comes a whole second after Remove answers its question" {
  set_time_limit(120s)
  tab = open_phone()
  tap_remove_where_its_answer_appears(tab)
  wait(1s)
  touch(tab, on_remove_and_its_answer)
  expect tab.count(css(".earlier li")) == 5
}

// This is on a phone's New card button. A pattern appears just below it.
const on_new_card = Vector { x: 270.0, y: 129.0 }

test "a double tap on New card doesn't choose the pattern that appears under it" {
  set_time_limit(120s)
  tab = open_phone()
  moves = saved_moves(tab)
  touch(tab, on_new_card)
  wait(200ms)
  touch(tab, on_new_card + Vector { y: 30.0 })
  wait(1s)
  expect saved_moves(tab) == moves and tab.count(css(".earlier li")) == 6
}

const openers: List<Text> = ["Help", "Save", "New card", "Remove earlier card 2"]

// Brings a button that opens a dialog or a question into sight, with nothing else in front of it.
fn go_to_opener(tab: BrowserTab, opener: Str) {
  while tab.count(css("dialog")) > 0 { tab.press("escape") }
  if opener.starts_with("Remove") { tab.press_in("New card", "enter") }
  tab.focus(opener)
  wait(1s)
}

// All that a press could have changed.
fn state_of(tab: BrowserTab) -> (Text, Text?, Int) {
  (tab.screen(), tab.stored(:local, "card"), tab.downloads().size)
}

test "wherever its second half lands, a double tap on what opens a dialog does just what a tap does" {
  set_time_limit(240s)
  (width, height) = each((390, 800), (800, 390))
  tab = open_phone(width, height)
  var rng = random.new(width)
  for opener in openers {
    for _ in 0..4 {
      go_to_opener(tab, opener)
      first = middle_of(tab, opener)
      touch(tab, first)
      opened = state_of(tab)
      expect tab.count(css("dialog")) == if opener.starts_with("Remove") { 2 } else { 1 }

      wait(1ms * rng.below(490))
      second = first + Vector.polar(tau * rng.float(), 39.5 * rng.float().sqrt())
      touch(tab, Vector {
        x: second.x.clamp(1.0, F64(width - 1)),
        y: second.y.clamp(1.0, F64(height - 1)),
      })

      wait(1s)
      expect state_of(tab) == opened
    }
  }
}

test "a double click on what opens a dialog does just what a click does" {
  set_time_limit(240s)
  (width, height) = each((390, 800), (1280, 800))
  tab = open_phone(width, height)
  for opener in openers {
    go_to_opener(tab, opener)
    tab.click(opener)
    opened = state_of(tab)
    go_to_opener(tab, opener)
    tab.double_click(opener)
    wait(1s)
    expect state_of(tab) == opened
  }
}

test "a tap that's over half a second or 40 pixels from the one that opened a dialog counts" {
  set_time_limit(120s)
  tab = open_phone()
  for (pause, down, is_closed) in [(480ms, 39.0, false), (520ms, 39.0, true), (0ms, 42.0, true)] {
    go_to_opener(tab, "New card")
    touch(tab, on_new_card)
    wait(pause)
    touch(tab, on_new_card + Vector { y: down })
    expect (pause, down, tab.count(css("dialog")) == 0) == (pause, down, is_closed)
  }
}

test "a finger that's put down on a dialog presses nothing, if it's lifted once that has gone" {
  set_time_limit(120s)
  tab = open_phone(1280, 900)
  before = state_of(tab)
  for opener in ["Help", "Save", "New card"] {
    for under in ["Undo", "Tip the card", "Coat", card()] {
      place = middle_of(tab, under)
      tab.press_in(opener, "enter")
      wait(1s)
      box = tab.bounding_box(css("dialog"))
      tab.finger_down(css("dialog"), place.x - box.x, place.y - box.y)
      tab.press("escape")
      tab.finger_up()
      wait(1s)
      expect state_of(tab) == before
    }
  }
}

test "neither a click nor a key is the second half of a double tap" {
  tab = open_touch_screen(820, 1100)
  tab.tap("New card")
  wait(1s)
  hearts = middle_of(tab, "Hearts")
  touch(tab, hearts)
  wait(200ms)
  tab.point_at(css("html"), hearts.x, hearts.y)
  tab.pointer_down()
  tab.pointer_up()
  expect saved_moves(tab).size == 4

  wait(1s)
  tab.tap("Help")
  wait(100ms)
  expect tab.count(css("dialog")) == 1
  tab.press("escape")
  expect tab.count(css("dialog")) == 0
}

// Making a card by keyboard, its shortcuts, and where its aim is shown.
import random
import test_tabs { BrowserTab, role, wait }
import ../geometry { Point }
import ../helpers { at }
import ../page_helpers {
  aim_of, card, click_at, counts, is_chosen, looks_wet, open_blank_card, saved_moves, tab_to,
  wetness,
}
import ../vector { distance }

with test_tabs

test "a card can be made with the keyboard, wherever the mouse wanders" {
  tab = open_blank_card()
  tab.point_at(card(), 525.0, 375.0)
  tab.press_in(card(), "2")
  tab.key_down("space")
  for _ in 0..4 { tab.press("right") }
  tab.hover("Help")
  for _ in 0..4 { tab.press("down") }
  tab.key_up("space")
  expect looks_wet(tab, 555.0, 375.0) and looks_wet(tab, 585.0, 420.0)

  // A key that's held down throws once.
  tab.press("c")
  tab.key_down("enter")
  tab.key_repeat("enter")
  tab.key_up("enter")
  tab.press("t")
  expect wetness(tab) == ["Medium: 2 throws left"] and counts(tab).0 > 20 and counts(tab).1 == 0

  // There's nothing left to tip, so this isn't a move.
  tab.press("t")
  tab.press("ctrl+z")
  expect counts(tab).0 + counts(tab).1 == 1000
  tab.press("ctrl+shift+z")
  expect counts(tab).1 == 0
  tab.press("ctrl+s")
  expect tab.is_visible(role(:dialog, "Your card"))
}

test "shortcuts don't reach the card from the words field or from a dialog" {
  tab = open_blank_card()
  tab.click("Words")
  tab.type("Words to write", "cat 1")
  expect is_chosen(tab, "Slow glue")

  tab.press_in(card(), "?")
  expect tab.has_text(role(:dialog), "Quick glue is wet for 1 throw, medium for 3 and slow for 6.")
  tab.press("ctrl+z")
  tab.click("Got it")
  expect counts(tab) == (0, 0)
}

test "the keyboard can put glue between the places that its usual steps reach" {
  tab = open_blank_card()
  tab.press_in(card(), "3")
  for _ in 0..7 { tab.press("shift+right") }
  tab.press("space")
  [:glue(piping)] = saved_moves(tab) else panic("expected one move, of glue")
  expect piping.paths == [[at(532, 375)]]
}

// Presses the arrows that move the hand this far, with Shift for what's less than a whole step.
fn steer(tab: BrowserTab, units: Int, back: Str, forth: Str) {
  key = if units < 0 { back } else { forth }
  for _ in 0..units.abs() / 15 { tab.press(key) }
  for _ in 0..units.abs() % 15 { tab.press("shift+{key}") }
}

test "the keyboard can sweep from any place to any other, as closely as a mouse can" {
  set_time_limit(120s)
  tab = open_blank_card()
  tab.click("Pinch")
  tab.focus(card())
  var rng = random.new(1), place = at(525, 375)
  for _ in 0..6 {
    from = at(rng.between(480, 570), rng.between(330, 420))
    to = at(rng.between(480, 570), rng.between(330, 420))
    steer(tab, from.x - place.x, "left", "right")
    steer(tab, from.y - place.y, "up", "down")
    tab.key_down("space")
    steer(tab, to.x - from.x, "left", "right")
    steer(tab, to.y - from.y, "up", "down")
    tab.key_up("space")
    place = to

    // A path leaves out moves of under five units, whatever makes them.
    some(:throw(handful)) = saved_moves(tab).last() else panic("expected a throw")
    expect handful.from == from and distance(handful.to, to) < 5.0
  }
}

test "the aim shows as soon as the Tab key reaches the card, and Space throws there" {
  tab = open_blank_card()
  tab.click("Pinch")
  expect aim_of(tab) is none
  tab_to(tab, card(), key: "shift+tab")
  expect aim_of(tab) == at(525, 375)
  tab.press("space")
  [:throw(handful)] = saved_moves(tab) else panic("expected one throw")
  expect handful.from == at(525, 375) and handful.to == at(525, 375)
}

// Presses Space, and gives the place where it acted. The move is then taken back.
fn place_of_space(tab: BrowserTab) -> Point {
  tab.press("space")
  place = match saved_moves(tab) {
    [:glue(piping)] => piping.paths[0][0]
    [:throw(handful)] => handful.from
    else => panic("expected one line or one throw")
  }

  tab.press("ctrl+z")
  place
}

type Arrival =
  | forward
  | backward
  | from_a_dialog
  | after_an_arrow
  | past_the_mouse
  | under_the_mouse

test "however the keyboard comes to the card, the aim is where Space acts" {
  arrival = each(Arrival.all)
  tab = open_blank_card()
  tab.click(each("Slow glue", "Pinch"))
  if arrival is :past_the_mouse | :under_the_mouse { tab.point_at(card(), 200.0, 100.0) }
  if arrival == :backward { tab.press_in("Coat", "shift+tab") } else { tab.press_in("Help", "tab") }

  expect tab.is_focused(card())
  match arrival {
    :from_a_dialog => for key in ["?", "escape"] { tab.press(key) }
    :after_an_arrow => for key in ["left", "shift+tab", "tab"] { tab.press(key) }
    :past_the_mouse => tab.hover("Help")
    else => {}
  }

  aim = aim_of(tab) else panic("there's no aim on the card")
  expect distance(aim, place_of_space(tab)) < 2.0
}

test "a mouse or a finger leaves no aim behind, and nor does a focus that only passed through" {
  set_time_limit(120s)
  tab = open_blank_card(has_touch: true)
  for tool in ["Slow glue", "Pinch"] {
    tab.click(tool)
    for has_tabbed in [false, true] {
      if has_tabbed { tab.press_in("Help", "tab") }
      click_at(tab, 200.0, 100.0)
      expect aim_of(tab) is not none
      tab.hover("Help")
      expect tab.is_focused(card()) and aim_of(tab) is none

      tab.press_in("Help", if has_tabbed { "tab" } else { "shift+tab" })
      tab.tap(card())
      expect tab.is_focused(card()) and aim_of(tab) is none
    }

    // The card gets the focus back from a dialog that the mouse or a finger has closed.
    for is_tapped in [false, true] {
      tab.tap(card())
      tab.press("?")
      wait(1s)
      if is_tapped { tab.tap("Got it") } else { tab.click("Got it") }
      tab.hover("Help")
      expect tab.is_focused(card()) and aim_of(tab) is none
      wait(1s)
    }

    tab.press_in("Help", "tab")
    tab.press("shift+tab")
    expect aim_of(tab) is none
  }
}

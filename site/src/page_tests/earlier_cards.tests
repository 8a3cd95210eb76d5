// Which cards are put aside, their order, and choosing or removing one.
import random
import test_tabs { BrowserTab, becomes_true, css, open_tab, role, wait }
import ../materials { Stock }
import ../page_helpers {
  all_fresh, colors_along, counts, drag, is_chosen, listed, make_midnight_card, moves_listed,
  new_card, open_blank_card, put_aside_a_line, saved_card, saved_moves, tab_to, throw_at, tip,
  wetness,
}
import ../patterns { Pattern }
import ../project { Move }

with test_tabs

test "a card that's put aside comes back exactly on a later visit, as one step of Undo" {
  set_time_limit(120s)
  tab = open_blank_card()
  make_midnight_card(tab)
  (made, before) = (saved_card(tab), counts(tab))
  (stuck, loose) = (colors_along(tab, "#picture", 300.0), colors_along(tab, "#loose", 340.0))
  new_card(tab, "Hearts")
  tab.click("Mint card")
  tab.reload()
  expect listed(tab) == 1

  new_card(tab, "Earlier card 1")
  expect saved_card(tab) == made and counts(tab) == before
  expect colors_along(tab, "#picture", 300.0) == stuck
    and colors_along(tab, "#loose", 340.0) == loose
  expect wetness(tab) == ["Slow: 5 throws left"]
  expect is_chosen(tab, "Midnight card") and listed(tab) == 1

  tab.click("Replay")
  expect counts(tab) == (0, 0)
  wait(600ms)
  expect wetness(tab) == ["Slow: 6 throws left"]
  expect becomes_true(10s, () => tab.is_visible("Replay")) and counts(tab) == before

  tab.click("Undo")
  expect counts(tab) == (0, 0) and wetness(tab) == all_fresh
  expect is_chosen(tab, "Midnight card") and listed(tab) == 1
}

test "the latest card is first, none is listed twice, and a chosen one stays as it was" {
  set_time_limit(120s)
  tab = open_blank_card()
  make_midnight_card(tab)
  first = saved_moves(tab)
  new_card(tab, "Blank")
  drag(tab, (200.0, 500.0), (850.0, 500.0))
  second = saved_moves(tab)
  new_card(tab, "Blank")
  expect moves_listed(tab) == [second, first]

  new_card(tab, "Earlier card 2")
  new_card(tab, "Blank")
  expect moves_listed(tab) == [first, second]

  new_card(tab, "Earlier card 1")
  tip(tab)
  new_card(tab, "Blank")
  expect moves_listed(tab) == [first + [:tip], first, second]
}

test "an untouched card isn't listed, but the welcome card is after one pinch" {
  tab = open_tab("/")
  tab.click("Kraft card")
  new_card(tab, "Cake")
  new_card(tab, "Blank")
  tab.click("New card")
  expect not tab.is_visible(role(:heading, "Earlier cards"))

  other = open_tab("/", browser: "other")
  other.set_frame_rate(5)
  throw_at(other, 525.0, 560.0, amount: "Pinch")
  new_card(other, "Blank")
  other.click("New card")
  expect other.is_visible(role(:heading, "Earlier cards")) and other.count(css(".earlier li")) == 1
}

test "Remove asks first, empties the list in every tab, and leaves the present card" {
  set_time_limit(120s)
  tab = open_blank_card()
  make_midnight_card(tab)
  (moves, before) = (saved_moves(tab), counts(tab))
  new_card(tab, "Blank")
  new_card(tab, "Earlier card 1")
  second = open_tab("/")
  second.click("New card")

  tab.click("New card")
  tab.click("Remove earlier card 1")
  tab.click("Keep it")
  expect tab.count(css(".earlier li")) == 1 and second.count(css(".earlier li")) == 1

  tab.click("Remove earlier card 1")
  tab.click("Remove it")
  expect not tab.is_visible(role(:heading, "Earlier cards"))
  expect becomes_true(2s, () => not second.is_visible(role(:heading, "Earlier cards")))
  expect saved_moves(tab) == moves
  tab.reload()
  expect listed(tab) == 0 and counts(tab) == before
}

test "Remove takes the card that it asked about, though another tab has reordered the list" {
  set_time_limit(120s)
  tab = open_blank_card()
  kept = put_aside_a_line(tab, 100.0)
  _ = put_aside_a_line(tab, 200.0)
  tab.click("New card")
  tab.click("Remove earlier card 1")

  second = open_tab("/")
  second.click("Slow glue")
  latest = put_aside_a_line(second, 300.0)
  wait(1s)
  tab.click("Remove it")
  tab.click("Cancel")
  expect moves_listed(tab) == [latest, kept]
}

test "the keyboard can remove one earlier card and choose another" {
  set_time_limit(120s)
  tab = open_blank_card()
  first = put_aside_a_line(tab, 100.0)
  _ = put_aside_a_line(tab, 200.0)
  tab.press_in("New card", "enter")
  for target in ["Remove earlier card 1", "Remove it", "Earlier card 1"] {
    tab_to(tab, target)
    tab.press("enter")
  }

  expect saved_moves(tab) == first and listed(tab) == 1
}

test "a tab that missed another's last move puts the card aside with that move" {
  tab = open_blank_card()
  drag(tab, (200.0, 100.0), (850.0, 100.0))
  drag(tab, (200.0, 200.0), (850.0, 200.0))
  (moves, text) = (saved_moves(tab), tab.stored(:local, "card"))
  tab.click("Undo")
  tab.click("New card")
  tab.store(:local, "card", text, is_heard: false)
  tab.click("Blank")
  expect moves_listed(tab) == [moves]
}

// A card as the plain list below holds it.
data Held { moves: List<Move>, stock: Stock }

fn present_card(tab: BrowserTab) -> Held {
  stock = Stock.all.first_where(stock => is_chosen(tab, "{stock.label} card"))
  Held { moves: saved_moves(tab), stock: stock else panic("no color is chosen") }
}

fn put_in_front(edit list: List<Held>, take card: Held) {
  if card.moves.is_empty() or card.moves == Pattern.hearts.moves() { return }
  if card.moves == patterns.welcome() { return }
  list.retain(other => other != card)
  list.insert(0, card)
}

test "whatever two tabs do in turn, both show a plain list of the cards that were put aside" {
  set_time_limit(300s)
  tabs = [open_blank_card(), open_tab("/")]
  tabs[1].set_frame_rate(5)
  var rng = random.new(each(1, 2)), list = List<Held>()
  for y in [400.0, 500.0, 600.0] {
    put_in_front(edit list, Held { moves: put_aside_a_line(tabs[0], y), stock: :cream })
  }

  for _ in 0..30 {
    tab = tabs[rng.below(2)]
    before = present_card(tab)
    place = rng.below(max(list.size, 1))
    match rng.below(10) {
      0..=2 => {
        tab.click("Slow glue")
        y = 100.0 + 200.0 * F64(rng.below(2))
        drag(tab, (200.0, y), (300.0, y))
      }
      3 => tab.click(["Mint card", "Kraft card"][rng.below(2)])
      4 => tab.press_in(css("#card"), ["ctrl+z", "ctrl+shift+z"][rng.below(2)])
      5 | 6 if not list.is_empty() => {
        new_card(tab, "Earlier card {place + 1}")
        expect present_card(tab) == list[place]
        put_in_front(edit list, before)
      }
      7 if not list.is_empty() => {
        for label in ["New card", "Remove earlier card {place + 1}", "Remove it", "Cancel"] {
          tab.click(label)
        }

        _ = list.remove(place)
        expect present_card(tab) == before
      }
      else => {
        new_card(tab, ["Blank", "Hearts"][rng.below(2)])
        put_in_front(edit list, before)
      }
    }

    wait(200ms)
  }

  put_in_front(edit list, present_card(tabs[0]))
  new_card(tabs[0], "Blank")
  expect list.size >= 3 and listed(tabs[0]) == list.size
  tabs[1].reload()
  expect moves_listed(tabs[1]) == list.map(held => held.moves)
}

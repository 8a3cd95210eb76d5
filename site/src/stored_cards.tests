// A card that has been stored opens with the same dots, whichever version of the page stored it.
import crc
import json
import test_tabs { open_blank_tab }
import ./helpers { stuck_dots }
import ./marks { Dot }
import ./page_helpers { counts, new_card, wetness }
import ./patterns
import ./project { Move, Project }

// Saved cards are made again from their moves. If this count changes though the welcome card's
// moves haven't, then so has the way that handfuls fall, and everyone's saved dots would move.
test "the same moves still make the same card" {
  expect Project(patterns.welcome()).draft.card.stuck_count() == 4983
}

// The welcome card has only pinches, and its count would survive a change of color or place. This
// is a card as it's stored, with every glue, nozzle and amount, both dropped and swept.
const stored_moves = `
  [
    {"glue":{"glue":"slow","nozzle":"broad","paths":[[{"x":90,"y":400},{"x":960,"y":330}]]}},
    {"glue":{"glue":"medium","nozzle":"fine","paths":[[{"x":500,"y":60},{"x":560,"y":700}]]}},
    {"throw":{"from":{"x":500,"y":350},"to":{"x":500,"y":350},
      "amount":"shower","papers":["sky","gold"],"seed":1}},
    "tip",
    {"throw":{"from":{"x":200,"y":380},"to":{"x":800,"y":300},
      "amount":"handful","papers":["fern"],"seed":2}},
    {"glue":{"glue":"quick","nozzle":"round","paths":[[{"x":300,"y":90},{"x":420,"y":650}]]}},
    {"throw":{"from":{"x":350,"y":300},"to":{"x":365,"y":300},
      "amount":"pinch","papers":["pink","ink"],"seed":3}},
    {"throw":{"from":{"x":60,"y":90},"to":{"x":990,"y":700},
      "amount":"shower","papers":["lime"],"seed":4}},
    {"throw":{"from":{"x":800,"y":340},"to":{"x":800,"y":340},
      "amount":"handful","papers":["cocoa"],"seed":5}}
  ]
  `

fn fingerprint(dots: [Dot]) -> u32 {
  crc.crc32(
    0,
    dots
      .map(dot => "{dot.disc.center.x} {dot.disc.center.y} {dot.disc.radius} {dot.paper.name}")
      .join(","),
  )
}

test "a card that someone has saved keeps the place, size and paper of every dot" {
  card = Project(json.decode<List<Move>>(stored_moves)).draft.card
  stuck = stuck_dots(card)
  loose = card.loose.map(dot => dot.value)
  expect stuck.size == 2401 and fingerprint(stuck) == 763096485
  expect loose.size == 4992 and fingerprint(loose) == 3528338407
}

// A stencil is stored as its shape, so a change to how that's cut would move dots too.
const stored_stencils = `
  [
    {"lay":{"cut":"window","shape":{"lasso":[{"x":90,"y":60},{"x":990,"y":700},
      {"x":1100,"y":-40},{"x":130,"y":730}]}}},
    {"coat":"medium"},
    {"lay":{"cut":"shield","shape":{"strokes":[[[{"x":150,"y":200},{"x":900,"y":410}]],11]}}},
    {"lay":{"cut":"shield","shape":{"strokes":[[[{"x":800,"y":300}]],90]}}},
    {"throw":{"from":{"x":500,"y":350},"to":{"x":500,"y":350},
      "amount":"shower","papers":["sky","gold"],"seed":1}},
    "lift",
    {"glue":{"glue":"slow","nozzle":"broad","paths":[[{"x":90,"y":400},{"x":960,"y":330}]]}},
    {"throw":{"from":{"x":200,"y":380},"to":{"x":800,"y":300},
      "amount":"handful","papers":["fern"],"seed":2}}
  ]
  `

test "a saved card with stencils and a coat keeps every dot too" {
  card = Project(json.decode<List<Move>>(stored_stencils)).draft.card
  stuck = stuck_dots(card)
  loose = card.loose.map(dot => dot.value)
  expect stuck.size == 3170 and fingerprint(stuck) == 1511053586
  expect loose.size == 2651 and fingerprint(loose) == 125653465
}

test "a present card and an earlier one that an older page stored open with the same dots"
    with test_tabs {
  set_time_limit(120s)
  stored = `{"stock":"mint","moves":` + stored_moves
  tab = open_blank_tab()
  tab.store(:local, "card", stored + "}")
  tab.visit("/")
  expect counts(tab) == (2401, 4992) and wetness(tab) == ["Slow: 1 throw left"]

  tab.store(:local, "card", `{"stock":"cream","moves":[]}`)
  tab.store_file("earlier/old", stored + `,"picture":"AQI="}`)
  tab.reload()
  expect counts(tab) == (0, 0)
  new_card(tab, "Earlier card 1")
  expect counts(tab) == (2401, 4992) and wetness(tab) == ["Slow: 1 throw left"]
}

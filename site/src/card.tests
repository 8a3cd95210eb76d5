import ./helpers { at, disc_at, dot_at }

// A dot that skates to the right along y = 100, a unit at a time.
fn skate(from: Int, to: Int, paper: Paper = :cherry) -> Toss {
  Toss { paper, radius: 5, skid: List.filled_by(to - from + 1, i => at(from + i, 100)) }
}

fn card_with_blob(glue: Glue) -> Card {
  var card = Card()
  _ = card.draw(glue, 10, [[at(100, 100)]])
  card
}

fn stuck_dots(card: Card) -> List<Dot> {
  card.marks.filter_map(mark => if mark.value is :dot(dot, _) { dot } else { none })
}

test "a skating dot stops where it first meets wet glue, and the next one skates over it" {
  var card = card_with_blob(:slow)
  landings = card.throw([skate(50, 150), skate(50, 150, :sky)])
  expect landings == [Landing { fate: :stuck, step: 35 }, Landing { fate: :stuck, step: 36 }]
  expect stuck_dots(card) == [dot_at(85, 100), dot_at(86, 100, :sky)]
}

test "a dot can stick at the very first step of its skid, or the very last" {
  var card = card_with_blob(:slow)
  expect card.throw([skate(115, 150), skate(50, 85)])
    == [Landing { fate: :stuck, step: 0 }, Landing { fate: :stuck, step: 35 }]
  expect stuck_dots(card) == [dot_at(115, 100), dot_at(85, 100)]
}

test "a dot skates over dry glue, and lies loose until the card is tipped" {
  var card = card_with_blob(:quick)
  _ = card.throw([skate(100, 100)])
  expect card.throw([skate(50, 105, :sky)]) == [Landing { fate: :loose, step: 55 }]
  expect card.tip().map(dot => dot.value) == [dot_at(105, 100, :sky)]
  expect card.loose.is_empty() and stuck_dots(card) == [dot_at(100, 100)]
}

test "a throw that misses the card still dries the glue, and nothing else does" {
  var card = card_with_blob(:quick)
  _ = card.tip()
  _ = card.draw(:slow, 10, [[at(500, 500)]])
  expect card.throws == 0
  expect card.throw([skate(1040, 1050)]) == [Landing { fate: :lost, step: 10 }]
  expect card.throw([skate(100, 100)]) == [Landing { fate: :loose, step: 0 }]
}

test "the nozzle brushes away just the loose dots in its way" {
  var card = Card()
  _ = card.throw([skate(115, 115), skate(116, 116)])
  expect card.draw(:quick, 10, [[at(100, 100)]]).map(dot => dot.value) == [dot_at(115, 100)]
  expect card.loose.map(dot => dot.value) == [dot_at(116, 100)] and card.stuck_count() == 0
}

test "dots slide off a heaped card, but its glue still catches them" {
  var card = card_with_blob(:slow)
  _ = card.throw(List.filled(12_000, skate(300, 300)))
  fates = card.throw([skate(300, 300), skate(100, 100)]).map(landing => landing.fate)
  expect fates == [:lost, :stuck] and card.loose.size == 12_000
}

// This takes minutes if each line has to go over the wet lines that came before it.
test "a line is as quick to draw among loose dots, however much glue is wet" {
  set_time_limit(30s)
  var card = Card()
  _ = card.throw([skate(20, 20)])
  for i in 0..600 {
    _ = card.draw(:slow, 26, [List.filled_by(100, j => at(100 + 8 * j, 150 + i))])
  }

  expect card.marks.size == 600 and card.loose.size == 1
}

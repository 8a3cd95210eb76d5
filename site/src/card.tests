import ./helpers { at, disc_at, dot_at, strip, stuck_dots }

// A dot that skates to the right along y = 100, a unit at a time.
fn skate(from: Int, to: Int, paper: Paper = :cherry) -> Toss {
  Toss { paper, radius: 5, skid: List.filled_by(to - from + 1, i => at(from + i, 100)) }
}

fn card_with_blob(glue: Glue) -> Card {
  var card = Card()
  _ = card.draw(glue, 10, [[at(100, 100)]])
  card
}

test "a skating dot stops where it first meets wet glue, and the next one skates over it" {
  var card = card_with_blob(:slow)
  landings = card.throw([skate(50, 150), skate(50, 150, :sky)])
  expect landings == [Landing { fate: :stuck, step: 35 }, Landing { fate: :stuck, step: 36 }]
  expect stuck_dots(card) == [dot_at(85, 100), dot_at(86, 100, :sky)]
}

test "a dot can stick at the very first step of its skid, or the very last" {
  var card = card_with_blob(:slow)
  expect card.throw([skate(115, 150), skate(50, 85)])
    == [Landing { fate: :stuck, step: 0 }, Landing { fate: :stuck, step: 35 }]
  expect stuck_dots(card) == [dot_at(115, 100), dot_at(85, 100)]
}

test "a dot skates over dry glue, and lies loose until the card is tipped" {
  var card = card_with_blob(:quick)
  _ = card.throw([skate(100, 100)])
  expect card.throw([skate(50, 105, :sky)]) == [Landing { fate: :loose, step: 55 }]
  expect card.tip().map(dot => dot.value) == [dot_at(105, 100, :sky)]
  expect card.loose.is_empty() and stuck_dots(card) == [dot_at(100, 100)]
}

test "a throw that misses the card still dries the glue, and nothing else does" {
  var card = card_with_blob(:quick)
  _ = card.tip()
  _ = card.draw(:slow, 10, [[at(500, 500)]])
  expect card.throws == 0
  expect card.throw([skate(1040, 1050)]) == [Landing { fate: :lost, step: 10 }]
  expect card.throw([skate(100, 100)]) == [Landing { fate: :loose, step: 0 }]
}

test "the nozzle brushes away just the loose dots in its way" {
  var card = Card()
  _ = card.throw([skate(115, 115), skate(116, 116)])
  expect card.draw(:quick, 10, [[at(100, 100)]]).map(dot => dot.value) == [dot_at(115, 100)]
  expect card.loose.map(dot => dot.value) == [dot_at(116, 100)] and card.stuck_count() == 0
}

test "dots slide off a heaped card, but its glue still catches them" {
  var card = card_with_blob(:slow)
  _ = card.throw(List.filled(12_000, skate(300, 300)))
  fates = card.throw([skate(300, 300), skate(100, 100)]).map(landing => landing.fate)
  expect fates == [:lost, :stuck] and card.loose.size == 12_000
}

// This takes minutes if each line has to go over the wet lines that came before it.
test "a line is as quick to draw among loose dots, however much glue is wet" {
  set_time_limit(30s)
  var card = Card()
  _ = card.throw([skate(20, 20)])
  for i in 0..600 {
    _ = card.draw(:slow, 26, [List.filled_by(100, j => at(100 + 8 * j, 150 + i))])
  }

  expect card.marks.size == 600 and card.loose.size == 1
}

fn columns_of(dots: [Frozen<Dot>]) -> List<Int> { dots.map(dot => dot.disc.center.x) }

test "a dot skates over a stencil, and sticks at the first step that's clear of it" {
  var card = card_with_blob(:slow)
  _ = card.lay(strip(0, 100))
  expect card.throw([skate(50, 150)]) == [Landing { fate: :stuck, step: 56 }]
  expect stuck_dots(card) == [dot_at(106, 100)]
}

test "a dot that rests partly on a stencil is loose, though the rest of it is over wet glue" {
  var card = card_with_blob(:slow)
  _ = card.lay(strip(0, 100))
  expect card.throw([skate(50, 105)]) == [Landing { fate: :loose, step: 55 }]
  expect columns_of(card.tip()) == [105] and card.cover.stencils.size == 1
}

test "dots on a stencil count toward the heap, and one that's mostly off the card slides off" {
  var card = Card()
  _ = card.lay(strip(0, 1049))
  expect card.throw([skate(1040, 1050)])[0].fate == :lost
  landings = card.throw(List.filled(12_001, skate(300, 300)))
  expect landings[12_000].fate == :lost and card.loose.size == 12_000
}

test "covered glue dries by throws alone, and catches again if it's uncovered in time" {
  for (throws, fate) in [(2, Fate.stuck), (3, Fate.loose)] {
    var card = card_with_blob(:medium)
    _ = card.lay(strip(0, 200))
    for _ in 0..throws { _ = card.throw([skate(100, 100)]) }
    expect card.lift().size == throws and card.stuck_count() == 0
    expect card.throw([skate(100, 100)])[0].fate == fate
  }
}

test "laying and lifting take just the loose dots that touch that stencil" {
  var card = card_with_blob(:slow)
  _ = card.throw([skate(100, 100), skate(205, 205), skate(206, 206)])
  expect columns_of(card.lay(strip(0, 200))) == [205]
  _ = card.throw([skate(50, 50), skate(190, 190)])
  expect columns_of(card.lay(strip(180, 190))) == [190]
  _ = card.throw([skate(174, 174), skate(175, 175)])
  expect columns_of(card.lift()) == [175] and columns_of(card.loose) == [206, 50, 174]
  expect columns_of(card.lift()) == [50, 174] and columns_of(card.loose) == [206]
  expect stuck_dots(card) == [dot_at(100, 100)] and card.throws == 3
}

test "glue that falls on a stencil leaves no trace, and seals nothing" {
  var card = card_with_blob(:slow)
  _ = card.lay(strip(50, 200))
  _ = card.draw(:quick, 26, [List.filled_by(60, i => at(5 * i, 100))])
  _ = card.lift()
  expect card.throw([skate(120, 300)]) == [Landing { fate: :stuck, step: 76 }]
  expect card.throw([skate(100, 100), skate(250, 250)]).map(landing => landing.fate)
    == [:stuck, :loose]
}

test "new glue brushes away just the dots that it touches where it reaches the card" {
  var card = Card()
  _ = card.draw(:slow, 10, [[at(500, 100)]])
  _ = card.lay(strip(200, 500))

  // The last is on the stencil's edge, and hangs over the older glue.
  _ = card.throw([skate(204, 204), skate(205, 205), skate(500, 500)])
  expect columns_of(card.draw(:quick, 26, [[at(200, 100)]])) == [204]
  expect columns_of(card.loose) == [205, 500]
}

test "a coat is fresh glue on every uncovered place, and brushes away the dots there" {
  var card = card_with_blob(:slow)
  _ = card.lay(strip(50, 200))
  _ = card.throw([skate(100, 100), skate(200, 200), skate(1049, 1049)])
  expect columns_of(card.coat(:quick)) == [200, 1049] and columns_of(card.loose) == [100]
  _ = card.lift()
  fates = card.throw([skate(0, 0), skate(1049, 1049), skate(150, 150)]).map(landing => landing.fate)
  expect fates == [:stuck, :stuck, :loose]
  expect card.throw([skate(300, 300), skate(100, 100)]).map(landing => landing.fate)
    == [:loose, :stuck]
}

test "a coat that has dried seals the glue under it" {
  var card = card_with_blob(:slow)
  _ = card.coat(:quick)
  _ = card.throw([])
  expect card.throw([skate(100, 100)])[0].fate == :loose
}

fn drag_by(across: Int, down: Int) -> Drag { Drag { from: at(7, 9), to: at(7 + across, 9 + down) } }

fn drop_at(edit card: Card, columns: [Int]) { _ = card.throw(columns.map(x => skate(x, x))) }

test "a slide carries the dots that are wholly on it, and brushes away those where it comes down" {
  var card = Card()
  _ = card.lay(strip(100, 200))
  drop_at(edit card, [104, 105, 195, 196, 300, 494, 495, 605, 606])
  expect columns_of(card.slide(drag_by(400, 0))) == [495, 605]
  expect columns_of(card.loose) == [104, 505, 595, 196, 300, 494, 606] and card.throws == 1
}

test "a short slide comes down on the dots at its leading edge, and leaves those behind it" {
  var card = Card()
  _ = card.lay(strip(100, 200))
  drop_at(edit card, [95, 96, 150, 205, 206, 207])
  expect columns_of(card.slide(drag_by(1, 0))) == [96, 205, 206]
  expect columns_of(card.loose) == [95, 151, 207]
}

test "a dot that's carried is gone once its middle is off the card, and until then can ride back" {
  var card = Card()
  _ = card.lay(strip(100, 200))
  drop_at(edit card, [149, 150])
  expect columns_of(card.slide(drag_by(-150, 0))) == [149] and columns_of(card.loose) == [0]
  expect card.slide(drag_by(30, -100)).is_empty() and card.loose[0].value == dot_at(30, 0)
  expect card.slide(drag_by(0, -1)).size == 1 and card.loose.is_empty()
}

test "a dot that's left behind on wet glue is brushed away, unless another stencil is under it" {
  for (glue, is_on_another, kept) in [
    (Glue.slow, false, 0),
    (Glue.slow, true, 1),
    (Glue.quick, false, 1),
  ] {
    var card = card_with_blob(glue)
    if is_on_another { _ = card.lay(strip(105, 105)) }
    _ = card.lay(strip(0, 100))
    drop_at(edit card, [100])
    marks = copy card.marks
    expect card.slide(drag_by(500, 0)).size == 1 - kept
    expect card.loose.size == kept and card.marks == marks
  }
}

test "a slide needs a stencil and a drag, and has to leave some of the shape on the card" {
  var card = Card()
  expect not card.can_slide(drag_by(1, 0))
  _ = card.lay(strip(100, 200))
  expect not card.can_slide(drag_by(0, 0))
  for (across, down) in [(-200, 0), (949, 0), (0, -749), (0, 749)] {
    expect card.can_slide(drag_by(across, down))
    expect not card.can_slide(drag_by(across + across.clamp(-1, 1), down + down.clamp(-1, 1)))
  }
}

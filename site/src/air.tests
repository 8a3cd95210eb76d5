import ./helpers { at, line, pinch }

// A pinch here is so near the corner that some of its dots are lost over the edge.
const corner = at(50, 50)

fn play(edit air: Air, edit card: Card, move: Move) {
  motion = move.apply(edit card)
  air.show(move, motion, card)
}

test "however fast the throws come, the dots in the air are those not yet on show" (gaps: [u8; 4]) {
  var air = Air(), card = Card()
  play(edit air, edit card, line(:slow, 0, to: at(200, 60)))
  for i, gap in gaps {
    play(edit air, edit card, pinch(u8(i), place: corner))
    air.advance(F64(gap) / 150.0)

    settled = air.settled(card)
    stuck = card.marks[settled.marks..].filter_map(mark => if mark.value is :dot(dot, _) {
      dot
    } else {
      none
    })

    expect stuck == air.flights.filter(flight => flight.fate == :stuck).map(flight => flight.dot)
    expect card.loose[settled.loose..].map(dot => dot.value)
      == air.flights.filter(flight => flight.fate == :loose).map(flight => flight.dot)
  }

  air.advance(2.0)
  expect air.is_still()
  expect air.settled(card) == Settled { marks: card.marks.size, loose: card.loose.size, throws: 4 }
}

test "each flight ends exactly where the card has its dot" {
  var air = Air(), card = Card()
  play(edit air, edit card, line(:slow, 0, to: at(200, 60)))
  play(edit air, edit card, pinch(1, place: corner))
  expect air.flights.size == 260 and air.settled(card) == Settled { marks: 1, loose: 0, throws: 0 }
  for flight in air.flights {
    expect flight.pose(flight.rest)?.place == Vector.of(flight.dot.disc.center)
  }
}

test "a tip brings a throw down, and its dots are out of sight before they're forgotten" {
  var air = Air(), card = Card()
  play(edit air, edit card, pinch(1, place: corner))
  loose = card.loose.size
  play(edit air, edit card, :tip)
  expect air.flights.is_empty() and air.falls.size == loose and air.is_tipping()
  expect air.falls.all(fall => fall.pose(0.0)?.place == Vector.of(fall.dot.disc.center))
  expect air.falls.all(fall => fall.pose(fall_time) is none)
}

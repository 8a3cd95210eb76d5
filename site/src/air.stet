// The dots that are on the move. The card has already decided where each one ends up, so this is
// only for show, and can be cut short at any moment without changing anything.
import ./card { Card, Landing, Toss }
import ./flight { Fall, Flight, fall_time }
import ./handful { Handful }
import ./marks { Dot }
import ./project { Motion, Move }
import ./vector { Vector }

// Flights are kept in the order that they come to rest, which is the order that the card has them
// in. So the part of the card that has been shown is always the start of each of its lists.
pub type Air {
  pub readonly now: F64 = 0.0,
  pub readonly flights: List<Frozen<Flight>> = [],
  pub readonly falls: List<Frozen<Fall>> = [],
}

// How many of a card's marks, loose dots and throws have come to rest.
pub data Settled { marks: Int, loose: Int, throws: Size }

pub fn Air.new() -> Air { Air {} }

pub fn Air.is_still(self) -> Bool { @flights.is_empty() and @falls.is_empty() }

pub fn Air.is_tipping(self) -> Bool {
  @falls.any(fall => fall.is_tipped and @now < fall.start + 0.75 * fall_time)
}

pub fn Air.settled(self, card: Card) -> Settled {
  Settled {
    marks: card.marks.size - @flights.count(flight => flight.fate == :stuck),
    loose: card.loose.size - @flights.count(flight => flight.fate == :loose),
    throws: @flights.first()?.throw else card.throws,
  }
}

pub fn Air.advance(edit self, seconds: F64) {
  now = @now + seconds
  @now = now
  @flights.retain(flight => flight.rest > now)
  @falls.retain(fall => fall.start + fall_time > now)
}

// Starts to show a move that has just been made on `card`. Throws can share the air, but any other
// move changes what's under them, so it brings them down at once.
pub fn Air.show(edit self, move: Move, motion: Motion, card: Card) {
  match (move, motion) {
    (:throw(handful), :landed(tosses, landings)) =>
      @launch(handful, tosses, landings, card.throws - 1)
    (_, :shed(dots)) => {
      @flights.clear()
      for i, dot in dots {
        @falls.push(Frozen.of(Fall {
          dot: dot.value,
          start: @now,
          is_tipped: move is :tip,
          whim: whim(i),
        }))
      }
    }
    else => panic("only a throw lands dots")
  }
}

fn Air.launch(edit self, handful: Handful, tosses: [Toss], landings: [Landing], throw: Size) {
  first_rest = max(@now + 0.65, @flights.last()?.rest else 0.0)
  last_rest = max(@now + 1.6, first_rest + 0.1)
  for i, toss in tosses {
    (landing, part) = (landings[i], F64(i) / F64(tosses.size))
    @flights.push(Frozen.of(Flight {
      dot: toss.dot_at(landing.step),
      fate: landing.fate,
      throw,
      hand: hand_at(handful, part) + Vector.polar(F64(i), 22.0 * whim(i)),
      skid: toss.skid[..landing.step + 1],
      launch: @now + 0.22 * part,
      rest: first_rest + (last_rest - first_rest) * part,
      whim: whim(i),
    }))
  }
}

// A drop bursts from just in front of its aim, and a sweep trails behind its dots.
fn hand_at(handful: Handful, part: F64) -> Vector {
  from = Vector.of(handful.from)
  heading = handful.heading() else return from + Vector { y: 60.0 }
  from.toward(Vector.of(handful.to), 0.4 * part) - Vector.polar(heading, 120.0)
}

// Multiples of the golden ratio spread evenly between 0 and 1, with no pattern that shows.
fn whim(index: Int) -> F64 { (F64(index) * 0.618034).floor_mod(1.0) }

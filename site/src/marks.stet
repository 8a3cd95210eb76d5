// What can be fixed to a card, and what it means for a dot to touch exposed glue that's still wet.
// The spec functions here are the plain statement of that rule. They never run.
import ./geometry { Coordinate, Disc, Drag, Point, Radius, card_height, card_width }
import ./materials { Glue, Paper }
import ./region { Region }

// A line of glue is a row of round beads that overlap.
pub data Line { radius: Radius, beads: List<Point> }

// Glue is spread along a line, or as a coat that goes everywhere.
pub type Spread = line(Line) | coat

// Glue as it lies on the card. `drawn_at` is how many throws came before it. However it was spread,
// it's only `within` the places that no stencil covered then.
pub data LaidGlue { glue: Glue, drawn_at: Size, within: Frozen<Region>, spread: Spread }

pub data Dot { disc: Disc, paper: Paper }

// The dot once it has ridden along a drag. It's none if that takes its middle off the card.
pub fn Dot.carried(self, drag: Drag) -> Dot? {
  spec x = @disc.center.x + drag.to.x - drag.from.x
  spec y = @disc.center.y + drag.to.y - drag.from.y
  claim (result is not none) == (0 <= x < card_width and 0 <= y < card_height)
  claim if result is some(dot) {
    dot.disc.center.x == x
      and dot.disc.center.y == y
      and dot.disc.radius == @disc.radius
      and dot.paper == @paper
  }

  center = Point {
    x: try Coordinate.of(@disc.center.x + drag.across()),
    y: try Coordinate.of(@disc.center.y + drag.down()),
  }

  if center.is_on_card() { Dot { ..self, disc: Disc { ..@disc, center } } } else { none }
}

// A card's marks are listed from the bottom up, and each hides what it's on top of. A dot's
// `stuck_at` is how many throws came before its own.
pub type Mark = glue(LaidGlue) | dot(dot: Dot, stuck_at: Size)

// How many more handfuls the mark can catch, on a card that has had `throws` of them.
pub fn Mark.throws_left(self, throws: Size) -> Int {
  claim result >= 0
  claim every later: Size {
    if later >= throws { is_wet(self, later) == (later < throws + result) }
  }

  match self {
    :glue(laid) => max(laid.drawn_at + laid.glue.wet_throws - throws, 0)
    :dot(_, _) => 0
  }
}

// The marks under the first wet one have no glue to show or to hide.
pub fn from_first_wet(marks: [Frozen<Mark>], throws: Size) -> [Frozen<Mark>] {
  first = marks.find_where(mark => mark.value.throws_left(throws) > 0)
  marks[(first else marks.size)..]
}

pub spec fn beads_cover(beads: [Point], radius: Radius, x: Coordinate, y: Coordinate) -> Bool {
  any center in beads { Disc { center, radius }.covers(x, y) }
}

spec fn reaches(spread: Spread, x: Coordinate, y: Coordinate) -> Bool {
  match spread {
    :line(line) => beads_cover(line.beads, line.radius, x, y)
    :coat => true
  }
}

pub spec fn covers(mark: Mark, x: Coordinate, y: Coordinate) -> Bool {
  match mark {
    :glue(laid) => laid.within.has(x, y) and reaches(laid.spread, x, y)
    :dot(dot, _) => dot.disc.covers(x, y)
  }
}

pub spec fn is_wet(mark: Mark, throws: Size) -> Bool {
  match mark {
    :glue(laid) => throws - laid.drawn_at < laid.glue.wet_throws
    :dot(_, _) => false
  }
}

// Whether the uppermost thing at this place is wet glue.
pub spec fn is_tacky(marks: [Frozen<Mark>], throws: Size, x: Coordinate, y: Coordinate) -> Bool {
  top = marks.last() else return false
  if covers(top.value, x, y) { return is_wet(top.value, throws) }
  is_tacky(marks[..marks.size - 1], throws, x, y)
}

pub spec fn touches_wet_glue(marks: [Frozen<Mark>], throws: Size, disc: Disc) -> Bool {
  any y in 0..card_height {
    any x in 0..card_width { disc.covers(x, y) and is_tacky(marks, throws, x, y) }
  }
}

// A throw only ever dries glue. It never wets any.
pub proof fn drying_is_one_way(marks: [Frozen<Mark>], throws: Size, later: Size) {
  require throws <= later
  claim every y in 0..card_height {
    every x in 0..card_width {
      if is_tacky(marks, later, x, y) { is_tacky(marks, throws, x, y) }
    }
  }

  if not marks.is_empty() { drying_is_one_way(marks[..marks.size - 1], throws, later) }
}

// A place is tacky if the upper marks make it so, and otherwise only if it already was.
pub proof fn tackiness_comes_from_either_layer(
  lower: [Frozen<Mark>],
  upper: [Frozen<Mark>],
  throws: Size,
) {
  claim every y in 0..card_height {
    every x in 0..card_width {
      if is_tacky(upper, throws, x, y) {
        is_tacky(lower + upper, throws, x, y)
      } else {
        is_tacky(lower, throws, x, y) or not is_tacky(lower + upper, throws, x, y)
      }
    }
  }

  if not upper.is_empty() {
    tackiness_comes_from_either_layer(lower, upper[..upper.size - 1], throws)
  }
}

pub proof fn glues_are_wet_for_1_3_and_6_throws(laid: LaidGlue, throws: Size) {
  spec lasts = match laid.glue {
    :quick => 1
    :medium => 3
    :slow => 6
  }

  claim is_wet(:glue(laid), throws) == (throws < laid.drawn_at + lasts)
}

// Short ways to write the things that tests put on a card.
import ./card { Card }
import ./cutout { Cutout }
import ./geometry { Coordinate, Disc, Point, Radius, card_height }
import ./handful { Handful }
import ./marks { Dot }
import ./materials { Glue, Paper }
import ./piping { Piping }
import ./project { Move }
import ./region { Region, Span }
import ./stencil { LaidStencil }

pub fn at(x: Coordinate, y: Coordinate) -> Point { Point { x, y } }

pub fn disc_at(x: Coordinate, y: Coordinate, radius: Radius = 5) -> Disc {
  Disc { center: at(x, y), radius }
}

pub fn dot_at(x: Coordinate, y: Coordinate, paper: Paper = :cherry) -> Dot {
  Dot { disc: disc_at(x, y), paper }
}

// The places from (left, top) to (right, bottom), both included.
pub fn box(left: Int, top: Int, right: Int, bottom: Int) -> Region {
  span = Span { from: left, to: right + 1 }
  Region { rows: List.filled_by(card_height, y => if top <= y <= bottom { [span] } else { [] }) }
}

// A Shield over the whole height of the card, between these columns.
pub fn strip(left: Int, right: Int) -> LaidStencil {
  LaidStencil(:shield, Cutout { rows: Frozen.of(box(left, 0, right, 749).rows) })
}

pub fn is_in(region: Region, x: Int, y: Int) -> Bool {
  region.rows[y].any(span => span.from <= x < span.to)
}

pub fn stuck_dots(card: Card) -> List<Dot> {
  card.marks.filter_map(mark => if mark.value is :dot(dot, _) { dot } else { none })
}

// This line and this pinch are by the card's top left corner, so that they meet.
pub fn line(glue: Glue, x: u8, to: Point = at(120, 140)) -> Move {
  :glue(Piping { glue, nozzle: :round, paths: [[at(x, 60), to]] })
}

pub fn pinch(seed: u8, place: Point = at(120, 100)) -> Move {
  :throw(Handful { from: place, to: place, amount: :pinch, papers: [:gold], seed })
}

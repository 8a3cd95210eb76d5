// Short ways to write the things that tests put on a card.
import ./geometry { Coordinate, Disc, Point, Radius }
import ./marks { Dot }
import ./materials { Paper }

pub fn at(x: Coordinate, y: Coordinate) -> Point { Point { x, y } }

pub fn disc_at(x: Coordinate, y: Coordinate, radius: Radius = 5) -> Disc {
  Disc { center: at(x, y), radius }
}

pub fn dot_at(x: Coordinate, y: Coordinate, paper: Paper = :cherry) -> Dot {
  Dot { disc: disc_at(x, y), paper }
}

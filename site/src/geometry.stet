// Places on the card. The rules use whole units, so that "touches" has one exact meaning.
import json { Json }

// The card is 7 by 5 inches, at 150 units to the inch.
pub const card_width = 1050
pub const card_height = 750

// There's table all round the card, far enough out that nothing thrown can reach its end.
pub const table_reach = 4000

pub type Coordinate = Int where -table_reach <= it <= table_reach
pub type Radius = Int where 1 <= it <= 100

// The origin is the card's top left corner, and y points down.
pub data Point { x: Coordinate, y: Coordinate }
pub Point is Json

pub fn Point.is_on_card(self) -> Bool { 0 <= @x < card_width and 0 <= @y < card_height }

// From a press to a release.
pub data Drag { from: Point, to: Point }
pub Drag is Json

pub fn Drag.across(self) -> Int { @to.x - @from.x }
pub fn Drag.down(self) -> Int { @to.y - @from.y }

pub data Disc { center: Point, radius: Radius }

pub fn Disc.covers(self, x: Coordinate, y: Coordinate) -> Bool {
  (across, down) = (x - @center.x, y - @center.y)
  across * across + down * down <= @radius * @radius
}

// Only the card's columns and rows that are in these ranges can be under the disc.
pub fn Disc.columns(self) -> (Int, Int) {
  (max(@center.x - @radius, 0), min(@center.x + @radius + 1, card_width))
}

pub fn Disc.rows(self) -> (Int, Int) {
  (max(@center.y - @radius, 0), min(@center.y + @radius + 1, card_height))
}

// The card's claims are written with `covers` and `is_on_card`, so a slip in either would change
// the rules along with the code. These two say what they mean.
pub proof fn a_disc_is_round(disc: Disc, x: Coordinate, y: Coordinate) {
  spec across = (x - disc.center.x).abs()
  spec down = (y - disc.center.y).abs()
  claim disc.covers(x, y) == (across * across + down * down <= disc.radius * disc.radius)
  claim if across + down <= disc.radius { disc.covers(x, y) }
  claim if max(across, down) > disc.radius { not disc.covers(x, y) }
}

pub proof fn the_card_is_7_by_5_inches(point: Point) {
  claim point.is_on_card() == (point.x.floor_div(150) is 0..=6 and point.y.floor_div(150) is 0..=4)
}

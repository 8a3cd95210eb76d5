// Regions as paths in SVG's notation, which a canvas reads too.
import ./geometry { card_height, card_width }
import ./region { Region }

// A place is the middle of its square. The last square runs over the card's edge, since a canvas's
// size is rounded to whole pixels.
fn side(place: Int, size: Int) -> F64 { F64(place) + if place == size { 2.0 } else { -0.5 } }

// All of a region, as a box for each span. Rows that are alike share their boxes.
pub fn area(region: Region) -> Text {
  var path = "", first = 0
  for y, row in region.rows {
    if region.rows.get(y + 1) == row { continue }
    (top, bottom) = (side(first, card_height), side(y + 1, card_height))
    for span in row {
      (left, right) = (side(span.from, card_width), side(span.to, card_width))
      path.add("M{left} {top}H{right}V{bottom}H{left}Z")
    }

    first = y + 1
  }

  path
}

expect area(Region.whole_card()) == "M-0.5 -0.5H1052V752H-0.5Z"

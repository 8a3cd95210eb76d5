// Regions as paths in SVG's notation, which a canvas reads too.
import ./geometry { card_height, card_width }
import ./region { Region, Span, card_row, gaps }

// A place is the middle of its square. The last square runs over the card's edge, since a canvas's
// size is rounded to whole pixels.
fn side(place: Int, size: Int) -> F64 {
  F64(place) + if place == size { 2.0 } else { -0.5 }
}

// All of a region, as a box for each span. Rows that are alike share their boxes.
pub fn area(region: Region) -> Text {
  var path = "", first = 0
  for y, row in region.rows {
    if region.rows.get(y + 1) == row { continue }
    (top, bottom) = (side(first, card_height), side(y + 1, card_height))
    for span in row {
      (left, right) = (side(span.from, card_width), side(span.to, card_width))
      path.add("M{left} {top}H{right}V{bottom}H{left}Z")
    }

    first = y + 1
  }

  path
}

// The borders between a region and the rest of the card. Its spans mustn't overlap.
pub fn edges(region: Region) -> Text {
  var path = ""
  for y, row in region.rows {
    (top, bottom) = (side(y, card_height), side(y + 1, card_height))
    for span in row {
      for x in [span.from, span.to] {
        if 0 < x < card_width { path.add("M{side(x, card_width)} {top}V{bottom}") }
      }
    }

    above = region.rows.get(y - 1) else continue
    for span in without(row, above) + without(above, row) {
      path.add("M{side(span.from, card_width)} {top}H{side(span.to, card_width)}")
    }
  }

  path
}

fn without(spans: [Span], others: [Span]) -> List<Span> {
  gaps(gaps(spans, card_row) + others, card_row)
}

expect edges(Region.whole_card()) == ""
expect area(Region.whole_card()) == "M-0.5 -0.5H1052V752H-0.5Z"

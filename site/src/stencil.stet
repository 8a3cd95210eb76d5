// A sheet of paper that's cut to a shape, and the places on the card that it covers.
import json { Json }
import ./cutout { Cutout }
import ./geometry { Drag, Point, card_height, card_width, table_reach }
import ./piping { beads_along }
import ./region { Region, Span, card_row, gaps }

// A Shield is the shape itself, and a Window is the sheet that it was cut out of.
pub table Cut | label: Str {
  shield      | "Shield"
  window      | "Window"
}

// No drag on the table is longer than this.
pub type Reach = Int where 1 <= it <= 3 * table_reach

// A lasso is closed by a straight line. Strokes have all that's within `reach` of their paths, so a
// circle is a stroke of one point.
pub type Shape = lasso(List<Point>) | strokes(paths: List<List<Point>>, reach: Reach)

pub data Stencil { cut: Cut, shape: Shape }

pub Cut is Json
pub Shape is Json
pub Stencil is Json

// A stencil as it lies on the card. It keeps all of its shape, though only the card is covered.
pub type LaidStencil {
  pub readonly cut: Cut,
  pub readonly shape: Cutout,
  pub readonly covered: Frozen<Region>,
}
  claim every y in 0..card_height {
    every x in 0..card_width {
      @covered.has(x, y) == (@shape.has(x, y) == (@cut == :shield))
    }
  }

pub fn LaidStencil.new(cut: Cut, take shape: Cutout) -> LaidStencil {
  claim result.cut == cut and result.shape == shape

  outside = shape.on_card().inverse()
  covered = if cut == :window { outside } else { outside.inverse() }
  LaidStencil { cut, shape, covered: Frozen.of(covered) }
}

pub fn LaidStencil.slid(self, drag: Drag) -> LaidStencil {
  claim result.cut == @cut and result.shape == @shape.shifted(drag)

  LaidStencil(@cut, @shape.shifted(drag))
}

pub fn Stencil.laid(self) -> LaidStencil {
  claim result.cut == @cut and result.shape == @shape.places()

  LaidStencil(@cut, @shape.places())
}

pub fn Shape.places(self) -> Cutout {
  match self {
    :lasso(path) => fenced_in_by(path)
    :strokes(paths, reach) => places_near(paths.flat_map(path => beads_along(path, 1.0)), reach)
  }
}

const no_places = Cutout { rows: Frozen.of([]) }

fn places_near(centers: [Point], reach: Reach) -> Cutout {
  levels = centers.map(center => center.y)
  (some(highest), some(lowest)) = (levels.min(), levels.max()) else return no_places
  top = highest - reach
  var rows = List.filled(lowest + reach + 1 - top, List<Span>())
  for center in centers {
    for y in center.y - reach..=center.y + reach {
      half = F64(reach * reach - (y - center.y).pow(2)).sqrt().floor().to_int_clamped()
      add_span(edit rows[y - top], Span { from: center.x - half, to: center.x + half + 1 })
    }
  }

  Cutout { top, rows: Frozen.of(rows) }
}

// Neighbors along a path mostly meet, and joining them keeps a row short.
fn add_span(edit row: List<Span>, span: Span) {
  if edit row.last() is some(last) and span.from <= last.to and last.from <= span.to {
    last = Span { from: min(last.from, span.from), to: max(last.to, span.to) }
  } else {
    row.push(span)
  }
}

const table_row = Span { from: -table_reach - 1, to: table_reach + 2 }

// The closed path, and all that can't be reached from outside without crossing it. Counting its
// turns round a place would leave a hole where it had gone round once each way. It's empty if the
// path fences in none of the card.
fn fenced_in_by(path: [Point]) -> Cutout {
  fence = beads_along(path + path.first_items(1), 1.0)

  // The path may leave the card, so these rows reach past both, and the first is all outside.
  top = min(path.map(point => point.y).min() else 0, 0) - 1
  bottom = max(path.map(point => point.y).max() else 0, card_height) + 1
  var posts = List.filled(bottom - top + 1, List<Span>())
  for post in fence {
    add_span(edit posts[post.y - top], Span { from: post.x, to: post.x + 1 })
  }

  var fields = posts.map(row => gaps(row, table_row))
  drop_the_outside(edit fields)
  if not fields[-top..card_height - top].flatten().any(field => field.overlaps(card_row)) {
    return no_places
  }

  Cutout { top, rows: Frozen.of(List.filled_by(posts.size, row => posts[row] + fields[row])) }
}

// Floods the spans from the first row, and takes away each that's reached.
fn drop_the_outside(edit rows: List<List<Span>>) {
  var pending: List<(Int, Span)> = [(0, table_row)]
  while pending.pop() is some((y, flood)) {
    if not 0 <= y < rows.size { continue }
    edit row = rows[y]
    first = row.partition_point(span => span.to <= flood.from)
    end = row.partition_point(span => span.from < flood.to)
    for span in row[first..end] { pending.extend([(y - 1, span), (y + 1, span)]) }
    row.remove_range(first, end)
  }
}

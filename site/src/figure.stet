// What a glue bottle draws, or a stencil is cut to. It follows the hand, or it traces words or a
// shape that the hand places.
import math { tau }
import ./geometry { Point, card_height, card_width }
import ./lettering { letter_height }
import ./materials { Nozzle }
import ./outline { Outline }
import ./stencil { Reach, Shape }
import ./vector { Vector, distance }

// A shorter drag than this is a click, which places a figure at its usual size.
const shortest_drag = 20.0

const usual_radius = 100.0
const usual_letter_height = 130.0
const tallest_letters = 600.0
const word_margin = 60.0

pub table Figure | label: Str | stencil_name: Str {
  freehand       | "Freehand" | "Freehand"
  words          | "Words"    | "Words"
  heart          | "Heart"    | "Heart"
  star           | "Star"     | "Star"
  ring           | "Ring"     | "Circle"
}

// The paths of glue that a gesture makes. `path` is everywhere that the pointer went.
pub fn Figure.paths(self, path: [Point], words: Str) -> List<List<Point>> {
  from = path.first() else return []
  to = path[path.size - 1]
  match self {
    :freehand => [path]
    :words => write_between(words, from, to).paths
    :heart => shape_around(heart(), from, to)
    :star => shape_around(star(), from, to)
    :ring => shape_around(ring(), from, to)
  }
}

// The shape of the stencil that the same gesture makes.
pub fn Figure.shape(self, path: [Point], words: Str) -> Shape {
  from = path.first() else return :lasso([])
  to = path[path.size - 1]
  match self {
    :freehand | :heart | :star => :lasso(@paths(path, words).flatten())
    :ring => :strokes([[from]], reach_of(radius_between(from, to)))
    :words => {
      written = write_between(words, from, to)
      thickness = max(written.height / 6.0, F64(2 * Nozzle.round.radius))
      :strokes(written.paths, reach_of(thickness / 2.0))
    }
  }
}

fn reach_of(length: F64) -> Reach {
  Reach.of(length.round().to_int_clamped()) else panic("no figure is larger than the table")
}

// Each shape is centered on the origin, and reaches about 1 from it.
pub fn heart() -> Outline {
  [
    List.filled_by(73, i => {
      t = tau * F64(i) / 72.0
      dip = 5.0 * (2.0 * t).cos() + 2.0 * (3.0 * t).cos() + (4.0 * t).cos() - 13.0 * t.cos()
      Vector { x: t.sin().powi(3), y: (dip - 2.5) / 16.0 }
    }),
  ]
}

pub fn star() -> Outline {
  [
    List.filled_by(
      11,
      i => Vector.polar(tau * (F64(i) / 10.0 - 0.25), if i % 2 == 0 { 1.0 } else { 0.45 }),
    ),
  ]
}

pub fn ring() -> Outline {
  [List.filled_by(73, i => Vector.polar(tau * F64(i) / 72.0, 1.0))]
}

fn shape_around(shape: Outline, center: Point, edge: Point) -> List<List<Point>> {
  outline.placed(shape, Vector.of(center), radius_between(center, edge))
}

fn radius_between(center: Point, edge: Point) -> F64 {
  dragged = distance(center, edge)
  if dragged < shortest_drag { usual_radius } else { dragged }
}

// Words on the card, and how tall their letters are.
data Written { paths: List<List<Point>>, height: F64 }

// Words stretch along a drag. They're never upside down, and a slight slant is taken to be level.
fn write_between(words: Str, from: Point, to: Point) -> Written {
  if distance(from, to) < shortest_drag { return write_at(words, from) }
  writing = lettering.write(words)
  sweep = (Vector.of(to) - Vector.of(from)) * if to.x < from.x { -1.0 } else { 1.0 }
  scale = min(sweep.length() / max(writing.width, 1.0), tallest_letters / letter_height)
  turn = if sweep.angle().abs() < 0.06 { 0.0 } else { sweep.angle() }
  center = Vector.of(from).toward(Vector.of(to), 0.5)
  Written {
    paths: outline.placed(writing.outline, center, scale, turn: turn),
    height: letter_height * scale,
  }
}

// Words that are placed by a click are shrunk and nudged until they're all on the card.
fn write_at(words: Str, point: Point) -> Written {
  writing = lettering.write(words)
  room = F64(card_width) - 2.0 * word_margin
  scale = min(usual_letter_height / letter_height, room / max(writing.width, 1.0))
  center = Vector {
    x: kept_within(F64(point.x), writing.width * scale, F64(card_width)),
    y: kept_within(F64(point.y), letter_height * scale, F64(card_height)),
  }

  Written { paths: outline.placed(writing.outline, center, scale), height: letter_height * scale }
}

fn kept_within(middle: F64, size: F64, whole: F64) -> F64 {
  reach = word_margin + size / 2.0
  max(min(middle, whole - reach), reach)
}

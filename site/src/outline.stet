// A short notation for line drawings, in which the letters and the patterns are written.
//
// Each "x,y" is a point that the line goes through, and "|" lifts the nozzle. A point that's marked
// "~" pulls the line toward itself in a curve, as the control points of a TrueType font do.
import ./geometry { Point }
import ./vector { Vector }

const steps_in_curve = 8

pub type Outline = List<List<Vector>>

data Knot { place: Vector, is_pull: Bool }

pub fn read(notation: Str) -> Outline {
  notation.split('|').list().map(stroke => follow(stroke.words().list().map(read_knot)))
}

fn read_knot(word: Str) -> Knot {
  (x, y) = (word.strip_prefix("~") else word).cut(',')
  Knot {
    place: Vector { x: read_number(x), y: read_number(y else "") },
    is_pull: word.starts_with("~"),
  }
}

fn read_number(text: Str) -> F64 {
  text.to_float() else panic("an outline in the source is misspelled")
}

// A stroke begins and ends at plain points. Between two pulls, it passes through their midpoint.
fn follow(knots: [Knot]) -> List<Vector> {
  var line = List<Vector>()
  for i, knot in knots {
    if not knot.is_pull {
      line.push(knot.place)
      continue
    }

    (start, next) = (line[line.size - 1], knots[i + 1])
    end = if next.is_pull { knot.place.toward(next.place, 0.5) } else { next.place }
    for step in 1..=steps_in_curve {
      part = F64(step) / F64(steps_in_curve)
      line.push(start.toward(knot.place, part).toward(knot.place.toward(end, part), part))
    }
  }

  line
}

pub fn shifted(outline: [List<Vector>], offset: Vector) -> Outline {
  outline.map(line => line.map(place => place + offset))
}

// Puts an outline on the card with its origin at `center`, enlarged and then turned clockwise.
pub fn placed(
  outline: [List<Vector>],
  center: Vector,
  scale: F64,
  turn: F64 = 0.0,
) -> List<List<Point>> {
  across = Vector.polar(turn, scale)
  down = Vector { x: -across.y, y: across.x }
  outline.map(line => line.map(place => (center + across * place.x + down * place.y).rounded()))
}

expect read("0,0 1,2|3,-4")
  == [[Vector {}, Vector { x: 1.0, y: 2.0 }], [Vector { x: 3.0, y: -4.0 }]]

expect read("0,0 ~4,8 8,0")[0][4] == Vector { x: 4.0, y: 4.0 }
expect read("0,0 ~0,8 ~8,8 8,0")[0][8] == Vector { x: 4.0, y: 8.0 }

// Glue as it's squeezed from a bottle, along one path or several.
import json { Json }
import ./geometry { Point }
import ./materials { Glue, Nozzle }
import ./vector { Vector, distance }

pub data Piping { glue: Glue, nozzle: Nozzle, paths: List<List<Point>> }
pub Piping is Json

// Each path as a row of beads, which are close enough together to make an unbroken line.
pub fn Piping.rows(self) -> List<List<Point>> {
  claim result.size == @paths.size
  claim every i, path in @paths { result[i].first() == path.first() }

  spacing = max(F64(@nozzle.radius) / 3.0, 3.0)
  @paths.map(path => beads_along(path, spacing))
}

fn beads_along(path: [Point], spacing: F64) -> List<Point> {
  var beads: List<Point> = [path.first() else return []]
  for i in 1..path.size {
    (start, end) = (path[i - 1], path[i])
    steps = (distance(start, end) / spacing).ceil().to_int_clamped()
    for step in 1..=steps {
      beads.push(Vector.of(start).toward(Vector.of(end), F64(step) / F64(steps)).rounded())
    }
  }

  beads
}

expect beads_along([], 3.0).is_empty()
expect beads_along([Point { x: 1, y: 1 }, Point { x: 1, y: 1 }], 3.0) == [Point { x: 1, y: 1 }]

test "a row of beads passes through every corner, and has no gaps" (
  nozzle: Nozzle,
  path: List<Point>,
) {
  beads = Piping { glue: :quick, nozzle, paths: [path] }.rows()[0]
  expect path.all(corner => beads.has(corner))
  for i in 1..beads.size {
    expect distance(beads[i - 1], beads[i]) < 1.2 * F64(nozzle.radius)
  }
}

test "no bead strays from the path" (nozzle: Nozzle, from: Point, to: Point) {
  beads = Piping { glue: :quick, nozzle, paths: [[from, to]] }.rows()[0]
  (across, down) = (to.x - from.x, to.y - from.y)
  for bead in beads {
    expect min(from.x, to.x) <= bead.x <= max(from.x, to.x)
    expect min(from.y, to.y) <= bead.y <= max(from.y, to.y)

    // Rounding moves a bead by at most half a unit each way.
    cross = (bead.x - from.x) * down - (bead.y - from.y) * across
    expect 2 * cross.abs() <= across.abs() + down.abs()
  }
}

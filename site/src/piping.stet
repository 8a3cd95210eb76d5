// Glue as it's squeezed from a bottle, along one path or several.
import json { Json }
import ./geometry { Point }
import ./materials { Glue, Nozzle }
import ./vector { Vector, distance }

pub data Piping { glue: Glue, nozzle: Nozzle, paths: List<List<Point>> }
pub Piping is Json

// Each path as a row of beads, which are close enough together to make an unbroken line.
pub fn Piping.rows(self) -> List<List<Point>> {
  claim result.size == @paths.size
  claim every i, path in @paths { result[i].first() == path.first() }

  spacing = max(F64(@nozzle.radius) / 3.0, 3.0)
  @paths.map(path => beads_along(path, spacing))
}

pub fn beads_along(path: [Point], spacing: F64) -> List<Point> {
  var beads: List<Point> = [path.first() else return []]
  for i in 1..path.size {
    (start, end) = (path[i - 1], path[i])
    steps = (distance(start, end) / spacing).ceil().to_int_clamped()
    for step in 1..=steps {
      beads.push(Vector.of(start).toward(Vector.of(end), F64(step) / F64(steps)).rounded())
    }
  }

  beads
}

// The line that's painted for a row of beads. They're at whole units, so it goes through the points
// between them, which is smoother. But it doesn't cut a corner, where it would leave glue unseen.
pub fn smoothed(beads: [Point]) -> List<Vector> {
  var line: List<Vector> = [Vector.of(beads.first() else return [])]
  for i in 1..beads.size {
    bead = Vector.of(beads[i - 1])
    next = bead.toward(Vector.of(beads[i]), 0.5)
    shortcut = line[line.size - 1].toward(next, 0.5)
    if i > 1 and (shortcut - bead).length() >= 1.0 { line.push(bead) }
    line.push(next)
  }

  line.push(Vector.of(beads[beads.size - 1]))
  line
}

expect beads_along([], 3.0).is_empty()
expect beads_along([Point { x: 1, y: 1 }, Point { x: 1, y: 1 }], 3.0) == [Point { x: 1, y: 1 }]

test "a row of beads passes through every corner, and has no gaps" (
  nozzle: Nozzle,
  path: List<Point>,
) {
  beads = Piping { glue: :quick, nozzle, paths: [path] }.rows()[0]
  expect path.all(corner => beads.has(corner))
  for i in 1..beads.size {
    expect distance(beads[i - 1], beads[i]) < 1.2 * F64(nozzle.radius)
  }
}

test "no bead strays from the path" (nozzle: Nozzle, from: Point, to: Point) {
  beads = Piping { glue: :quick, nozzle, paths: [[from, to]] }.rows()[0]
  (across, down) = (to.x - from.x, to.y - from.y)
  for bead in beads {
    expect min(from.x, to.x) <= bead.x <= max(from.x, to.x)
    expect min(from.y, to.y) <= bead.y <= max(from.y, to.y)

    // Rounding moves a bead by at most half a unit each way.
    cross = (bead.x - from.x) * down - (bead.y - from.y) * across
    expect 2 * cross.abs() <= across.abs() + down.abs()
  }
}

test "the painted line is within a unit of every bead" (nozzle: Nozzle, corners: List<(u8, u8)>) {
  path = corners[..min(corners.size, 5)].map(((x, y)) => Point { x, y })
  beads = Piping { glue: :quick, nozzle, paths: [path] }.rows()[0]
  line = smoothed(beads)
  var painted = List<Vector>()
  for i in 1..line.size {
    for step in 0..=10 { painted.push(line[i - 1].toward(line[i], F64(step) / 10.0)) }
  }

  for bead in beads {
    expect painted.any(place => (place - Vector.of(bead)).length() <= 1.0)
  }

  // Nor does it stray. The broadest beads are about ten units apart at most.
  for place in painted {
    expect beads.any(bead => (place - Vector.of(bead)).length() <= 5.1)
  }
}

// Fractional positions and directions, for the physics and the drawing. The rules use Points.
import ./geometry { Point, table_reach }

pub data Vector { x: F64 = 0.0, y: F64 = 0.0 }
pub Vector is vector

pub fn Vector.of(point: Point) -> Vector { Vector { x: F64(point.x), y: F64(point.y) } }

pub fn Vector.polar(angle: F64, length: F64) -> Vector {
  Vector { x: angle.cos() * length, y: angle.sin() * length }
}

pub fn Vector.length(self) -> F64 { (@x * @x + @y * @y).sqrt() }
pub fn Vector.angle(self) -> F64 { @y.atan2(@x) }

// The place that's `part` of the way from this one to `end`.
pub fn Vector.toward(self, end: Vector, part: F64) -> Vector { self + (end - self) * part }

// The nearest point on the table.
pub fn Vector.rounded(self) -> Point {
  Point {
    x: @x.round().to_int_clamped(-table_reach, table_reach),
    y: @y.round().to_int_clamped(-table_reach, table_reach),
  }
}

pub fn distance(a: Point, b: Point) -> F64 { (Vector.of(a) - Vector.of(b)).length() }

// Ordinary square coordinates, for cutting layers and for drawing them. No rule is judged in these.
import ./grid { Point }

const row_height = 0.8660254037844386  // The sine of 60°.

// On the model, x is east and y is north. On a canvas, y is down.
pub data Vector { x: F64, y: F64 }
pub Vector is vector

pub fn Vector.new(x: F64, y: F64) -> Vector { Vector { x, y } }

pub fn Vector.from_grid(point: Point) -> Vector {
  Vector(F64(point.x) + F64(point.y) / 2.0, F64(point.y) * row_height)
}

pub fn Vector.to_grid(self) -> Point {
  row = @y / row_height
  Point((@x - row / 2.0).round().to_int_clamped(), row.round().to_int_clamped())
}

pub fn Vector.length(self) -> F64 { (@x * @x + @y * @y).sqrt() }

pub fn Vector.angle(self) -> F64 { @y.atan2(@x) }

pub fn Vector.rotated(self, angle: F64) -> Vector {
  (sine, cosine) = (angle.sin(), angle.cos())
  Vector(@x * cosine - @y * sine, @x * sine + @y * cosine)
}

pub fn Vector.toward(self, other: Vector, share: F64) -> Vector { self + (other - self) * share }

test "a point of the grid comes back as it was" (x: i16, y: i16) {
  expect Vector.from_grid(Point(x, y)).to_grid() == Point(x, y)
}

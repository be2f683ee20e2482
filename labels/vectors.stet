// Directions and places in floats. This uses only +, -, *, / and square roots, which round the same
// way on every machine.
import ./geometry { Point }

pub data Vector { x: F64, y: F64 }

pub fn Vector.of(point: Point) -> Vector { Vector { x: F64(point.x), y: F64(point.y) } }
pub fn Vector.plus(self, other: Vector) -> Vector { Vector { x: @x + other.x, y: @y + other.y } }
pub fn Vector.minus(self, other: Vector) -> Vector { Vector { x: @x - other.x, y: @y - other.y } }
pub fn Vector.times(self, factor: F64) -> Vector { Vector { x: @x * factor, y: @y * factor } }
pub fn Vector.dot(self, other: Vector) -> F64 { @x * other.x + @y * other.y }
pub fn Vector.length(self) -> F64 { @dot(self).sqrt() }

// Turns a quarter of the way clockwise, from a line of text's direction to its "down".
pub fn Vector.turned(self) -> Vector { Vector { x: -@y, y: @x } }

pub fn Vector.rounded(self) -> Point { Point { x: nearest(@x), y: nearest(@y) } }

fn nearest(value: F64) -> Int {
  value.round().to_int() else panic("a coordinate isn't finite")
}

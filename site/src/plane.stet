// Points, and the maps that shrink, turn and move them.

// A point with y downward, so a positive angle is clockwise. It's also the complex number x + iy,
// and multiplying by one scales and turns in a single step.
pub data Point { x: F64 = 0.0, y: F64 = 0.0 }
pub Point is vector

pub fn Point.new(x: F64, y: F64) -> Point { Point { x, y } }

pub fn Point.polar(length: F64, angle: F64) -> Point { Point(angle.cos(), angle.sin()) * length }

pub fn Point.length(self) -> F64 { (@x * @x + @y * @y).sqrt() }
pub fn Point.angle(self) -> F64 { @y.atan2(@x) }

// Swaps left and right.
pub fn Point.mirrored(self) -> Point { Point(-@x, @y) }

pub fn Point.times(self, other: Point) -> Point {
  Point(@x * other.x - @y * other.y, @x * other.y + @y * other.x)
}

pub fn Point.over(self, other: Point) -> Point {
  self * Point(other.x, -other.y) / (other.x * other.x + other.y * other.y)
}

pub fn Point.ln(self) -> Point { Point(@length().ln(), @angle()) }
pub fn Point.exp(self) -> Point { Point.polar(@x.exp(), @y) }

// A map that keeps shapes. It multiplies by `factor`, and then adds `offset`.
pub data Similarity { factor: Point = Point { x: 1.0 }, offset: Point = Point {} }

pub fn Similarity.apply(self, point: Point) -> Point { @factor * point + @offset }

// The map that applies `inner` first, and then this one.
pub fn Similarity.after(self, inner: Similarity) -> Similarity {
  Similarity { factor: @factor * inner.factor, offset: @apply(inner.offset) }
}

pub fn Similarity.inverse(self) -> Similarity {
  factor = Point(1.0, 0.0) / @factor
  Similarity { factor, offset: -(factor * @offset) }
}

// This map as it looks in a mirror, where it moves things to the other side and turns the other
// way.
pub fn Similarity.mirrored(self) -> Similarity {
  Similarity { factor: Point(@factor.x, -@factor.y), offset: @offset.mirrored() }
}

// The one point that a shrinking map leaves where it is.
pub fn Similarity.fixed_point(self) -> Point { @offset / (Point(1.0, 0.0) - @factor) }

// The least turn that ends up where this one does. A half turn keeps its direction.
pub fn least_turn(degrees: Int) -> Int {
  claim -180 <= result <= 180 and (degrees - result) % 360 == 0
  claim if -180 <= degrees <= 180 { result == degrees }

  rest = degrees % 360
  if rest.abs() > 180 { rest - 360 * rest.sign() } else { rest }
}

// This halves, turns a quarter clockwise, and moves 10 to the right.
const quarter = Similarity { factor: Point(0.0, 0.5), offset: Point(10.0, 0.0) }
const shift = Similarity { offset: Point(0.0, 4.0) }

test "a similarity scales and turns before it moves" {
  expect quarter.apply(Point(4.0, 0.0)) == Point(10.0, 2.0)
}

test "the inner map is applied first" {
  expect quarter.after(shift).apply(Point {}) == Point(8.0, 0.0)
  expect shift.after(quarter).apply(Point {}) == Point(10.0, 4.0)
}

test "the inverse leads back" {
  expect quarter.inverse().apply(Point(10.0, 2.0)) == Point(4.0, 0.0)
}

test "the fixed point stays where it is" {
  expect quarter.fixed_point() == Point(8.0, 4.0)
  expect quarter.apply(Point(8.0, 4.0)) == Point(8.0, 4.0)
}

test "exp undoes ln" (x: i8, y: i8) {
  point = Point(F64(x) + 0.5, F64(y))
  expect (point.ln().exp() - point).length() < 1e-12
}

test "a mirrored map does to a point's mirror image what the map does to the point" {
  expect Point(4.0, 2.0).mirrored() == Point(-4.0, 2.0)
    and quarter.apply(Point(4.0, 2.0)) == Point(9.0, 2.0)
  expect quarter.mirrored().apply(Point(-4.0, 2.0)) == Point(-9.0, 2.0)
}

const figures: List<Figure> = [
  box(-30, -10, 50, 20, corner: 8),
  disc(5, 5, 40),
  oval(0, 10, 60, 15),
  taper(0, -40, 40, 0, 30),
  line(Point(-20, -20), Point(40, 30), 6),
  leaf(Point(0, 0), Point(50, -50), 20),
]

test "distances are measured from the edge" {
  expect box(0, 0, 10, 20).distance(Point(13, 24)) == 5.0
  expect box(0, 0, 10, 20).distance(Point(2, 10)) == -2.0
  expect disc(10, 0, 4).distance(Point(10, 7)) == 3.0
  expect oval(0, 0, 8, 2).distance(Point(0, 5)) == 3.0
  expect taper(0, 0, 4, 0, 6).distance(Point(0, 2.5)).is_near(-1.5, 1e-9)
  expect line(Point(0, 0), Point(0, 10), 2).distance(Point(0, 14)).is_near(3.0, 1e-9)
  expect leaf(Point(0, 0), Point(20, 0), 6).distance(Point(10, 4)).is_near(1.0, 1e-9)
}

test "a placed figure's distances grow with it, and its bounds hold it" (x: i8, y: i8) {
  placement = Similarity { factor: Point(1.2, 1.6), offset: Point(7, -9) }
  original = figures[each(0..6)]
  placed = original.placed(placement)
  point = placement.apply(Point(F64(x), F64(y) + 0.5))
  expect placed.distance(point).is_near(2.0 * original.distance(Point(F64(x), F64(y) + 0.5)), 1e-6)

  (low, high) = placed.bounds(10.0)
  is_held = low.x <= point.x <= high.x and low.y <= point.y <= high.y
  expect is_held or placed.distance(point) >= 10.0
}

test "a flat oval is found beyond its tip, where its distance falls short" {
  (rug, point) = (oval(0, 0, 350, 22), Point(600, 60))
  expect rug.distance(point) < 70.0 and rug.bounds(70.0).1.x >= point.x
  expect rug.may_come_near(Point(600, 0), 60.0, 70.0)
  expect not rug.may_come_near(Point(0, 160), 60.0, 70.0)
}

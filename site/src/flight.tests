import ./piece { Pose }
import ./samples { frame_of, house_of, linked }

// The study shows the parlor, which shows the study.
fn two_rooms(first: Pose, second: Pose) -> Flight {
  Flight.through(house_of([[frame_of(1, first)], [frame_of(0, second)]])) else panic("it's a loop")
}

fn see(flight: Flight, point: Point, phase: F64, twist: F64) -> Sight {
  flight.sight(point, 1.0, 1.3, phase, flight.lean(twist))
}

fn are_alike(a: Sight, b: Sight) -> Bool {
  error = (a.point - b.point).length() + (a.step - b.step).length()
  a.room == b.room and error < a.step.length() / 1000.0
}

type Twist = Int where -3 <= it <= 3

test "a lap multiplies the frames' sizes and adds their turns" {
  flight = two_rooms(Pose { x: 100, size: 50, turn: 90 }, Pose { x: 90, size: 25, turn: 90 })
  expect flight.shrink.is_near(8.0, 1e-12) and flight.turn == 180

  // A lap takes p to (100, 45) - p / 8.
  expect (flight.vanishing_point - Point(800.0 / 9.0, 40.0)).length() < 1e-9
}

test "there's no flight without a way back" { expect Flight.through(linked([[1], [1]])) is none }

test "the flight begins with the starting room as it is" {
  flight = two_rooms(Pose { x: 100, size: 50, turn: 10 }, Pose { y: 90, size: 25 })
  corner = Point(-390.0, 280.0)
  expect are_alike(see(flight, corner, 0.0, 0.0), Sight {
    room: 0,
    point: corner,
    step: Point(1.0, 0.0),
  })
}

test "halfway down two equal frames, the second room is upright and fills the screen" {
  pose = Pose { x: 60, y: -30, size: 40, turn: 120 }
  corner = Point(-390.0, 280.0)
  seen = see(two_rooms(pose, pose), corner, 0.5, 0.0)
  expect are_alike(seen, Sight { room: 1, point: corner, step: Point(1.0, 0.0) })
}

test "the camera arrives where it began" (first: Pose, second: Pose, twist: Twist, x: i8, y: i8) {
  flight = two_rooms(first, second)
  point = Point(F64(x) * 3.01 + 0.37, F64(y) * 2.01 + 0.21)
  expect are_alike(see(flight, point, 0.0, F64(twist)), see(flight, point, 1.0, F64(twist)))
}

// The angle of a logarithm jumps straight above the vanishing point, so a seam would be there.
fn has_seam(flight: Flight, twist: F64) -> Bool {
  left = see(flight, flight.vanishing_point + Point(-1e-7, -123.4), 0.3, twist)
  right = see(flight, flight.vanishing_point + Point(1e-7, -123.4), 0.3, twist)
  not are_alike(left, right)
}

test "a whole twist has no seam, though half of one has" (first: Pose, second: Pose, twist: Twist) {
  flight = two_rooms(first, second)
  expect not has_seam(flight, F64(twist))
  expect has_seam(flight, F64(twist) + 0.5)
}

test "a walk around the spiral passes each room once for each twist" (twist: Twist) {
  flight = two_rooms(Pose { size: 20 }, Pose { size: 20 })
  rooms = List.filled_by(
    361,
    i => see(flight, Point.polar(200.0, F64(i).to_radians()), 0.0, F64(twist)).room,
  )
  expect List.filled_by(360, i => rooms[i] != rooms[i + 1]).count(it => it) == 2 * twist.abs()
}

test "ticks divide a lap evenly" {
  expect [-1, 0, 1, 3, 4, 5].map(tick => phase_at(tick, 4)) == [0.75, 0.0, 0.25, 0.75, 0.0, 0.25]
}

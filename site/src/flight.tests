import ./piece { Pose }
import ./rings { Degrees, Hanging, Plan, Ring, Travel }
import ./samples { frame_of, house_of, linked }

// The study shows the parlor, which shows the study.
fn two_rooms(first: Pose, second: Pose) -> Flight {
  Flight.through(house_of([[frame_of(1, first)], [frame_of(0, second)]])) else panic("it's a loop")
}

fn see(flight: Flight, point: Point, phase: F64, twist: F64) -> Sight {
  flight.sight(point, 1.0, 1.3, phase, flight.lean(twist))
}

fn are_alike(a: Sight, b: Sight) -> Bool {
  error = (a.point - b.point).length() + (a.step - b.step).length()
  a.room == b.room and error < a.step.length() / 1000.0
}

type Twist = Int where -3 <= it <= 3

test "a lap multiplies the frames' sizes and adds their turns" {
  flight = two_rooms(Pose { x: 100, size: 50, turn: 90 }, Pose { x: 90, size: 25, turn: 90 })
  expect flight.shrink.is_near(8.0, 1e-12) and flight.turn == 180

  // A lap takes p to (100, 45) - p / 8.
  expect (flight.vanishing_point - Point(800.0 / 9.0, 40.0)).length() < 1e-9
}

test "a lap through one reversed frame goes around twice, and doesn't turn" {
  frame = frame_of(0, Pose { x: 90, y: 30, size: 50, turn: 90 }).reversed()
  flight = Flight.through(house_of([[frame]])) else panic("it's a loop")
  expect flight.goes_twice and flight.shrink.is_near(4.0, 1e-12) and flight.turn == 0

  // The frame takes (x, y) to (90 - y / 2, 30 - x / 2).
  expect (flight.vanishing_point - Point(100.0, -20.0)).length() < 1e-9
}

test "halfway down a reversed frame, its room fills the screen the other way round" {
  house = house_of([[frame_of(0, Pose { y: -30, size: 40 }).reversed()]])
  seen = see(Flight.through(house) else panic("it's a loop"), Point(-390.0, 280.0), 0.5, 0.0)
  expect are_alike(seen, Sight { room: 0, point: Point(390.0, 280.0), step: Point(-1.0, 0.0) })
}

test "there's no flight without a way back" { expect Flight.through(linked([[1], [1]])) is none }

test "the flight begins with the starting room as it is" {
  flight = two_rooms(Pose { x: 100, size: 50, turn: 10 }, Pose { y: 90, size: 25 })
  corner = Point(-390.0, 280.0)
  expect are_alike(see(flight, corner, 0.0, 0.0), Sight {
    room: 0,
    point: corner,
    step: Point(1.0, 0.0),
  })
}

test "halfway down two equal frames, the second room is upright and fills the screen" {
  pose = Pose { x: 60, y: -30, size: 40, turn: 120 }
  corner = Point(-390.0, 280.0)
  seen = see(two_rooms(pose, pose), corner, 0.5, 0.0)
  expect are_alike(seen, Sight { room: 1, point: corner, step: Point(1.0, 0.0) })
}

// The odd numbers keep a point off the very edge of a frame, where either room would be right.
fn on_screen(x: i8, y: i8) -> Point { Point(F64(x) * 3.01 + 0.37, F64(y) * 2.01 + 0.21) }

test "any loop is found, and measured" (plan: Plan) {
  ring = Ring(plan, each(1..=6))
  flight = ring.flight()
  expect flight.frames == ring.frames and flight.turn == ring.turn()
  expect flight.goes_twice == (ring.lap() != ring.frames)
  expect (flight.shrink / ring.shrink()).is_near(1.0, 1e-12)
  expect (flight.vanishing_point - ring.vanishing_point()).length() < 1e-9
}

test "the camera matches a plain model" (plan: Plan, x: i8, y: i8, moment: u8) {
  ring = Ring(plan, each(1..=6))
  (flight, point, phase) = (ring.flight(), on_screen(x, y), F64(moment) / 255.0)
  for radius in [1.503, 17.003] {
    seen = flight.sight(point, 1.0, radius, phase, flight.lean(0.0))
    expect are_alike(seen, ring.plain_sight(point, radius, phase))
  }
}

test "the largest still is true to a thousandth of a pixel, even a trillion times down" {
  var hangings = [Hanging { x: 104, y: -77, size: 10, turn: 25 }; 6]
  hangings[each(0..6)].is_reversed = true
  ring = Ring(Plan { hangings }, 6)
  (flight, pixel) = (ring.flight(), 800.0 / 7680.0)
  expect (flight.shrink / 1e12).is_near(1.0, 1e-12)
  for moment in 0..48 {
    phase = F64(moment) / 48.0
    seen = flight.sight(on_screen(-100, 90), pixel, 1.503, phase, flight.lean(0.0))
    plain = ring.plain_sight(on_screen(-100, 90), 1.503 * pixel, phase)
    expect are_alike(seen, Sight { ..plain, step: plain.step * pixel })
  }
}

fn jumps_at_wrap(flight: Flight, point: Point, twist: F64) -> Bool {
  not are_alike(see(flight, point, 0.0, twist), see(flight, point, 1.0, twist))
}

test "the camera arrives where it began" (plan: Plan, x: i8, y: i8) {
  flight = Ring(plan, each(1..=6)).flight()
  for halves in -6..=6 {
    expect not jumps_at_wrap(flight, on_screen(x, y), F64(halves) / 2.0)
  }
}

// The angle of a logarithm jumps straight above the vanishing point, so a seam would be there.
fn has_seam(flight: Flight, twist: F64) -> Bool {
  left = see(flight, flight.vanishing_point + Point(-1e-7, -123.4), 0.3, twist)
  right = see(flight, flight.vanishing_point + Point(1e-7, -123.4), 0.3, twist)
  not are_alike(left, right)
}

test "a whole twist has no seam, though half of one has" (plan: Plan) {
  flight = Ring(plan, each(1..=6)).flight()
  for twist in -3..=3 {
    expect not has_seam(flight, F64(twist))
    expect has_seam(flight, F64(twist) + 0.5)
  }
}

test "the steepest, shallowest and most turned loops have no jump or seam" {
  hanging = Hanging { x: 127, y: -128, size: each(10, 80), turn: each(-180, 0, 179, 180) }
  var hangings = [hanging; 6]
  hangings[0].is_reversed = each(false, true)
  flight = Ring(Plan { hangings }, each(1..=6)).flight()
  for twist in -3..=3 {
    expect not has_seam(flight, F64(twist))
    for point in [on_screen(-128, 127), flight.vanishing_point + Point(0.3, 0.2)] {
      expect not jumps_at_wrap(flight, point, F64(twist))
    }
  }
}

test "a walk around the spiral passes each room once for each twist" (twist: Twist) {
  flight = two_rooms(Pose { size: 20 }, Pose { size: 20 })
  rooms = List.filled_by(
    361,
    i => see(flight, Point.polar(200.0, F64(i).to_radians()), 0.0, F64(twist)).room,
  )
  expect List.filled_by(360, i => rooms[i] != rooms[i + 1]).count(it => it) == 2 * twist.abs()
}

fn walk_clockwise(ring: Ring, twist: Int) -> Travel {
  flight = ring.flight()
  circle = List.filled_by(25, i => Point.polar(150.0, F64(15 * i).to_radians()))
  ring.travel(circle.map(it => see(flight, flight.vanishing_point + it, 0.3, F64(twist))))
}

// An arm keeps to one depth. So if it's deeper both clockwise and toward the middle, the arms wind
// clockwise on their way out, as the coil on the dial does. That's "to the right", and gives 1.
fn winding(ring: Ring, twist: Int) -> Int {
  flight = ring.flight()
  spoke = [Point(150, 0), Point(149, 0)]
  inward = ring.travel(spoke.map(it => see(flight, flight.vanishing_point + it, 0.3, F64(twist))))
  both = inward.laps * walk_clockwise(ring, twist).laps
  if both > 1e-7 { 1 } else if both < -1e-7 { -1 } else { 0 }
}

test "the spiral has as many arms as the dial says, and they wind its way" (
  plan: Plan,
  twist: Twist,
) {
  ring = Ring(plan, each(1..=6))
  expect walk_clockwise(ring, twist).laps.is_near(F64(twist), 1e-6)
  expect winding(ring, twist) == twist.clamp(-1, 1)
}

fn ring_turning(turn: Degrees, length: Int) -> Ring {
  Ring(Plan { hangings: [Hanging { size: 42, turn }; 6] }, length)
}

test "a lap that turns far against the dial can't straighten or reverse the spiral" {
  ring = ring_turning(each(-90, -75, -60, 60, 75, 90), 2)
  expect [-3, -2, -1, 1, 2, 3].map(twist => winding(ring, twist)) == [-1, -1, -1, 1, 1, 1]
}

// How fast what's seen here moves away from the vanishing point, in e-fold growths for each lap.
fn outward_speed(flight: Flight, twist: Int) -> F64 {
  (offset, moment) = (Point(151.3, 20.7), 1e-7)
  now = see(flight, flight.vanishing_point + offset, 0.3, F64(twist))
  next = see(flight, flight.vanishing_point + offset, 0.3 + moment, F64(twist))
  var moved = (now.point - next.point) / now.step

  // In a room that's seen reversed, a step down the screen is counterclockwise from one across it.
  below = see(flight, flight.vanishing_point + offset + Point(0, 1e-4), 0.3, F64(twist))
  if ((below.point - now.point) / now.step).y < 0.0 { moved.y = -moved.y }
  (moved / offset).x / moment
}

test "a lap of 200 degrees still flies forward when the dial is turned its way" {
  expect outward_speed(ring_turning(100, 2).flight(), each(0, 1, 2, 3)) > 0.1
}

test "things come toward the viewer in any loop, at any twist" (plan: Plan) {
  flight = Ring(plan, each(1..=6)).flight()
  for twist in -3..=3 { expect outward_speed(flight, twist) > 0.01 }
}

// How far around the room a walk goes, if it goes once around the screen.
fn degrees_walked(turn: Degrees, length: Int, twist: Int) -> Int {
  walk_clockwise(ring_turning(turn, length), twist).degrees.round().to_int_clamped()
}

// Each arm adds a lap's turn, without any whole turns that go against the dial.
test degrees_walked {
  0, 1, 3     => 360
  30, 1, 0    => 360
  30, 1, 2    => 420
  30, 1, -2   => 300
  90, 4, 1    => 720
  90, 4, -1   => 360
  130, 3, 2   => 1140
  130, 3, -2  => 300
  110, 3, 2   => 1020
  110, 3, -2  => 420
  -125, 6, -3 => 2610
  -125, 6, 3  => 270
  60, 1, -3   => 180
  61, 1, -3   => 537
  119, 1, -3  => 363
  120, 1, -3  => 360
  90, 2, -3   => 180
}

// How far around an arm goes between a pixel from the vanishing point and the edge of the screen.
fn degrees_wound(ring: Ring, twist: Int) -> F64 {
  flight = ring.flight()
  spoke = List.filled_by(61, i => Point(400.0.pow(1.0 - F64(i) / 60.0), 0))
  inward = ring.travel(spoke.map(it => see(flight, flight.vanishing_point + it, 0.3, F64(twist))))
  360.0 * inward.laps / F64(twist.abs())
}

test "a lap of 179 degrees makes a spiral at 2 to the left, and not spokes" {
  expect degrees_wound(ring_turning(179, 1), -2) > 180.0
}

test "a pixel's step leads to what the next pixel sees" (plan: Plan, twist: Twist, x: i8, y: i8) {
  flight = Ring(plan, each(1..=6)).flight()
  point = flight.vanishing_point + on_screen(x, y)
  nudge = on_screen(x, y).length() / 1e5
  here = see(flight, point, 0.3, F64(twist))
  beside = see(flight, point + Point(nudge, 0), 0.3, F64(twist))
  if beside.room == here.room {
    expect ((beside.point - here.point) / (here.step * nudge) - Point(1, 0)).length() < 0.001
  }
}

test "a twist leaves the floor below the vanishing point where it is" (plan: Plan, twist: Twist) {
  ring = Ring(plan, each(1..=6))
  flight = ring.flight()
  floor = flight.vanishing_point + Point(0, 260)
  travel = ring.travel([0.0, F64(twist)].map(it => see(flight, floor, 0.0, it)))
  expect travel.laps.abs() < 1e-6 and travel.degrees.abs() < 1e-4
}

test "the picture bends smoothly as the dial turns" (plan: Plan) {
  flight = Ring(plan, each(1..=6)).flight()

  // A lap that goes around twice is twice as deep, so each notch bends it twice as far.
  steps = if flight.goes_twice { 150 } else { 75 }
  for i in -3 * steps..3 * steps {
    expect (flight.lean(F64(i + 1) / F64(steps)) - flight.lean(F64(i) / F64(steps))).length() < 0.05
  }
}

test "ticks divide a lap evenly" {
  expect [-1, 0, 1, 3, 4, 5].map(tick => phase_at(tick, 4)) == [0.75, 0.0, 0.25, 0.75, 0.0, 0.25]
}

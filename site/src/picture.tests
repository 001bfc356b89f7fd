import random
import ./art/color { Color }
import ./art/drawing { Drawing }
import ./design { Twist }
import ./piece { Kind, Piece, Pose }
import ./rings { Plan, Ring }
import ./samples { difference, frame_of, house_of, linked }

fn busy_house() -> House {
  house_of([
    [
      frame_of(1, Pose { x: 60, y: -40, size: 45, turn: 8 }),
      Piece(:mirror, Pose { x: -200, y: -60, size: 35 }),
    ],
    [frame_of(1, Pose { x: 200, size: 30 }), frame_of(0, Pose { x: -150, size: 40, turn: -20 })],
  ])
}

// The busy house, with some of its three frames reversed. The loop's are the first and the last.
fn busy_house_reversing(frames: [Bool]) -> House {
  var house = busy_house()
  for i, (room, piece) in [(0, 0), (1, 0), (1, 1)] {
    house.replace_piece(Place { room, piece }, house.rooms[room].pieces[piece].reversed(frames[i]))
  }

  house
}

const reversals = [
  [false, false, false],
  [true, false, false],
  [false, true, true],
  [true, false, true],
]

fn zoom_at(tick: Int, twist: F64) -> Shot {
  Shot { subject: :zoom(Instant { tick, ticks_per_lap: 100, twist }), width: 120, height: 90 }
}

// Leaves out the edges, where a frame is just going out of sight as a lap ends.
fn middle_at(house: House, tick: Int, twist: F64) -> List<u8> {
  var middle = List<u8>()
  for row in paint(house, zoom_at(tick, twist), 5, 85).chunks(4 * 120) {
    middle.extend(row[4 * 5..4 * 115])
  }

  middle
}

test "the step from the last frame to the first is like any other" {
  house = busy_house_reversing(reversals[each(0..4)])
  twist = each(0.0, 1.0, -2.0)
  [before, last, first] =
    [98, 99, 0].map(tick => middle_at(house, tick, twist)) else panic("there are three")
  expect 0.9 < difference(last, first) / difference(before, last) < 1.1
}

test "a camera that really flies the whole lap sees the first frame" {
  house = busy_house_reversing(reversals[each(0..4)])
  flight = Flight.through(house) else panic("it has a loop")
  twist = each(0.0, 1.0, -2.0)
  camera = Camera {
    ..Camera(house, zoom_at(0, twist)),
    course: :flying(flight, 1.0, flight.lean(twist)),
  }

  expect difference(expose(interiors(house), camera, 0, 90), paint(house, zoom_at(0, twist), 0, 90))
    < 0.001
}

test "each tick goes as far down any loop, even the one after the last" (
  plan: Plan,
  twist: Twist,
  tick: u8,
  x: u8,
  y: u8,
) {
  ring = Ring(plan, each(1..=6))
  for from in [Int(tick), 99] {
    cameras = [from, from + 1].map(it => Camera(ring.house, zoom_at(it, F64(twist))))
    travel = ring.travel(cameras.map(camera => camera.sight(x % 120, y % 90, 1)))
    expect travel.laps.is_near(0.01, 1e-6)
    expect travel.degrees.is_near(F64(ring.turn()) / 100.0, 1e-4)
  }
}

test "the zoom's first frame is the starting room" {
  room = paint(busy_house(), Shot { subject: :room(0), width: 120, height: 90 }, 0, 90)
  expect difference(room, paint(busy_house(), zoom_at(0, 0.0), 0, 90)) < 0.001
  expect difference(room, paint(busy_house(), zoom_at(30, 0.0), 0, 90)) > 10.0
}

test "in any loop, the frames that the camera goes through are the ones that are painted" (
  plan: Plan,
) {
  house = Ring(plan, 1 + plan.seed % 6).house
  shot = Shot { ..zoom_at(0, 0.0), width: 32, height: 24 }
  room = paint(house, Shot { ..shot, subject: :room(house.start) }, 1, 23)
  expect difference(room, paint(house, shot, 1, 23)) < 0.001
}

test "with no way back, the camera stays in the starting room" {
  house = linked([[1], [1]])
  room = paint(house, Shot { subject: :room(0), width: 120, height: 90 }, 0, 90)
  expect paint(house, zoom_at(30, 1.0), 0, 90) == room
}

test "bands of rows join into the whole picture" {
  shot = zoom_at(17, 1.0)
  bands = paint(busy_house(), shot, 0, 31) + paint(busy_house(), shot, 31, 90)
  expect bands == paint(busy_house(), shot, 0, 90)
}

test "a tall picture is cropped around the vanishing point, but stays in the room" {
  shot = Shot { ..zoom_at(0, 0.0), width: 50, height: 150 }
  expect Camera(house_of([[frame_of(0, Pose { x: 50, size: 50 })]]), shot).corner == Point(0, -300)
  expect Camera(house_of([[frame_of(0, Pose { x: 170, size: 50 })]]), shot).corner
    == Point(200, -300)
}

// A slow model, which tries every shape from back to front and has no grid.
fn plain_color(house: House, drawings: [Drawing], room: Int, point: Point, pixel: F64) -> Color {
  var color = wall_color(house.rooms[room].theme)
  if Point(800, 600).length() < pixel { return color }
  for shape in drawings[room].shapes {
    coverage = shape.coverage(point, pixel)
    if coverage == 0.0 { continue }
    var seen = shape.color_at(point)
    if shape.opening is some(opening) {
      var inner = opening.inward.apply(point)
      if opening.swaps_sides { inner.x = -inner.x }
      seen =
        plain_color(house, drawings, opening.room, inner, pixel * opening.inward.factor.length())
    }

    color = color.toward(seen, coverage)
  }

  color
}

fn plain_row(house: House, drawings: [Drawing], shot: Shot, y: Int) -> List<u8> {
  camera = Camera(house, shot)
  var row = List<u8>()
  for x in 0..shot.width {
    sight = camera.sight(x, y, 1)
    color = plain_color(house, drawings, sight.room, sight.point, sight.step.length())
    row.extend([level(color.red), level(color.green), level(color.blue), 255])
  }

  row
}

test "the picture matches a slow model that twists each pixel by itself" {
  house = busy_house()
  drawings = [draw_room(house.rooms[0], 0, 0), draw_room(house.rooms[1], 1, 1)]
  shot = Shot { ..zoom_at(40, each(0.0, 1.0, -3.0)), width: 640, height: 480 }
  y = each(30, 195, 400)

  // A straight run moves an edge by a small part of a pixel.
  expect difference(paint(house, shot, y, y + 1), plain_row(house, drawings, shot, y)) < 0.2
}

// How far a straight run moves a row's colors depends on the edges in it, so this takes many rows.
test "a picture with reversed frames matches the slow model" {
  house = busy_house_reversing(reversals[each(1..4)])
  drawings = [draw_room(house.rooms[0], 0, 0), draw_room(house.rooms[1], 1, 1)]
  shot = Shot { ..zoom_at(each(40, 90), each(0.0, 1.0, -3.0)), width: 640, height: 480 }
  rows = List.filled_by(8, i => 15 + 60 * i)
  painted = rows.flat_map(y => paint(house, shot, y, y + 1))
  expect difference(painted, rows.flat_map(y => plain_row(house, drawings, shot, y))) < 0.2
}

// Each room has just one frame, so no pixel straddles two.
fn six_bare_rooms(pose: Pose) -> (House, List<Drawing>) {
  house = house_of(List.filled_by(6, room => List.filled(1, frame_of((room + 1) % 6, pose))))
  (house, List.filled_by(6, room => draw_room(house.rooms[room], room, 0)))
}

test "the steepest spiral matches the slow model" {
  (house, drawings) = six_bare_rooms(Pose { size: 10 })
  shot = Shot { ..zoom_at(40, 3.0), width: 640, height: 480 }
  y = each(30, 195, 400)
  expect difference(paint(house, shot, y, y + 1), plain_row(house, drawings, shot, y)) < 0.2
}

test "rooms of only a few pixels match the slow model, to within one level" {
  (house, drawings) = six_bare_rooms(Pose { size: each(30, 55, 80) })
  side = each(1, 2, 3, 5, 9)
  shot = Shot { subject: :room(4), width: side, height: side }
  y = side / 2
  painted = paint(house, shot, y, y + 1)
  for i, expected in plain_row(house, drawings, shot, y) {
    expect (Int(painted[i]) - Int(expected)).abs() <= 1
  }
}

test "distant rooms with several pictures match the slow model, to within one level" (seed: u16) {
  var rng = random.new(seed), rooms = List.filled(3, List<Piece>())
  for i in 0..9 {
    (x, y) = (rng.below(401) - 200, rng.below(301) - 150)
    pose = Pose { x, y, size: 10 + rng.below(41), turn: rng.below(361) - 180 }

    // The slow model enters even hidden pictures, so only the one mirror makes a cycle.
    rooms[i % 2].push(if i == 8 { Piece(:mirror, pose) } else { frame_of(i % 2 + 1, pose) })
  }

  house = house_of(rooms)
  drawings = List.filled_by(3, room => draw_room(house.rooms[room], room, none))
  side = 3 + rng.below(10)
  shot = Shot { subject: :room(0), width: side, height: side }
  painted = paint(house, shot, side / 2, side / 2 + 1)
  for i, expected in plain_row(house, drawings, shot, side / 2) {
    expect (Int(painted[i]) - Int(expected)).abs() <= 1
  }
}

test "a mirror shows the room that it hangs in, the other way round" {
  // The parlor has the dark attic on its right, which a mirror of half size shows at x = -110.
  parlor: List<Piece> = [
    frame_of(2, Pose { x: 220, y: 30, size: 20 }),
    Piece(:mirror, Pose { size: 50 }),
  ]
  shot = Shot { subject: :room(1), width: 80, height: 60 }
  row = paint(house_of([[], parlor, []]), shot, 29, 30)
  (left_red, right_red) = (row[4 * 29], row[4 * 50])
  expect left_red < 120 and right_red > 180
}

// The color at a point of the first room, which is painted at 800 by 600.
fn color_at(house: House, point: Point) -> Color {
  color_seen(interiors(house), Ray { room: 0, point, pixel: 1.0 })
}

test "a reversed picture swaps its frame's own left and right, with all that's in it" (
  pose: Pose,
  x: i8,
  y: i8,
) {
  parlor: List<Piece> = [
    frame_of(2, Pose { x: 180, size: 40, turn: 20 }).reversed(each(false, true)),
    Piece(:mirror, Pose { x: -200, size: 50 }),
  ]
  attic: List<Piece> = [Piece(:cat, Pose { x: -200, size: 80 })]
  frame = frame_of(1, pose)
  (plain, reversed) =
    (house_of([[frame], parlor, attic]), house_of([[frame.reversed()], parlor, attic]))

  // The odd numbers keep a point off the edges of the grid's cells.
  (across, down) = (F64(x) * 3.01 + 0.37, F64(y) * 2.01 + 0.21)
  here = color_at(reversed, frame.placement().apply(Point(across, down)))
  there = color_at(plain, frame.placement().apply(Point(-across, down)))
  gap = here - there
  expect gap.red.abs() + gap.green.abs() + gap.blue.abs() < 0.001
}

test "two reversals cancel" {
  frame = frame_of(1, Pose { size: 80 })
  attic: List<Piece> = [Piece(:cat, Pose { x: -200, size: 80 })]
  [plain, once, twice] = [(false, false), (true, false), (true, true)].map(((outer, inner)) => {
    house = house_of([[frame.reversed(outer)], [frame.showing(2).reversed(inner)], attic])
    color_at(house, Point(-128, 40))
  }) else panic("there are three")

  expect twice == plain and once != plain
}

test "reversing a frame changes nothing outside its picture" {
  frame = frame_of(1, Pose { x: 100, size: 50 }).styled(each(0..4))
  parlor: List<Piece> = [Piece(:cat, Pose { x: -200, size: 80 })]
  shot = Shot { subject: :room(0), width: 160, height: 120 }
  plain = paint(house_of([[frame], parlor]), shot, 0, 120)
  reversed = paint(house_of([[frame.reversed()], parlor]), shot, 0, 120)
  expect plain != reversed
  for i, byte in plain {
    (x, y) = (i / 4 % 160, i / 4 / 160)
    if not (60 <= x < 140 and 30 <= y < 90) { expect reversed[i] == byte }
  }
}

test "a room full of the largest frames is painted, though it holds more rooms than could be listed" {
  house = house_of([List.filled_by(24, i => frame_of(0, Pose { x: 3 * i - 36, size: 80 }))])
  expect paint(house, zoom_at(5, 1.0), 0, 90).size == 4 * 120 * 90
}

test "any house can be painted" (
  poses: List<(Pose, Bool, Bool)>,
  piece: Kind,
  tick: u8,
  twist: i8,
) {
  var house = linked([[], []])
  for (pose, hangs_in_first, shows_first) in poses {
    _ = house.add_piece(0, Piece(piece, pose))
    _ = house.add_piece(
      if hangs_in_first { 0 } else { 1 },
      frame_of(if shows_first { 0 } else { 1 }, pose),
    )
  }

  // With an odd size, the middle pixel can be right on the vanishing point.
  shot = Shot { ..zoom_at(tick, F64(twist) / 42.0), width: 3, height: 3 }
  expect paint(house, shot, 0, 3).chunks(4).all(pixel => pixel != [0, 0, 0, 255])
}

test "a blurred frame is the average of eight sharp ones around it, even at the ends of the lap" {
  (tick, parts) = each(
    (0, [1529, 1531, 1533, 1535, 1, 3, 5, 7]),
    (47, [1497, 1499, 1501, 1503, 1505, 1507, 1509, 1511]),
  )

  subject = Subject.zoom(Instant { tick, ticks_per_lap: 48, twist: 1.0 })
  sharp = Shot { subject, width: 160, height: 90 }
  blurred = paint(samples.small_house(), Shot { ..sharp, is_blurred: true }, 0, 90)
  expect samples.is_average(blurred, parts, 160, 90)
  expect not samples.is_average(paint(samples.small_house(), sharp, 0, 90), parts, 160, 90)
}

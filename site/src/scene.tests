import random
import ./art/color { hex }
import ./art/figure { box }
import ./art/rooms { draw_room }
import ./house { Room, Theme }
import ./piece { Kind, Piece, Pose }
import ./plane { Similarity }

const red = hex(0xff0000)
const blue = hex(0x0000ff)
const green = hex(0x00ff00)

// It's red on the left and blue on the right, and shows itself at half size. From afar it's green.
fn nested_room(swaps_sides: Bool = false) -> Drawing {
  var room = Drawing(), picture = Drawing()
  room.fill(box(-999, -999, 0, 999), red)
  room.fill(box(0, -999, 999, 999), blue)
  picture.open(box(-400, -300, 400, 300), Opening { room: 0, swaps_sides })
  room.add(picture, Similarity { factor: Point(0.5, 0) })
  room
}

fn color_across(room: Drawing, x: F64, pixel: F64) -> Color {
  color_seen([Interior(room, green)], Ray { room: 0, point: Point(x, 0), pixel })
}

test "a room forty frames deep is drawn if the pixel is small enough to see it" {
  depth = 0.5.powi(40)
  expect color_across(nested_room(), -300.0 * depth, depth) == red
  expect color_across(nested_room(), 300.0 * depth, depth) == blue
}

// Each room is nothing but a picture of the next at half size, and its tone is as red as it's deep.
fn corridor() -> List<Interior> {
  List.filled_by(12, depth => {
    var room = Drawing()
    inward = Similarity { factor: Point(2, 0) }
    room.open(box(-999, -999, 999, 999), Opening { room: depth + 1, inward })
    Interior(room, Color { red: F64(depth) })
  })
}

// How wide a pixel is in the room of the corridor where it stops.
fn last_width(rooms: [Interior], pixel: F64) -> F64 {
  pixel * 2.0.pow(color_seen(rooms, Ray { room: 0, point: Point {}, pixel }).red)
}

test "nesting stops at the first room that's smaller than a pixel" {
  expect last_width(corridor(), 1.0) == 1024.0
}

test "a room that's smaller than a pixel is just its tone" {
  expect color_across(nested_room(), 300.0, 1001.0) == green
}

test "a room that's no smaller than a pixel is painted, and its picture is entered" {
  (deep, painted) = (corridor(), [Interior(nested_room(), green)])
  for pixel in 1..=1000 {
    expect 1000.0 < last_width(deep, F64(pixel)) <= 2000.0
    ray = Ray { room: 0, point: Point(300, 0), pixel: F64(pixel) }
    expect color_seen(painted, ray).blue > 100.0
  }
}

test "a pixel on a picture's edge is half inside and half outside" {
  expect color_across(nested_room(swaps_sides: true), 200.0, 1.0) == red.toward(blue, 0.5)
}

test "each mirror swaps left and right" {
  room = nested_room(swaps_sides: true)
  expect [300.0, 150.0, 75.0].map(x => color_across(room, x, 1.0)) == [blue, red, blue]
}

test "what's in front of a frame tints what's in it" {
  var room = nested_room()
  room.fill(box(100, -50, 180, 50), red, opacity: 0.2)
  expect color_across(room, 150.0, 1.0) == hex(0x3300cc)
}

test "a pixel that grazes one picture still goes into the one behind" {
  var room = nested_room()
  room.open(box(150.25, -50, 250, 50), Opening {
    room: 0,
    inward: Similarity { factor: Point(8, 0) },
  })

  expect color_across(room, 150.0, 1.0) == blue.toward(green, 0.25)
}

test "a pixel that straddles two pictures sees the rooms in both" {
  var room = nested_room()
  upside_down = Similarity { factor: Point(-2, 0) }
  room.open(box(150, -50, 250, 50), Opening { room: 0, inward: upside_down })
  expect color_across(room, 150.0, 1.0) == blue.toward(red, 0.5)
}

// The proofs stop at what's close to a pixel, and this covers the geometry that decides that.
test "every shape that touches a pixel is found, however wide the pixel" (theme: Theme, seed: u16) {
  var rng = random.new(seed), pieces = List<Piece>()
  for kind in Kind.all {
    (x, y) = (rng.below(801) - 400, rng.below(601) - 300)
    pose = Pose { x, y, size: 10 + rng.below(71), turn: rng.below(361) - 180 }
    pieces.push(Piece(kind, pose, style: rng.below(4)).showing(0))
  }

  room = Interior(draw_room(Room { name: "", theme, pieces }, 0, none), green)
  for _ in 0..100 {
    point = Point(800.0 * rng.float() - 400.0, 600.0 * rng.float() - 300.0)
    for pixel in room.grids.map(grid => grid.widest_pixel) + [1000.0 * 1e-4.pow(rng.float())] {
      near = room.near(Ray { room: 0, point, pixel })
      for position, shape in room.shapes {
        if not near.has(position) { expect shape.coverage(point, pixel) == 0.0 }
      }
    }
  }
}

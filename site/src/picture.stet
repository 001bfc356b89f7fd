// Paints pictures of a house. Any rows can be painted by themselves, so workers can share the job.
import ./art/backdrop { wall_color }
import ./art/rooms { draw_room }
import ./flight { Flight, Sight, phase_at }
import ./house { House, Place }
import ./loops { leads_back }
import ./piece { room_half_height, room_half_width }
import ./plane { Point }
import ./scene { Interior, Ray, color_seen }

const longest_run = 32

// One frame of the animation.
pub data Instant { tick: Int, ticks_per_lap: Int, twist: F64 } where ticks_per_lap > 0

// If there's no loop, the zoom just shows the starting room.
pub type Subject = room(Int) | zoom(Instant)

pub data Shot { subject: Subject, width: Int, height: Int, is_blurred: Bool = false }

// A blurred shot is the average of sharp ones, which are taken this many parts of a tick from it.
const blur_offsets = [-7, -5, -3, -1, 1, 3, 5, 7]
const parts_per_tick = 32

// Returns four bytes for each pixel of these rows: red, green, blue and alpha.
pub fn paint(house: House, shot: Shot, top: Int, bottom: Int) -> List<u8> {
  camera = Camera(house, shot)
  if shot.is_blurred and shot.subject is :zoom(instant) {
    tick = instant.tick.floor_mod(instant.ticks_per_lap)
    return blur(house, camera, Instant { ..instant, tick }, top, bottom)
  }

  expose(interiors(house), camera, top, bottom)
}

fn blur(house: House, camera: Camera, instant: Instant, top: Int, bottom: Int) -> List<u8> {
  rooms = interiors(house)
  (middle, parts) = (instant.tick * parts_per_tick, instant.ticks_per_lap * parts_per_tick)
  phases = blur_offsets.map(offset => phase_at(middle + offset, parts))
  average(phases.map(phase => expose(rooms, camera.moved_to(phase), top, bottom)))
}

fn average(pictures: [List<u8>]) -> List<u8> {
  require pictures.size == 8

  // Each byte is within half a level of the true average.
  claim result.size == pictures[0].size
  claim every i, byte in result {
    (8 * byte - pictures.sum(picture => Int(picture.get(i) else 0))).abs() <= 4
  }

  List.filled_by(pictures[0].size, i => u8((pictures.sum(picture => Int(picture[i])) + 4) / 8))
}

// The frame after the last is exactly the first, blurred or not, and so on for every later frame.
pub proof fn laps_repeat(
  house: House,
  shot: Shot,
  now: Instant,
  later: Instant,
  top: Int,
  bottom: Int,
) {
  require later.tick == now.tick + now.ticks_per_lap
  require identical(later, Instant { ..now, tick: later.tick })
  claim paint(house, Shot { ..shot, subject: :zoom(later) }, top, bottom)
    == paint(house, Shot { ..shot, subject: :zoom(now) }, top, bottom)
}

type Course = standing(room: Int) | flying(flight: Flight, phase: F64, lean: Point)

// `corner` is the picture's top left and `pixel` is a pixel's width, both in a room's units.
type Camera { course: Course, width: Int, corner: Point, pixel: F64 }

// The zoom stands still only if there's no way back. Otherwise it's as far down a loop as is due.
spec fn is_on_course(course: Course, house: House, instant: Instant) -> Bool {
  match course {
    :standing(room) => room == house.start
      and every frames: List<Place> { not leads_back(house, house.start, frames) }
    :flying(flight, phase, lean) => flight.is_loop_of(house)
      and identical(phase, phase_at(instant.tick, instant.ticks_per_lap))
      and identical(lean, flight.lean(instant.twist))
  }
}

fn Camera.new(house: House, shot: Shot) -> Camera {
  claim if shot.subject is :zoom(instant) { is_on_course(result.course, house, instant) }

  course = course_of(house, shot.subject)
  room = Point(F64(room_half_width), F64(room_half_height))
  pixel = 2.0 * min(room.x / F64(shot.width), room.y / F64(shot.height))
  half = Point(F64(shot.width), F64(shot.height)) * pixel / 2.0

  // A picture of another shape is cropped from the room, around the point that the zoom heads for.
  focus = if course is :flying(flight, _, _) { flight.vanishing_point } else { Point {} }
  (across, down) = ((room.x - half.x).abs(), (room.y - half.y).abs())
  middle = Point(focus.x.clamp(-across, across), focus.y.clamp(-down, down))
  Camera { course, width: shot.width, corner: middle - half, pixel }
}

fn course_of(house: House, subject: Subject) -> Course {
  match subject {
    :room(room) => :standing(room)
    :zoom(instant) => {
      flight = Flight.through(house) else return :standing(house.start)
      :flying(flight, phase_at(instant.tick, instant.ticks_per_lap), flight.lean(instant.twist))
    }
  }
}

fn Camera.moved_to(self, phase: F64) -> Camera {
  :flying(flight, _, lean) = @course else return self
  Camera { ..self, course: :flying(flight, phase, lean) }
}

fn Camera.point_at(self, x: F64, y: Int) -> Point { @corner + Point(x, F64(y) + 0.5) * @pixel }

// A twist is costly to work out, so a row is taken in runs that are treated as straight. This is
// how many pixels can be, while straying from the true curve by only a small part of one.
fn Camera.run_from(self, x: Int, y: Int) -> Int {
  :flying(flight, _, lean) = @course else return @width - x
  distance = (@point_at(F64(x), y) - flight.vanishing_point).length() / @pixel
  bend = max((lean - Point(1, 0)).length(), 0.01)
  min((0.6 * distance / bend).sqrt(), distance / 4.0)
    .to_int_clamped(1, min(longest_run, @width - x))
}

// What the middle of a run sees.
fn Camera.sight(self, x: Int, y: Int, run: Int) -> Sight {
  point = @point_at(F64(x) + F64(run) / 2.0, y)
  match @course {
    :standing(room) => Sight { room, point, step: Point(@pixel, 0) }
    :flying(flight, phase, lean) => flight.sight(point, @pixel, F64(run) / 2.0 + 1.0, phase, lean)
  }
}

fn interiors(house: House) -> List<Interior> {
  flight = Flight.through(house)
  List.filled_by(house.rooms.size, position => {
    room = house.rooms[position]
    Interior(draw_room(room, position, flight?.way_in(position)), wall_color(room.theme))
  })
}

fn expose(rooms: [Interior], camera: Camera, top: Int, bottom: Int) -> List<u8> {
  var bytes = List.filled(4 * camera.width * (bottom - top), u8(255))
  for y in top..bottom {
    var x = 0
    while x < camera.width {
      run = camera.run_from(x, y)
      start = 4 * ((y - top) * camera.width + x)
      paint_run(rooms, camera.sight(x, y, run), edit bytes[start..start + 4 * run])
      x += run
    }
  }

  bytes
}

fn paint_run(rooms: [Interior], middle: Sight, edit bytes: [u8]) {
  run = bytes.size / 4
  pixel = middle.step.length()
  for i in 0..run {
    point = middle.point + middle.step * (F64(i) - F64(run - 1) / 2.0)
    color = color_seen(rooms, Ray { room: middle.room, point, pixel })
    bytes[4 * i] = level(color.red)
    bytes[4 * i + 1] = level(color.green)
    bytes[4 * i + 2] = level(color.blue)
  }
}

fn level(amount: F64) -> u8 { u8((amount + 0.5).to_int_clamped(0, 255)) }

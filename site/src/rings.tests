// Generated houses whose loop is known beforehand, and a plain model of the way down it.
import random
import ./flight { Flight, Sight }
import ./house { House, Place }
import ./piece { Piece, Pose }
import ./plane { Point }
import ./samples { frame_of, house_of }

pub type Percent = Int where 10 <= it <= 80
pub type Degrees = Int where -180 <= it <= 180
pub data Hanging { x: i8 = 0, y: i8 = 0, size: Percent, turn: Degrees = 0 }

// How each frame hangs, and a seed for the order of the rooms and what else is in them.
pub data Plan { hangings: [Hanging; 6], seed: u16 = 0 }

pub data Ring { house: House, frames: List<Place> }

// The loop has `length` rooms, in any order. Any other room shows only itself, and the frames that
// lead there come first, as mirrors do, so they'd be taken if they could be.
pub fn Ring.new(plan: Plan, length: Int) -> Ring {
  var rng = random.new(plan.seed), frames = List<Place>()
  var order = List.filled_by(length + rng.below(7 - length), room => room)
  rng.shuffle(edit order)
  var rooms = List.filled(order.size, List<Piece>())
  for i, room in order[..length] {
    for _ in 0..rng.below(3) { rooms[room].push(Piece(:mirror, Pose { x: 250, size: 30 })) }
    for dead_end in order[length..] {
      if rng.below(2) == 0 {
        rooms[room].push(frame_of(dead_end, Pose { x: -250, size: 30 }))
      }
    }

    Hanging { x, y, size, turn } = plan.hangings[i]
    frames.push(Place { room, piece: rooms[room].size })
    pose = Pose { x: 3 * Int(x), y: 3 * Int(y), size, turn }
    rooms[room].push(frame_of(order[(i + 1) % length], pose))
  }

  for dead_end in order[length..] { rooms[dead_end].push(frame_of(dead_end)) }
  var house = house_of(rooms)
  house.start_in(order[0])
  Ring { house, frames }
}

pub fn Ring.flight(self) -> Flight { Flight.through(@house) else panic("a ring has a loop") }

fn Ring.pieces(self) -> List<Piece> { @frames.map(it => @house.rooms[it.room].pieces[it.piece]) }

pub fn Ring.turn(self) -> Int { @pieces().sum(frame => frame.pose.turn) }

pub fn Ring.shrink(self) -> F64 {
  var shrink = 1.0
  for frame in @pieces() { shrink *= 100.0 / F64(frame.pose.size) }

  shrink
}

// Carries a sight out through the loop's first `count` frames, into the starting room.
fn Ring.outward(self, inner: Sight, count: Int) -> Sight {
  var point = inner.point, step = inner.step
  for frame in reverse @pieces()[..count] {
    point = frame.placement().apply(point)
    step = frame.placement().factor * step
  }

  Sight { room: @house.start, point, step }
}

pub fn Ring.vanishing_point(self) -> Point {
  var sight = Sight { room: @house.start, point: Point {}, step: Point {} }
  for _ in 0..200 / @frames.size { sight = @outward(sight, @frames.size) }

  sight.point
}

fn is_in_room(sight: Sight, radius: F64) -> Bool {
  margin = radius * sight.step.length()
  sight.point.x.abs() + margin < 400.0 and sight.point.y.abs() + margin < 300.0
}

// What a pixel sees with no twist: the screen shrinks and turns steadily about the vanishing point.
pub fn Ring.plain_sight(self, point: Point, radius: F64, phase: F64) -> Sight {
  center = @vanishing_point()
  step = Point.polar(@shrink().pow(-phase), F64(@turn()).to_radians() * phase)
  var sight = Sight { room: @house.start, point: center + (point - center) * step, step }
  while not is_in_room(sight, radius) { sight = @outward(sight, @frames.size) }
  loop {
    for frame in @pieces() {
      inner = Sight {
        room: frame.shows else panic("it's on the loop"),
        point: (sight.point - frame.placement().offset) / frame.placement().factor,
        step: sight.step / frame.placement().factor,
      }

      if not is_in_room(inner, radius) { return sight }
      sight = inner
    }
  }
}

// How many laps deeper a path has gone, and its degrees clockwise around the vanishing point.
pub data Travel { laps: F64 = 0.0, degrees: F64 = 0.0 }

// Measures a path in the starting room. Every lap looks alike, so its steps have to be short.
pub fn Ring.travel(self, path: [Sight]) -> Travel {
  (center, shrink, turn) = (@vanishing_point(), @shrink(), F64(@turn()))
  offsets = path.map(sight => {
    depth = @frames.find_where(it => it.room == sight.room) else panic("the path left the loop")
    @outward(sight, depth).point - center
  })

  var travel = Travel {}
  for i in 1..offsets.size {
    change = offsets[i] / offsets[i - 1]
    laps = -change.length().ln() / shrink.ln()
    degrees = change.angle().to_degrees() - laps.round() * turn
    travel.laps += laps - laps.round()
    travel.degrees += (degrees + 180.0).floor_mod(360.0) - 180.0
  }

  travel
}

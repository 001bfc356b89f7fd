// Generated houses whose loop is known beforehand, and a plain model of the way down it.
import random
import ./flight { Flight, Sight }
import ./house { House, Place }
import ./piece { Piece, Pose }
import ./plane { Point }
import ./samples { frame_of, house_of }

pub type Percent = Int where 10 <= it <= 80
pub type Degrees = Int where -180 <= it <= 180

pub data Hanging {
  x: i8 = 0,
  y: i8 = 0,
  size: Percent,
  turn: Degrees = 0,
  is_reversed: Bool = false,
}

// How each frame hangs, and a seed for the order of the rooms and what else is in them.
pub data Plan { hangings: [Hanging; 6], seed: u16 = 0 }

pub data Ring { house: House, frames: List<Place> }

// The loop has `length` rooms, in any order. Any other room shows only itself, and the frames that
// lead there come first, as mirrors do, so they'd be taken if they could be.
pub fn Ring.new(plan: Plan, length: Int) -> Ring {
  var rng = random.new(plan.seed), frames = List<Place>()
  var order = List.filled_by(length + rng.below(7 - length), room => room)
  rng.shuffle(edit order)
  var rooms = List.filled(order.size, List<Piece>())
  for i, room in order[..length] {
    for _ in 0..rng.below(3) { rooms[room].push(Piece(:mirror, Pose { x: 250, size: 30 })) }
    for dead_end in order[length..] {
      if rng.below(2) == 0 {
        rooms[room].push(frame_of(dead_end, Pose { x: -250, size: 30 }))
      }
    }

    Hanging { x, y, size, turn, is_reversed } = plan.hangings[i]
    frames.push(Place { room, piece: rooms[room].size })
    pose = Pose { x: 3 * Int(x), y: 3 * Int(y), size, turn }
    rooms[room].push(frame_of(order[(i + 1) % length], pose).reversed(is_reversed))
  }

  for dead_end in order[length..] { rooms[dead_end].push(frame_of(dead_end)) }
  var house = house_of(rooms)
  house.start_in(order[0])
  Ring { house, frames }
}

pub fn Ring.flight(self) -> Flight { Flight.through(@house) else panic("a ring has a loop") }

fn Ring.frame_at(self, place: Place) -> Piece { @house.rooms[place.room].pieces[place.piece] }

// A lap goes on around the loop until its reversals have canceled.
pub fn Ring.lap(self) -> List<Place> {
  var lap = @frames
  while lap.count(place => @frame_at(place).is_reversed) % 2 != 0 { lap += @frames }

  lap
}

fn Ring.pieces(self) -> List<Piece> { @lap().map(place => @frame_at(place)) }

// Inside a reversed picture, a clockwise turn counts as counterclockwise.
pub fn Ring.turn(self) -> Int {
  var inside = 0
  for frame in reverse @pieces() {
    inside = frame.pose.turn + if frame.is_reversed { -inside } else { inside }
  }

  inside
}

pub fn Ring.shrink(self) -> F64 {
  var shrink = 1.0
  for frame in @pieces() { shrink *= 100.0 / F64(frame.pose.size) }

  shrink
}

// Carries a step out through these frames, from the room that the last one shows.
fn step_outward(inner: Point, frames: [Piece]) -> Point {
  var step = inner
  for frame in reverse frames {
    if frame.is_reversed { step.x = -step.x }
    step = frame.placement().factor * step
  }

  step
}

fn step_inward(outer: Point, frame: Piece) -> Point {
  step = outer / frame.placement().factor
  if frame.is_reversed { Point(-step.x, step.y) } else { step }
}

fn point_outward(inner: Point, frames: [Piece]) -> Point {
  var point = inner
  for frame in reverse frames {
    if frame.is_reversed { point.x = -point.x }
    point = frame.placement().apply(point)
  }

  point
}

pub fn Ring.vanishing_point(self) -> Point {
  frames = @pieces()
  var point = Point {}
  for _ in 0..200 / @frames.size { point = point_outward(point, frames) }

  point
}

fn is_in_room(point: Point, margin: F64) -> Bool {
  point.x.abs() + margin < 400.0 and point.y.abs() + margin < 300.0
}

// What a pixel sees with no twist: the screen shrinks and turns steadily about the vanishing point.
// It goes by its offset from there, which keeps its digits however small it gets.
pub fn Ring.plain_sight(self, point: Point, radius: F64, phase: F64) -> Sight {
  (center, frames) = (@vanishing_point(), @pieces())
  var step = Point.polar(@shrink().pow(-phase), F64(@turn()).to_radians() * phase)
  var offset = (point - center) * step
  while not is_in_room(center + offset, radius * step.length()) {
    (offset, step) = (step_outward(offset, frames), step_outward(step, frames))
  }

  var sight = Sight { room: @house.start, point: center + offset, step }
  loop {
    for depth, frame in frames {
      (offset, step) = (step_inward(offset, frame), step_inward(step, frame))
      inner = point_outward(center, frames[depth + 1..]) + offset
      if not is_in_room(inner, radius * step.length()) { return sight }
      sight = Sight { room: frame.shows else panic("it's on the loop"), point: inner, step }
    }
  }
}

// How many laps deeper a path has gone, and its degrees clockwise around the vanishing point.
pub data Travel { laps: F64 = 0.0, degrees: F64 = 0.0 }

// Measures a path in the starting room. Every lap looks alike, so its steps have to be short.
pub fn Ring.travel(self, path: [Sight]) -> Travel {
  (center, frames, shrink, turn) = (@vanishing_point(), @pieces(), @shrink(), F64(@turn()))
  var offsets = List<Point>()
  for sight in path {
    var choices = List<Point>()
    for depth, frame in @lap() {
      if frame.room != sight.room { continue }
      offset = sight.point - point_outward(center, frames[depth..])
      choices.push(step_outward(offset, frames[..depth]))
    }

    // A lap may pass the room twice, and then the step is to whichever is nearer in depth.
    last = offsets.last() else choices.first() else panic("the path left the loop")
    nearest = choices.min_by(choice => {
      laps = (choice / last).length().ln() / shrink.ln()
      (laps - laps.round()).abs()
    })

    offsets.push(nearest else panic("the path left the loop"))
  }

  var travel = Travel {}
  for i in 1..offsets.size {
    change = offsets[i] / offsets[i - 1]
    laps = -change.length().ln() / shrink.ln()
    degrees = change.angle().to_degrees() - laps.round() * turn
    travel.laps += laps - laps.round()
    travel.degrees += (degrees + 180.0).floor_mod(360.0) - 180.0
  }

  travel
}

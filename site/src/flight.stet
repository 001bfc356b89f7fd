// The flight down a loop of frames.
//
// A lap shrinks and turns the starting room about one point, so the picture repeats around that
// point without end, inward and outward. If each point is replaced by the logarithm of its offset
// from there, a lap becomes a plain step, called the stride. Flying is sliding along the stride,
// and twisting is leaning the plane so that a walk around the point also takes whole strides.
//
// If an odd number of the loop's frames are reversed, once around it ends on the mirror image of
// where it began, which no sliding can reach. A lap then goes around twice.
import math { tau }
import ./house { House, Place }
import ./loops
import ./piece { room_half_height, room_half_width }
import ./plane { Point, Similarity, least_turn }

// A twist leaves this offset where it is, so the floor stays at the bottom of the picture.
const twist_pivot = Point(0.0, 260.0)

// A frame of the loop, with the map from the room where it hangs into the room that it shows,
// before any reversal.
data Gate { shows: Int, inward: Similarity, is_reversed: Bool }

pub type Flight {
  pub readonly frames: List<Place>,
  // How many times smaller the starting room is after a lap, and the degrees that it has turned.
  pub readonly shrink: F64,
  pub readonly turn: Int,
  pub readonly vanishing_point: Point,
  pub readonly goes_twice: Bool,
  start: Int,
  gates: List<Gate>,
  // How once around the loop shrinks and turns the starting room, after any reversal.
  round_factor: Point,
}
  // The gates make a ring from the starting room, in which each opens onto the next one's room.
  claim 0 < @gates.size and @gates.size == @frames.size and @frames[0].room == @start
  claim every i, gate in @gates {
    gate.shows == if i + 1 < @frames.size { @frames[i + 1].room } else { @start }
  }
  claim loops.has_no_room_twice(@frames)

// Whether the frames lead back to the starting room, and the camera's gates are those very frames.
pub spec fn Flight.is_loop_of(self, house: House) -> Bool {
  @start == house.start
    and loops.leads_back(house, house.start, @frames)
    and every i, gate in @gates {
      house.piece_at(@frames[i]) is some(frame)
        and frame.kind == :frame
        and frame.shows == gate.shows
        and frame.is_reversed == gate.is_reversed
        and identical(gate.inward, frame.placement().inverse())
    }
}

pub spec fn Flight.visits(self, room: Int) -> Bool {
  any frame in @frames { frame.room == room }
}

// The frames that one lap goes through, in order.
spec fn Flight.frames_of_lap(self) -> [Place] {
  if @goes_twice { @frames + @frames } else { @frames }
}

spec fn reverses(house: House, place: Place) -> Bool {
  house.piece_at(place) is some(frame) and frame.is_reversed
}

// Whether a room is the other way round, when it's seen through all of these frames.
spec fn ends_reversed(house: House, frames: [Place]) -> Bool {
  frames.count(place => reverses(house, place)) % 2 == 1
}

// How far clockwise the last frame is seen to lean. Inside a reversed picture, a clockwise turn
// counts as counterclockwise.
spec fn turn_seen(house: House, frames: [Place]) -> Int {
  outermost = frames.first() else return 0
  inside = turn_seen(house, frames[1..])
  (house.piece_at(outermost)?.pose.turn else 0)
    + if reverses(house, outermost) { -inside } else { inside }
}

proof fn turns_add_up(house: House, outer: [Place], inner: [Place]) {
  claim {
    inside = turn_seen(house, inner)
    turn_seen(house, outer + inner)
      == turn_seen(house, outer) + if ends_reversed(house, outer) { -inside } else { inside }
  }

  if outer.size > 0 { turns_add_up(house, outer[1..], inner) }
}

// What a pixel sees: a point of a room, and the step from there to what the next pixel sees.
pub data Sight { room: Int, point: Point, step: Point }

fn Sight.mirrored(self) -> Sight {
  Sight { room: @room, point: @point.mirrored(), step: @step.mirrored() }
}

// Returns none if no frames lead back to the starting room.
pub fn Flight.through(house: House) -> Flight? {
  claim if result is some(flight) { flight.is_loop_of(house) }
  claim if result is none {
    every frames: List<Place> { not loops.leads_back(house, house.start, frames) }
  }

  // A lap never ends on the mirror image of its start, and goes around twice only if once would.
  claim if result is some(flight) {
    not ends_reversed(house, flight.frames_of_lap())
      and flight.goes_twice == ends_reversed(house, flight.frames)
  }

  claim if result is some(flight) { flight.turn == turn_seen(house, flight.frames_of_lap()) }

  frames = try loops.find_loop(house)
  proof loops.frames_link_up(house, house.start, frames)
  var round = Similarity {}, turn = 0, gates = List<Gate>()
  var has_odd_reversals = false
  for done, place in frames {
    invariant has_odd_reversals == ends_reversed(house, frames[..done])
    invariant turn_seen(house, frames) == {
      inside = turn_seen(house, frames[done..])
      turn + if has_odd_reversals { -inside } else { inside }
    }

    frame = house.rooms[place.room].pieces[place.piece]
    shows = frame.shows else panic("a loop has no empty frame")
    placement = frame.placement()
    round = round.after(if has_odd_reversals { placement.mirrored() } else { placement })
    turn += if has_odd_reversals { -frame.pose.turn } else { frame.pose.turn }
    if frame.is_reversed { has_odd_reversals = not has_odd_reversals }
    gates.push(Gate { shows, inward: placement.inverse(), is_reversed: frame.is_reversed })
  }

  // A second round is the first one's mirror image, and so takes back its turn.
  proof turns_add_up(house, frames, frames)
  goes_twice = has_odd_reversals
  lap = if goes_twice { round.after(round.mirrored()) } else { round }
  Flight {
    frames,
    shrink: 1.0 / lap.factor.length(),
    turn: if goes_twice { 0 } else { turn },
    vanishing_point: lap.fixed_point(),
    goes_twice,
    start: house.start,
    gates,
    round_factor: round.factor,
  }
}

// The position in this room of the frame that the flight goes through.
pub fn Flight.way_in(self, room: Int) -> Int? {
  claim every frame in @frames {
    if frame.room == room { result == frame.piece }
  }

  claim (result is none) == not @visits(room)

  @frames.first_where(it => it.room == room)?.piece
}

// How far through its lap the camera is. Time is counted in whole ticks, which are the frames of
// the animation, so no rounding can build up between one lap and the next.
pub fn phase_at(tick: Int, ticks_per_lap: Int) -> F64 {
  require ticks_per_lap > 0

  F64(tick.floor_mod(ticks_per_lap)) / F64(ticks_per_lap)
}

// A lap starts at 0, and each tick adds an equal share of it. The last one's share ends at 1.
pub proof fn ticks_are_even(tick: Int, next: Int, ticks_per_lap: Int) {
  require 0 <= tick < ticks_per_lap <= 1_000_000 and next == tick + 1
  claim phase_at(0, ticks_per_lap) == 0.0
  claim {
    reached = if next == ticks_per_lap { 1.0 } else { phase_at(next, ticks_per_lap) }
    (reached - phase_at(tick, ticks_per_lap) - 1.0 / F64(ticks_per_lap)).abs() <= 1e-12
  }
}

// The last tick at or before this one, if the lap is cut into `new_count` ticks in place of
// `count`.
pub fn recounted(tick: Int, count: Int, new_count: Int) -> Int {
  require 0 <= tick < count and new_count > 0
  claim 0 <= result < new_count
  claim result * count <= tick * new_count < (result + 1) * count

  tick * new_count / count
}

fn Flight.stride(self) -> Point { Point(-@shrink.ln(), F64(@turn).to_radians()) }

// What logarithms are multiplied by. The spiral has no seam if `twist` is a whole number.
pub fn Flight.lean(self, twist: F64) -> Point {
  notch = twist.floor().to_int() else panic("a twist is a small number")
  @lean_at(notch) + (@lean_at(notch + 1) - @lean_at(notch)) * (twist - F64(notch))
}

fn Flight.lean_at(self, arms: Int) -> Point {
  Point(F64(sweep(@turn, arms)) / 360.0, @shrink.ln() * F64(arms) / tau)
}

// How many degrees around the room a walk goes, if it goes once around the screen. On its way it
// takes a stride for each arm, and so picks up a lap's `turn` that many times.
fn sweep(turn: Int, arms: Int) -> Int {
  claim if arms == 0 { result == 360 }

  // Apart from those strides it makes whole circles, or there would be a seam.
  claim (result - arms * turn) % 360 == 0

  // Things move outward in proportion to those circles. With none, the zoom would stall.
  claim result - arms * turn >= 360

  // The arms wind in proportion to the result, so at least half as far as if no frame were turned.
  claim result >= 180

  // Leaving out a lap's whole turns bends the picture less, but mustn't take any circles away.
  degrees = 360 + max(arms * least_turn(turn), arms * turn)

  // If the laps' turns cancel most of the walk, it goes around again.
  if degrees < 180 { 180 + (degrees - 180).floor_mod(360) } else { degrees }
}

// What's seen at a point of the screen, which is measured as the starting room is at phase 0. The
// room is the deepest one on the loop that holds everything within `radius` pixels of the point.
pub fn Flight.sight(self, point: Point, pixel: F64, radius: F64, phase: F64, lean: Point) -> Sight {
  // The camera is never in a room that's off the loop.
  claim @visits(result.room)

  var offset = point - @vanishing_point

  // The vanishing point itself has no logarithm.
  if offset.length() < pixel / 100.0 { offset = Point(pixel / 100.0, 0.0) }
  logarithm = lean * (offset / twist_pivot).ln() + twist_pivot.ln() + @stride() * phase
  stretch = lean * pixel / offset

  // Every lap looks the same, so choose one at which the starting room holds all those pixels.
  excess = logarithm.x + ((1.0 + stretch.length() * radius) / clearance(@vanishing_point)).ln()
  laps = excess / @shrink.ln()
  var seen = (logarithm + @stride() * laps.ceil()).exp()
  var step = seen * stretch

  // Two rounds can shrink an offset so far that it's lost when it's added to the vanishing point.
  // So if the starting room holds those pixels a round further in too, begin there.
  if @goes_twice and laps.ceil() - laps >= 0.5 {
    (seen, step) = ((seen / @round_factor).mirrored(), (step / @round_factor).mirrored())
  }

  @deepest(Sight { room: @start, point: @vanishing_point + seen, step }, radius)
}

fn Flight.deepest(self, outer: Sight, radius: F64) -> Sight {
  proved require outer.room == @start
  claim @visits(result.room)

  var sight = outer
  loop {
    for i, gate in @gates {
      // A gate is entered only from the room where its frame hangs.
      invariant sight.room == if i < @frames.size { @frames[i].room } else { @start }

      point = gate.inward.apply(sight.point)
      step = gate.inward.factor * sight.step
      if not (clearance(point) > step.length() * radius) { return sight }
      sight = Sight { room: gate.shows, point, step }
      if gate.is_reversed { sight = sight.mirrored() }
    }
  }
}

// How far a point is from the nearest edge of its room. It's negative outside.
fn clearance(point: Point) -> F64 {
  min(F64(room_half_width) - point.x.abs(), F64(room_half_height) - point.y.abs())
}

// Finds the cycle of frames that the zoom follows.
import ./house { House, Place }

// Whether someone in `room` can step through these frames in turn, and end in the starting room.
pub spec fn leads_back(house: House, room: Int, frames: [Place]) -> Bool {
  first = frames.first() else return false
  next = house.shown_at(first) else return false
  first.room == room
    and if frames.size == 1 { next == house.start } else { leads_back(house, next, frames[1..]) }
}

pub spec fn has_no_room_twice(frames: [Place]) -> Bool {
  every later in 0..frames.size {
    every earlier in 0..later { frames[earlier].room != frames[later].room }
  }
}

// Returns frames that lead from the starting room back to it, or none if no frames do. Where a room
// has several that would serve, the earliest is taken.
pub fn find_loop(house: House) -> List<Place>? {
  claim if result is some(frames) {
    leads_back(house, house.start, frames) and has_no_room_twice(frames)
  }

  claim if result is none {
    every frames: List<Place> { not leads_back(house, house.start, frames) }
  }

  way_back_from(house, house.start)
}

fn way_back_from(house: House, room: Int) -> List<Place>? {
  proved require 0 <= room < house.rooms.size
  claim if result is some(frames) {
    leads_back(house, room, frames) and has_no_room_twice(frames)
  }

  claim if result is none {
    every frames: List<Place> { not leads_back(house, room, frames) }
  }

  var seen = Set<Int>()
  found = way_back(house, room, edit seen)
  if found is none {
    prove every frames: List<Place> { not leads_back(house, room, frames) } by {
      no_way_out(house, seen, room, frames)
    }
  }

  found
}

// What the zoom makes of a frame. One that's `passed_over` would be taken if it came first. One
// that `doubles_back` leads back only through a room that the zoom has been in already.
pub type Standing = taken | passed_over | doubles_back | no_way_back | not_reached | empty

spec fn starts_a_way_back(house: House, frame: Place) -> Bool {
  shown = house.shown_at(frame) else return false
  shown == house.start or any frames: List<Place> { leads_back(house, shown, frames) }
}

pub fn standing_of(house: House, frame: Place) -> Standing {
  claim if result == :no_way_back { not starts_a_way_back(house, frame) }
  claim if result is :passed_over | :doubles_back { starts_a_way_back(house, frame) }

  shown = house.shown_at(frame) else return :empty
  route = find_loop(house) else []
  if route.has(frame) { return :taken }
  if frame.room != house.start and route.all(it => it.room != frame.room) { return :not_reached }
  if shown != house.start and way_back_from(house, shown) is none { return :no_way_back }

  var reordered = copy house
  reordered.reorder(frame, 0)
  other_route = find_loop(reordered) else []
  if other_route.has(Place { ..frame, piece: 0 }) { :passed_over } else { :doubles_back }
}

// A depth-first search, which enters no room that has been seen.
fn way_back(house: House, room: Int, edit seen: Set<Int>) -> List<Place>? {
  proved require 0 <= room < house.rooms.size and not seen.has(room)
  claim seen.has(room) and every other in old seen { seen.has(other) }
  claim if result is some(frames) {
    leads_back(house, room, frames)
      and has_no_room_twice(frames)
      and every frame in frames { not (old seen).has(frame.room) }
  }

  claim if result is none {
    every other in seen { (old seen).has(other) or is_dead_end(house, seen, other) }
  }

  seen.add(room)
  for piece in 0..house.rooms[room].pieces.size {
    invariant seen.has(room) and every other in old seen { seen.has(other) }
    invariant every tried in 0..piece {
      leads_nowhere_new(house, seen, Place { room, piece: tried })
    }

    invariant every other in seen {
      (old seen).has(other) or other == room or is_dead_end(house, seen, other)
    }

    frame = Place { room, piece }
    next = house.shown_at(frame) else continue
    if next == house.start { return [frame] }
    if seen.has(next) { continue }
    if way_back(house, next, edit seen) is some(rest) { return [frame] + rest }
  }

  none
}

// Whatever shows at this place is a room that has been seen, other than the starting room.
spec fn leads_nowhere_new(house: House, seen: Set<Int>, place: Place) -> Bool {
  next = house.shown_at(place) else return true
  next != house.start and seen.has(next)
}

spec fn is_dead_end(house: House, seen: Set<Int>, room: Int) -> Bool {
  0 <= room < house.rooms.size and every piece in 0..house.rooms[room].pieces.size {
    leads_nowhere_new(house, seen, Place { room, piece })
  }
}

// Each frame shows the room where the next one hangs, and the last shows the starting room.
pub proof fn frames_link_up(house: House, room: Int, frames: [Place]) {
  require leads_back(house, room, frames)
  claim every i, frame in frames {
    house.shown_at(frame) == if i + 1 < frames.size { frames[i + 1].room } else { house.start }
  }

  next = house.shown_at(frames[0]) else return
  if frames.size > 1 { frames_link_up(house, next, frames[1..]) }
}

// Dead ends lead only to one another, however many frames are followed.
proof fn no_way_out(house: House, seen: Set<Int>, room: Int, frames: [Place]) {
  require seen.has(room) and every other in seen { is_dead_end(house, seen, other) }
  claim not leads_back(house, room, frames)

  first = frames.first() else return
  next = house.shown_at(first) else return
  if first.room == room { no_way_out(house, seen, next, frames[1..]) }
}

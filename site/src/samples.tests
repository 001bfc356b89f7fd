// Houses and helpers for the tests of several files.
import ./house { House, Theme }
import ./picture { Instant, Shot, Subject, paint }
import ./piece { Piece, Pose }

pub fn frame_of(room: Int, pose: Pose = Pose { size: 50 }) -> Piece {
  Piece(:frame, pose).showing(room)
}

// Has a room for each list, in the order of the themes.
pub fn house_of(rooms: [List<Piece>]) -> House {
  var house = House(:emerald)
  for theme in Theme.all[1..rooms.size] { _ = house.add_room(theme) }
  for room, pieces in rooms {
    for piece in pieces { _ = house.add_piece(room, piece) }
  }

  house
}

// Each list has the rooms that one room's frames show.
pub fn linked(rooms: [List<Int>]) -> House {
  house_of(rooms.map(shown => shown.map(room => frame_of(room))))
}

// One room, with one centered frame of 50% that shows the room itself.
pub fn small_house() -> House { linked([[0]]) }

// How many levels two pictures differ by, on average.
pub fn difference(a: [u8], b: [u8]) -> F64 {
  F64(List.filled_by(a.size, i => (Int(a[i]) - Int(b[i])).abs()).sum()) / F64(a.size)
}

// Whether each byte is within half a level of the average of the small house's sharp pictures, with
// one twist to the right, at these parts in 1536 of the lap.
pub fn is_average(blurred: [u8], parts: [Int], width: Int, height: Int) -> Bool {
  var totals = List.filled(4 * width * height, 0)
  for tick in parts {
    subject = Subject.zoom(Instant { tick, ticks_per_lap: 1536, twist: 1.0 })
    for i, byte in paint(small_house(), Shot { subject, width, height }, 0, height) { totals[i] += byte }
  }

  for i, total in totals {
    if (F64(blurred[i]) - F64(total) / F64(parts.size)).abs() > 0.5 { return false }
  }

  blurred.size == totals.size
}

// Houses and helpers for the tests of several files.
import ./house { House, Theme }
import ./piece { Piece, Pose }

pub fn frame_of(room: Int, pose: Pose = Pose { size: 50 }) -> Piece {
  Piece(:frame, pose).showing(room)
}

// Has a room for each list, in the order of the themes.
pub fn house_of(rooms: [List<Piece>]) -> House {
  var house = House(:emerald)
  for theme in Theme.all[1..rooms.size] { _ = house.add_room(theme) }
  for room, pieces in rooms {
    for piece in pieces { _ = house.add_piece(room, piece) }
  }

  house
}

// Each list has the rooms that one room's frames show.
pub fn linked(rooms: [List<Int>]) -> House {
  house_of(rooms.map(shown => shown.map(room => frame_of(room))))
}

// How many levels two pictures differ by, on average.
pub fn difference(a: [u8], b: [u8]) -> F64 {
  F64(List.filled_by(a.size, i => (Int(a[i]) - Int(b[i])).abs()).sum()) / F64(a.size)
}

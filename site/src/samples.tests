// Houses and helpers for the tests of several files.
import ./examples { three_rooms }
import ./house { House, Place, Theme }
import ./picture { Instant, Shot, Subject, paint }
import ./piece { Piece, Pose }

pub fn frame_of(room: Int, pose: Pose = Pose { size: 50 }) -> Piece {
  Piece(:frame, pose).showing(room)
}

// Has a room for each list, in the order of the themes.
pub fn house_of(rooms: [List<Piece>]) -> House {
  var house = House(:emerald)
  for theme in Theme.all[1..rooms.size] { _ = house.add_room(theme) }
  for room, pieces in rooms {
    for piece in pieces { _ = house.add_piece(room, piece) }
  }

  house
}

// Each list has the rooms that one room's frames show.
pub fn linked(rooms: [List<Int>]) -> House {
  house_of(rooms.map(shown => shown.map(room => frame_of(room))))
}

// These are the frames of "Three rooms". The zoom goes through all but the small one.
pub const study_frame = Place { room: 0, piece: 8 }
pub const parlor_frame = Place { room: 1, piece: 7 }
pub const attic_frame = Place { room: 2, piece: 8 }
pub const small_attic_frame = Place { room: 2, piece: 9 }

pub fn three_rooms_reversing(frames: [Place]) -> House {
  var house = three_rooms()
  for place in frames {
    house.replace_piece(place, house.rooms[place.room].pieces[place.piece].reversed())
  }

  house
}

// One room, with one centered frame of 50% that shows the room itself.
pub fn small_house() -> House { linked([[0]]) }

const small_frame = `{"kind":"frame","pose":{"x":0,"y":0,"size":50,"turn":0},"style":0,"shows":0}`

// The small house as it's saved, with a lap of 2 seconds at 24 frames a second.
pub const small_file: Text = `{"house":{"rooms":[{"name":"Study","theme":"emerald","pieces":[`
  + small_frame
  + `]}],"start":0},"twist":0,"seconds":2,"format":"wide","rate":24}`

fn altered(from: Str, to: Str) -> List<u8> { small_file.replace(from, to).into_bytes() }

// Files that have to be refused, each after what's wrong with it.
pub fn bad_files() -> List<(Text, List<u8>)> {
  [
    ("empty", []),
    ("picture", concat([[0x89], "PNG\r\n", [0x1a], "\n"])),
    ("half", small_file.bytes[..small_file.size / 2]),
    ("seven rooms", altered(`"rooms":[`, `"rooms":[` + `{"name":"","theme":"rose"},`.repeat(6))),
    ("25 pieces", altered(small_frame, "{small_frame},".repeat(24) + small_frame)),
    ("missing room", altered(`"shows":0`, `"shows":1`)),
    ("frame of 100", altered(`"size":50`, `"size":100`)),
    ("twist of 4", altered(`"twist":0`, `"twist":4`)),
    ("rate of 23", altered(`"rate":24`, `"rate":23`)),
    ("rate of 26", altered(`"rate":24`, `"rate":26`)),
    ("lap of 21", altered(`"seconds":2`, `"seconds":21`)),
    ("missing start", altered(`"start":0`, `"start":1`)),
    ("through the wall", altered(`"x":0`, `"x":173`)),
    ("far away", altered(`"y":0`, `"y":-9223372036854775808`)),
    ("turn of 181", altered(`"turn":0`, `"turn":181`)),
    ("style of 4", altered(`"style":0`, `"style":4`)),
    ("cat that shows a room", altered("frame", "cat")),
    ("reversed cat", altered(small_frame, `{"kind":"cat","pose":{"size":20},"is_reversed":true}`)),
    ("long name", altered("Study", "W".repeat(21))),
    ("name of two lines", altered("Study", `Stu\ndy`)),
    ("damaged field", altered("pieces", "piecez")),
    ("field twice", altered(`"twist":0`, `"twist":0,"twist":1`)),
    ("other JSON", `{}`.bytes),
    ("deep JSON", "[".repeat(100_000).into_bytes()),
  ]
}

// How many levels two pictures differ by, on average.
pub fn difference(a: [u8], b: [u8]) -> F64 {
  F64(List.filled_by(a.size, i => (Int(a[i]) - Int(b[i])).abs()).sum()) / F64(a.size)
}

// Whether each byte is within half a level of the average of the small house's sharp pictures, with
// one twist to the right, at these parts in 1536 of the lap.
pub fn is_average(blurred: [u8], parts: [Int], width: Int, height: Int) -> Bool {
  var totals = List.filled(4 * width * height, 0)
  for tick in parts {
    subject = Subject.zoom(Instant { tick, ticks_per_lap: 1536, twist: 1.0 })
    for i, byte in paint(small_house(), Shot { subject, width, height }, 0, height) {
      totals[i] += byte
    }
  }

  for i, total in totals {
    if (F64(blurred[i]) - F64(total) / F64(parts.size)).abs() > 0.5 { return false }
  }

  blurred.size == totals.size
}

// Where new pieces go, and what a drag does to a piece.
import ./house { Room }
import ./piece { Kind, Piece, Pose, floor_line }
import ./plane { Point, least_turn }

// Within this many degrees of a right angle, a piece that's being turned snaps to it.
const snap_degrees = 3

// Puts a piece where it covers the least: on the floor if it stands, and otherwise on the wall.
pub fn new_piece(kind: Kind, room: Room) -> Piece {
  size = kind.usual_size
  standing = floor_line + 40 - (kind.half_height * F64(size) / 100.0).to_int_clamped()
  heights: List<Int> = if kind == :rug {
    [floor_line + 55]
  } else if kind.stands {
    [standing]
  } else {
    [-90, -180, 0]
  }

  var choices = List<Piece>()
  for x in [0, -80, 80, -160, 160, -240, 240, -320, 320] {
    for y in heights { choices.push(Piece(kind, Pose { x, y, size })) }
  }

  choices.min_by(choice => room.pieces.sum(other => overlap(choice, other)))
    else panic("there are choices")
}

// The area that two pieces would share if neither were turned.
fn overlap(a: Piece, b: Piece) -> Int {
  gap = a.placement().offset - b.placement().offset
  shared = half_extent(a) + half_extent(b) - Point(gap.x.abs(), gap.y.abs())
  (max(shared.x, 0.0) * max(shared.y, 0.0)).to_int_clamped()
}

pub fn half_extent(piece: Piece) -> Point {
  Point(piece.kind.half_width, piece.kind.half_height) * F64(piece.pose.size) / 100.0
}

pub type Grip = move | resize | turn

// The pose that a piece takes when the pointer has dragged it from one point to another.
pub fn dragged(pose: Pose, grip: Grip, from: Point, to: Point) -> Pose {
  middle = Point(F64(pose.x), F64(pose.y))
  change = (to - middle) / (from - middle)
  match grip {
    :move => Pose { ..pose, x: whole(middle.x + to.x - from.x), y: whole(middle.y + to.y - from.y) }
    :resize => Pose { ..pose, size: whole(F64(pose.size) * change.length()) }
    :turn => Pose { ..pose, turn: snapped(pose.turn + whole(change.angle().to_degrees())) }
  }
}

fn whole(number: F64) -> Int { number.round().to_int_clamped(-9999, 9999) }

fn snapped(degrees: Int) -> Int {
  // The camera turns as the frames do, so a turn mustn't become another that only looks the same.
  claim if -180 <= degrees <= 180 { (result - degrees).abs() <= snap_degrees }

  square = (degrees + 45).floor_div(90) * 90
  least_turn(if (degrees - square).abs() <= snap_degrees { square } else { degrees })
}

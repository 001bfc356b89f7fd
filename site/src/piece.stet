// The things that furnish a room, and the rule that keeps them inside it.
import json { Json }
import ./plane { Point, Similarity }

// Every room is 800 by 600, measured from its middle.
pub const room_half_width = 400
pub const room_half_height = 300

// The wall meets the floor this far down.
pub const floor_line = 200

// A size is a percentage of the piece's drawing. A frame's drawing holds a whole room, so its size
// is also how large that room appears.
pub const smallest_size = 10
pub const largest_size = 80

pub table Kind | label: Str  | half_width: F64 | half_height: F64 | usual_size: Int | stands: Bool {
  frame        | "Frame"     | 456.0           | 356.0            | 24              | false
  mirror       | "Mirror"    | 340.0           | 340.0            | 20              | false
  window       | "Window"    | 300.0           | 360.0            | 36              | false
  shelf        | "Shelf"     | 300.0           | 150.0            | 30              | false
  bookcase     | "Bookcase"  | 190.0           | 380.0            | 42              | true
  lamp         | "Lamp"      | 110.0           | 350.0            | 40              | true
  armchair     | "Armchair"  | 230.0           | 230.0            | 36              | true
  sideboard    | "Sideboard" | 340.0           | 130.0            | 40              | true
  plant        | "Plant"     | 200.0           | 280.0            | 34              | true
  clock        | "Clock"     | 150.0           | 150.0            | 26              | false
  rug          | "Rug"       | 480.0           | 70.0             | 50              | true
  cat          | "Cat"       | 130.0           | 160.0            | 26              | true
}

pub type Style = Int where 0 <= it <= 3

// Where a piece's middle is, its size, and its turn in degrees clockwise.
pub data Pose { x: Int = 0, y: Int = 0, size: Int, turn: Int = 0 }

pub type Piece {
  pub readonly kind: Kind,
  pub readonly pose: Pose,
  pub readonly style: Style = 0,
  // The position in the house of the room that a frame contains. An empty frame has none.
  pub readonly shows: Int? = none,
  // Whether a frame shows its room with left and right swapped.
  pub readonly is_reversed: Bool = false,
}
  claim fits(@kind, @pose)
  claim @kind == :frame or (@shows is none and not @is_reversed)

pub Piece is Json

// Whether the whole piece is inside the room, and smaller than it.
pub fn fits(kind: Kind, pose: Pose) -> Bool {
  if not (smallest_size <= pose.size <= largest_size and -180 <= pose.turn <= 180) { return false }
  (across, down) = leeway(kind, pose.size, pose.turn)
  -across <= pose.x <= across and -down <= pose.y <= down
}

// How far a turned drawing reaches from its middle, across and down.
fn reach(kind: Kind, turn: Int) -> (Int, Int) {
  axis = Point.polar(1.0, F64(turn).to_radians())
  across = kind.half_width * axis.x.abs() + kind.half_height * axis.y.abs()
  down = kind.half_width * axis.y.abs() + kind.half_height * axis.x.abs()
  (across.round().to_int_clamped(1, 1000), down.round().to_int_clamped(1, 1000))
}

// How far a piece can be from the room's middle. It's negative if the piece is too large.
fn leeway(kind: Kind, size: Int, turn: Int) -> (Int, Int) {
  (across, down) = reach(kind, turn)
  (room_half_width - (across * size).ceil_div(100), room_half_height - (down * size).ceil_div(100))
}

// Shrinks and moves a pose just enough to fit.
fn fitted(kind: Kind, wanted: Pose) -> Pose {
  claim fits(kind, result)
  claim if fits(kind, wanted) { result == wanted }

  turn = wanted.turn.clamp(-180, 180)
  (wide, tall) = reach(kind, turn)
  limit = min(room_half_width * 100 / wide, room_half_height * 100 / tall)
  size = min(wanted.size.clamp(smallest_size, largest_size), limit)
  (across, down) = leeway(kind, size, turn)
  Pose { x: wanted.x.clamp(-across, across), y: wanted.y.clamp(-down, down), size, turn }
}

pub fn Piece.new(kind: Kind, pose: Pose, style: Style = 0) -> Piece {
  claim not result.is_reversed

  Piece { kind, pose: fitted(kind, pose), style }
}

pub fn Piece.posed(self, pose: Pose) -> Piece {
  claim result.is_reversed == @is_reversed

  Piece { ..self, pose: fitted(@kind, pose) }
}

pub fn Piece.styled(self, style: Style) -> Piece {
  claim result.is_reversed == @is_reversed

  Piece { ..self, style }
}

// Only a frame can show a room, so any other piece stays as it is.
pub fn Piece.showing(self, room: Int?) -> Piece {
  claim result.is_reversed == @is_reversed

  Piece { ..self, shows: if @kind == :frame { room } else { none } }
}

// Only a frame can be reversed, so any other piece stays as it is.
pub fn Piece.reversed(self, is_reversed: Bool = true) -> Piece {
  claim result.is_reversed == (@kind == :frame and is_reversed)
  claim (result.kind, result.pose, result.style, result.shows) == (@kind, @pose, @style, @shows)

  Piece { ..self, is_reversed: @kind == :frame and is_reversed }
}

// Maps the piece's drawing into its room. For a frame, that also places the room that it shows,
// after any reversal.
pub fn Piece.placement(self) -> Similarity {
  Similarity {
    factor: Point.polar(F64(@pose.size) / 100.0, F64(@pose.turn).to_radians()),
    offset: Point(F64(@pose.x), F64(@pose.y)),
  }
}

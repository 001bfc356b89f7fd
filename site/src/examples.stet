// Houses to begin from.
import ./house { House, Theme }
import ./piece { Kind, Piece, Pose, Style }

fn at(kind: Kind, x: Int, y: Int, size: Int, style: Style = 0, turn: Int = 0) -> Piece {
  Piece(kind, Pose { x, y, size, turn }, style: style)
}

fn build(rooms: [(Theme, List<Piece>)]) -> House {
  var house = House(rooms[0].0)
  for (theme, _) in rooms[1..] { _ = house.add_room(theme) }
  for room, (_, pieces) in rooms {
    for piece in pieces { _ = house.add_piece(room, piece) }
  }

  house
}

pub fn three_rooms() -> House {
  study: List<Piece> = [
    at(:rug, 0, 258, 52),
    at(:window, 288, -92, 33, style: 1),
    at(:bookcase, -296, 56, 44, style: 1),
    at(:clock, -296, -190, 28),
    at(:sideboard, -12, 170, 44, style: 1),
    at(:lamp, 176, 148, 26),
    at(:armchair, 294, 178, 38, style: 1),
    at(:cat, -110, 226, 27),
    at(:frame, -12, -86, 40).showing(1),
  ]
  parlor: List<Piece> = [
    at(:rug, 30, 258, 56, style: 2),
    at(:window, -272, -84, 37),
    at(:mirror, 312, -140, 20),
    at(:sideboard, 44, 174, 42, style: 3),
    at(:armchair, -222, 176, 39, style: 2),
    at(:plant, 296, 118, 46),
    at(:cat, -222, 154, 24, style: 2),
    at(:frame, 42, -76, 39, style: 1, turn: -7).showing(2),
  ]
  attic: List<Piece> = [
    at(:rug, -10, 258, 50, style: 1),
    at(:window, 268, -88, 38, style: 2),
    at(:shelf, -302, -6, 27),
    at(:lamp, -180, 146, 28, style: 1),
    at(:armchair, -290, 180, 36),
    at(:sideboard, 0, 176, 40, style: 1),
    at(:plant, 310, 156, 34, style: 1),
    at(:cat, 182, 222, 27, style: 3),
    at(:frame, -34, -80, 38, style: 2, turn: 12).showing(0),
    at(:frame, -308, -158, 14).showing(1),
  ]
  build([(Theme.emerald, study), (Theme.rose, parlor), (Theme.midnight, attic)])
}

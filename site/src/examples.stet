// Houses to begin from.
import ./design { Design }
import ./house { House, Theme }
import ./piece { Kind, Piece, Pose, Style }

pub table Example | label: Str {
  three_rooms     | "Three rooms"
  one_room        | "One room, twisted"
  tumble          | "Head over heels"
  gallery         | "The picture gallery"
  empty           | "An empty room"
}

pub fn Example.design(self) -> Design {
  match self {
    :three_rooms => Design { house: three_rooms() }
    :one_room => Design { house: one_room(), twist: 2, seconds: 4 }
    :tumble => Design { house: tumble(), seconds: 10 }
    :gallery => Design { house: gallery(), twist: -1, seconds: 8 }
    :empty => Design { house: House(:mint), seconds: 6 }
  }
}

// Whether there's nothing in this design that "Start from" couldn't bring back.
pub fn is_example(design: Design) -> Bool { Example.all.any(it => it.design() == design) }

fn at(kind: Kind, x: Int, y: Int, size: Int, style: Style = 0, turn: Int = 0) -> Piece {
  Piece(kind, Pose { x, y, size, turn }, style: style)
}

fn build(rooms: [(Theme, List<Piece>)]) -> House {
  var house = House(rooms[0].0)
  for (theme, _) in rooms[1..] { _ = house.add_room(theme) }
  for room, (_, pieces) in rooms {
    for piece in pieces { _ = house.add_piece(room, piece) }
  }

  house
}

pub fn three_rooms() -> House {
  study: List<Piece> = [
    at(:rug, 0, 258, 52),
    at(:window, 288, -92, 33, style: 1),
    at(:bookcase, -296, 56, 44, style: 1),
    at(:clock, -296, -190, 28),
    at(:sideboard, -12, 170, 44, style: 1),
    at(:lamp, 176, 148, 26),
    at(:armchair, 294, 178, 38, style: 1),
    at(:cat, -110, 226, 27),
    at(:frame, -12, -86, 40).showing(1),
  ]
  parlor: List<Piece> = [
    at(:rug, 30, 258, 56, style: 2),
    at(:window, -272, -84, 37),
    at(:mirror, 312, -140, 20),
    at(:sideboard, 44, 174, 42, style: 3),
    at(:armchair, -222, 176, 39, style: 2),
    at(:plant, 296, 118, 46),
    at(:cat, -222, 154, 24, style: 2),
    at(:frame, 42, -76, 39, style: 1, turn: -7).showing(2),
  ]
  attic: List<Piece> = [
    at(:rug, -10, 258, 50, style: 1),
    at(:window, 268, -88, 38, style: 2),
    at(:shelf, -302, -6, 27),
    at(:lamp, -180, 146, 28, style: 1),
    at(:armchair, -290, 180, 36),
    at(:sideboard, 0, 176, 40, style: 1),
    at(:plant, 310, 156, 34, style: 1),
    at(:cat, 182, 222, 27, style: 3),
    at(:frame, -34, -80, 38, style: 2, turn: 12).showing(0),
    at(:frame, -308, -158, 14).showing(1),
  ]
  build([(Theme.emerald, study), (Theme.rose, parlor), (Theme.midnight, attic)])
}

fn one_room() -> House {
  kitchen: List<Piece> = [
    at(:window, -304, -90, 30, style: 3),
    at(:clock, 306, -180, 32, style: 1),
    at(:shelf, 306, -50, 27, style: 3),
    at(:sideboard, 0, 186, 40, style: 2),
    at(:plant, -300, 148, 40, style: 1),
    at(:armchair, 286, 176, 38),
    at(:cat, -178, 228, 28),
    at(:frame, 0, -72, 45, style: 1).showing(0),
  ]
  build([(Theme.saffron, kitchen)])
}

fn tumble() -> House {
  sunroom: List<Piece> = [
    at(:window, -270, -90, 37),
    at(:window, 270, -90, 37, style: 3),
    at(:plant, -300, 146, 42, style: 1),
    at(:plant, -184, 190, 25, style: 3),
    at(:armchair, 270, 176, 38, style: 1),
    at(:cat, 120, 230, 28, style: 2),
    at(:frame, 0, -60, 42, turn: 90).showing(1),
  ]
  attic: List<Piece> = [
    at(:rug, 0, 258, 56, style: 3),
    at(:window, 276, -90, 37, style: 2),
    at(:bookcase, -286, 50, 46),
    at(:clock, -286, -196, 28, style: 2),
    at(:lamp, 196, 134, 31),
    at(:cat, 300, 214, 30, style: 3),
    at(:frame, 0, -60, 42, style: 2, turn: 90).showing(0),
  ]
  build([(Theme.mint, sunroom), (Theme.midnight, attic)])
}

fn gallery() -> House {
  hall: List<Piece> = [
    at(:rug, 0, 258, 60, style: 2),
    at(:sideboard, 0, 178, 40, style: 3),
    at(:plant, -310, 172, 32, style: 2),
    at(:plant, 310, 172, 32, style: 2),
    at(:cat, 186, 226, 28, style: 3),
    at(:frame, 0, -84, 40).showing(1),
    at(:frame, -292, -170, 19, style: 2, turn: -4).showing(0),
    at(:frame, -292, -10, 19).showing(1),
    at(:frame, 292, -10, 19, style: 3, turn: 5).showing(0),
    at(:mirror, 292, -174, 22),
  ]
  parlor: List<Piece> = [
    at(:rug, 0, 258, 52),
    at(:armchair, -240, 176, 38, style: 3),
    at(:lamp, -350, 140, 30),
    at(:bookcase, 300, 90, 36, style: 2),
    at(:cat, 20, 214, 32),
    at(:frame, 0, -80, 40, style: 3).showing(0),
    at(:mirror, -294, -110, 28, style: 2),
    at(:frame, 296, -160, 18, turn: 6).showing(1),
  ]
  build([(Theme.crimson, hall), (Theme.rose, parlor)])
}

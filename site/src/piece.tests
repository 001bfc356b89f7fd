test "a piece that's pushed past a corner stops at both walls" {
  piece = Piece(:frame, Pose { x: 900, y: -900, size: 50 })
  expect piece.pose == Pose { x: 172, y: -122, size: 50 }
}

test "a large frame shrinks when it's stood on its side" {
  expect Piece(:frame, Pose { size: 80, turn: 90 }).pose.size == 65
}

test "every corner of a piece is in the room" (kind: Kind, pose: Pose) {
  corner = Point(kind.half_width * each(-1.0, 1.0), kind.half_height * each(-1.0, 1.0))
  placed = Piece(kind, pose).placement().apply(corner)

  // A piece's reach is rounded to a whole unit.
  expect placed.x.abs() <= 400.5 and placed.y.abs() <= 300.5
}

test "only a frame shows a room" (kind: Kind) {
  expect (Piece(kind, Pose { size: 20 }).showing(2).shows == 2) == (kind == :frame)
}

test "a saved piece that doesn't fit isn't read" {
  saved = `{"kind":"frame","pose":{"size":80}}`
  expect json.try_decode<Piece>(saved) is not none
  expect json.try_decode<Piece>(saved.replace("80", "100")) is none
}

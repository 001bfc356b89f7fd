const start = Pose { x: 100, y: 0, size: 20, turn: 170 }

test "new pieces keep clear of one another while there's space" {
  var room = Room { name: "", theme: :rose }
  for kind in [Kind.frame, Kind.window, Kind.mirror, Kind.armchair, Kind.cat] {
    piece = new_piece(kind, room)
    expect room.pieces.all(other => overlap(piece, other) == 0)
    room.pieces.push(piece)
  }

  expect room.pieces[..2].map(piece => (piece.pose.x, piece.pose.y)) == [(0, -90), (-240, -90)]
}

test "a drag moves, resizes or turns a piece by as much as the pointer did" {
  expect dragged(start, :move, Point(110, 5), Point(80, 45)) == Pose { ..start, x: 70, y: 40 }
  expect dragged(start, :resize, Point(130, 40), Point(100, 75)) == Pose { ..start, size: 30 }
  expect dragged(start, :turn, Point(150, 0), Point(150, 50)) == Pose { ..start, turn: -145 }
}

test "a turn snaps to a right angle when it's close" {
  expect [-4, -3, 3, 4, 88, 272].map(snapped) == [-4, 0, 0, 4, 90, -90]
}

test "a frame that's dragged clockwise to upside down is still turned clockwise" {
  expect dragged(start, :turn, Point(200, 0), Point(200, 16)).turn == 180
}

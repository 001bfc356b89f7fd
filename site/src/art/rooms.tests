import ../house { Theme }
import ../piece { Kind, Pose, Style }
import ../plane { Point }
import ../samples { frame_of }

test "a bare room has no gaps" (theme: Theme, x: u16, y: u16) {
  point = Point(F64(x % 801) - 400.0, F64(y % 601) - 300.0)
  expect backdrop(theme).shapes.any(shape => shape.coverage(point, 1.0) == 1.0)
}

test "nothing is painted over the way in" {
  pieces = [frame_of(3), Piece(:mirror, Pose { size: 60 }), frame_of(2)]
  art = draw_room(Room { name: "", theme: :rose, pieces }, 1, 0)
  expect art.shapes.filter_map(shape => shape.opening?.room) == [1, 2, 3]
  expect art.shapes[art.shapes.size - 1].opening is not none
}

test "each piece is drawn, and stays within the box that it's held by" {
  kind = Kind.all[each(0..12)]
  art = draw_piece(Piece(kind, Pose { size: 20 }, style: each(0..4)), 0)
  expect art.shapes.size > 0
  for i in -20..=20 {
    along = F64(i) / 20.0
    for (x, y) in [(along, -1.02), (along, 1.02), (-1.02, along), (1.02, along)] {
      point = Point(x * kind.half_width, y * kind.half_height)

      // Only shadows and lamplight spill over.
      expect art.shapes.all(shape => shape.blur > 0.0 or shape.coverage(point, 1.0) == 0.0)
    }
  }
}

// Draws a furnished room.
import ../house { Room }
import ../piece { Piece }
import ./backdrop { backdrop }
import ./drawing { Drawing }
import ./frames

// `way_in` is the position of the frame that the zoom goes through, if this room has one.
pub fn draw_room(room: Room, position: Int, way_in: Int?) -> Drawing {
  var art = backdrop(room.theme)
  for index in room.back_to_front(way_in) {
    piece = room.pieces[index]
    art.add(draw_piece(piece, position), piece.placement())
  }

  art
}

pub fn draw_piece(piece: Piece, room: Int) -> Drawing {
  var art = Drawing()
  match piece.kind {
    :frame => frames.frame(edit art, piece.style, piece.shows)
    :mirror => frames.mirror(edit art, piece.style, room)
    else => {}
  }

  art
}

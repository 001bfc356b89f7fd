// Draws a furnished room.
import ../house { Room }
import ../piece { Piece }
import ./backdrop { backdrop }
import ./comforts
import ./drawing { Drawing }
import ./frames
import ./shelves
import ./window { window }

// `way_in` is the position of the frame that the zoom goes through, if this room has one.
pub fn draw_room(room: Room, position: Int, way_in: Int?) -> Drawing {
  var art = backdrop(room.theme)
  for index in room.back_to_front(way_in) {
    piece = room.pieces[index]
    art.add(draw_piece(piece, position), piece.placement())
  }

  art
}

pub fn draw_piece(piece: Piece, room: Int) -> Drawing {
  var art = Drawing()
  match piece.kind {
    :frame => frames.frame(edit art, piece.style, piece.shows, piece.is_reversed)
    :mirror => frames.mirror(edit art, piece.style, room)
    :window => window(edit art, piece.style)
    :shelf => shelves.shelf(edit art, piece.style)
    :bookcase => shelves.bookcase(edit art, piece.style)
    :sideboard => shelves.sideboard(edit art, piece.style)
    :lamp => comforts.lamp(edit art, piece.style)
    :armchair => comforts.armchair(edit art, piece.style)
    :plant => comforts.plant(edit art, piece.style)
    :clock => comforts.clock(edit art, piece.style)
    :rug => comforts.rug(edit art, piece.style)
    :cat => comforts.cat(edit art, piece.style)
  }

  art
}

// The changes that can be made to the pieces of the open room.
import ../arranging { new_piece }
import ../piece { Kind, Piece, Pose }
import ./studio

// A new frame shows the starting room, which is the quickest way to make a loop.
pub fn add(kind: Kind) {
  piece = new_piece(kind, studio.room).showing(studio.house.start)
  studio.change(it => _ = it.house.add_piece(studio.open_room, piece))
  studio.select(studio.room.pieces.size - 1)
}

// Alters the selected piece, as part of a gesture. Each part starts again from the piece as it was
// at first, so one that had to shrink or shift to fit on the way is none the worse for it.
pub fn adjust(altered: fn(Piece) -> Piece) {
  place = studio.selected else return
  piece = altered(studio.settled.house.piece_at(place) else return)
  studio.adjust(it => it.house.replace_piece(place, piece))
}

pub fn change(altered: fn(Piece) -> Piece) {
  studio.settle()
  adjust(altered)
  studio.settle()
}

pub fn reorder(position: Int) {
  place = studio.selected else return
  studio.change(it => it.house.reorder(place, position))
  studio.select(position)
}

pub fn nudge(across: Int, down: Int) {
  change(it => it.posed(Pose { ..it.pose, x: it.pose.x + across, y: it.pose.y + down }))
}

pub fn remove() {
  place = studio.selected else return
  studio.select(none)
  studio.change(it => it.house.remove_piece(place))
}

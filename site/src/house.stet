// A house is a few furnished rooms, whose frames show one another.
import json { Json }
import ./naming { is_name }
import ./piece { Piece }

pub const max_rooms = 6
pub const max_pieces = 24

pub table Theme | label: Str | room_name: Str {
  emerald       | "Emerald"  | "Study"
  rose          | "Rose"     | "Parlor"
  midnight      | "Midnight" | "Attic"
  saffron       | "Saffron"  | "Kitchen"
  mint          | "Mint"     | "Sunroom"
  crimson       | "Crimson"  | "Gallery"
}

// Later pieces are in front of earlier ones.
pub data Room { name: Text, theme: Theme, pieces: List<Piece> = [] }

// A room whose name has been rubbed out still needs something to be called.
pub fn Room.title(self) -> Str {
  if @name.is_blank() { @theme.room_name } else { @name.trim() }
}

// The order in which to paint the pieces. The frame that the zoom goes through comes last, so that
// nothing can block the camera's way.
pub fn Room.back_to_front(self, way_in: Int?) -> List<Int> {
  claim is_permutation(result, range_list(0, @pieces.size))
  claim if way_in is some(frame) and 0 <= frame < @pieces.size { result.last() == frame }

  positions = List.filled_by(@pieces.size, position => position)
  prove if way_in is some(frame) and 0 <= frame < @pieces.size { positions[frame] == frame }
  positions.sorted_by(position => way_in == position)
}

// Names a piece by the position of its room in the house, and its own position in that room.
pub data Place { room: Int, piece: Int }

pub type House { pub readonly rooms: List<Room>, pub readonly start: Int }
  claim 0 <= @start < @rooms.size <= max_rooms
  claim every room in @rooms { is_name(room.name) }
  // No frame shows a room that isn't there.
  claim every room in @rooms {
    room.pieces.size <= max_pieces
      and every piece in room.pieces { shows_one_of(piece, @rooms.size) }
  }

pub House is Json

fn shows_one_of(piece: Piece, room_count: Int) -> Bool {
  room = piece.shows else return true
  0 <= room < room_count
}

pub fn House.new(theme: Theme) -> House {
  House { rooms: [Room { name: theme.room_name, theme }], start: 0 }
}

pub fn House.piece_at(self, place: Place) -> Piece? {
  room = try @rooms.get(place.room)
  try room.pieces.get(place.piece)
}

// The room that's shown at this place, if a frame hangs there and isn't empty.
pub fn House.shown_at(self, place: Place) -> Int? { (try @piece_at(place)).shows }

pub fn House.start_in(edit self, room: Int) {
  require 0 <= room < @rooms.size

  @start = room
}

// A name that's too long is cut. If it ends in `spared`, the cut comes before that.
pub fn House.rename(edit self, room: Int, name: Str, spared: Str = "") {
  @rooms[room].name = naming.fitted(name, spared: spared)
}

pub fn House.redecorate(edit self, room: Int, theme: Theme) { @rooms[room].theme = theme }

// The theme whose walls and name are least like the rooms that are here already.
pub fn House.freshest_theme(self) -> Theme {
  Theme.all.min_by(
    theme => (
      @rooms.count(room => room.title() == theme.room_name),
      @rooms.count(room => room.theme == theme),
    )
  ) else panic("there are themes")
}

// Returns the new room's position, or none if the house is full.
pub fn House.add_room(edit self, theme: Theme) -> Int? {
  if @rooms.size == max_rooms { return none }
  @rooms.push(Room { name: theme.room_name, theme })
  @rooms.size - 1
}

// The frames that showed the room are left empty, and all others show what they did before. The
// only room of a house stays.
pub fn House.remove_room(edit self, removed: Int) {
  require 0 <= removed < @rooms.size

  if @rooms.size == 1 { return }
  _ = @rooms.remove(removed)
  @rooms = @rooms.map(room => Room {
    ..room,
    pieces: room.pieces.map(piece => piece.showing(renumbered(piece.shows, removed))),
  })

  @start = renumbered(@start, removed) else 0
}

fn renumbered(room: Int?, removed: Int) -> Int? {
  position = try room
  if position == removed { return none }
  if position > removed { position - 1 } else { position }
}

// Returns the piece's place, or none if the room is full.
pub fn House.add_piece(edit self, room: Int, piece: Piece) -> Place? {
  require shows_one_of(piece, @rooms.size)

  if @rooms[room].pieces.size == max_pieces { return none }
  @rooms[room].pieces.push(piece)
  Place { room, piece: @rooms[room].pieces.size - 1 }
}

pub fn House.replace_piece(edit self, place: Place, piece: Piece) {
  require shows_one_of(piece, @rooms.size)

  @rooms[place.room].pieces[place.piece] = piece
}

pub fn House.remove_piece(edit self, place: Place) {
  _ = @rooms[place.room].pieces.remove(place.piece)
}

// Moves a piece to another position in its room's order.
pub fn House.reorder(edit self, place: Place, position: Int) {
  edit pieces = @rooms[place.room].pieces
  piece = pieces.remove(place.piece)
  pieces.insert(position, piece)
}

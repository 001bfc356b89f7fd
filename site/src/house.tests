import ./samples { frame_of, house_of, linked }

test "removing a room empties its pictures, and the others keep their rooms" {
  var house = linked([[0, 1, 2], [0], [1, 2]])
  house.start_in(2)
  house.remove_room(1)
  expect house.rooms.map(room => room.name) == ["Study", "Attic"]
  expect house.rooms[0].pieces.map(piece => piece.shows) == [some(0), none, some(1)]
  expect house.rooms[1].pieces.map(piece => piece.shows) == [none, some(1)]
  expect house.start == 1
}

test "the first room takes over when the starting room goes, and the last room stays" {
  var house = linked([[], []])
  house.start_in(1)
  house.remove_room(1)
  house.remove_room(0)
  expect house.start == 0 and house.rooms.size == 1
}

test "a house holds six rooms, and a room 24 pieces" {
  var house = House(:rose)
  for i in 1..6 { expect house.add_room(:mint) == i }
  expect house.add_room(:mint) is none
  for i in 0..24 {
    expect house.add_piece(3, frame_of(0)) == Place { room: 3, piece: i }
  }

  expect house.add_piece(3, frame_of(0)) is none
}

test "reordering moves one piece past the others" {
  var house = linked([[0, 1, 2], [], []])
  house.reorder(Place { room: 0, piece: 2 }, 0)
  expect house == linked([[2, 0, 1], [], []])
}

test "a saved house reads back, unless a frame shows a room that it lacks" {
  house = linked([[1], [0]])
  saved = json.encode(house)
  expect json.try_decode<House>(saved) == house
  expect json.try_decode<House>(saved.replace(`"shows":1`, `"shows":2`)) is none
}

test "a frame stays reversed when its room is removed or renumbered" {
  var house = house_of([[], [], [frame_of(0).reversed(), frame_of(1).reversed(), frame_of(1)]])
  house.remove_room(0)
  expect house.rooms[1].pieces.map(piece => piece.shows) == [none, some(0), some(0)]
  expect house.rooms[1].pieces.map(piece => piece.is_reversed) == [true, true, false]
}

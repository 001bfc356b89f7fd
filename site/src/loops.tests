import ./samples { linked }

fn loop_in(rooms: [List<Int>]) -> List<(Int, Int)>? {
  find_loop(linked(rooms)).map(frames => frames.map(frame => (frame.room, frame.piece)))
}

test "a room can lead straight back to itself" { expect loop_in([[0]]) == some([(0, 0)]) }

test "a bare room has no loop" { expect loop_in([[]]) is none }

test "a cycle that leaves out the starting room isn't followed" {
  expect loop_in([[1], [2], [1, 2]]) is none
}

test "a frame that leads nowhere is passed over" {
  expect loop_in([[1, 2], [1], [1, 2, 3], [0]]) == some([(0, 1), (2, 2), (3, 0)])
}

test "the earlier frame is taken, even if its way is longer" {
  expect loop_in([[1, 0], [0]]) == some([(0, 0), (1, 0)])
}

test "the loop begins in the starting room" {
  var house = linked([[1], [2], [1]])
  house.start_in(2)
  expect find_loop(house) == some([Place { room: 2, piece: 0 }, Place { room: 1, piece: 0 }])
}

test "each frame knows why it's taken or not" {
  house = linked([[2, 1, 0], [1, 0], [2]])
  places = [(0, 0), (0, 1), (0, 2), (1, 0), (2, 0)]
  expect places.map(((room, piece)) => standing_of(house, Place { room, piece }))
    == [:no_way_back, :taken, :passed_over, :doubles_back, :not_reached]
}

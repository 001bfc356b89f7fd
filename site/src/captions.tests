import ./piece { Pose }
import ./samples { frame_of, house_of }

fn lap_through(poses: [Pose]) -> Text {
  rooms = List.filled_by(poses.size, i => List.filled(1, frame_of((i + 1) % poses.size, poses[i])))
  lap(Flight.through(house_of(rooms)) else panic("it's a ring"))
}

test "a lap is described by its shrinking and turning" {
  expect lap_through([Pose { size: 40, turn: -30 }])
    == "Each lap shrinks 2.5× and turns 30° counterclockwise."
  expect lap_through([Pose { size: 10 }; 6]) == "Each lap shrinks 1,000,000× and doesn't turn."
}

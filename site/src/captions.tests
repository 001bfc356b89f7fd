import ./house { Place }
import ./piece { Pose }
import ./samples { attic_frame, frame_of, house_of, parlor_frame, small_attic_frame, study_frame }

fn lap_through(poses: [Pose]) -> Text {
  rooms = List.filled_by(poses.size, i => List.filled(1, frame_of((i + 1) % poses.size, poses[i])))
  lap(Flight.through(house_of(rooms)) else panic("it's a ring"))
}

test "a lap is described by its shrinking and turning" {
  expect lap_through([Pose { size: 40, turn: -30 }])
    == "Each lap shrinks 2.5× and turns 30° counterclockwise."
  expect lap_through([Pose { size: 10 }; 6]) == "Each lap shrinks 1,000,000× and doesn't turn."
}

fn lap_reversing(frames: [Place]) -> Text {
  lap(Flight.through(samples.three_rooms_reversing(frames)) else panic("it's a ring"))
}

// The three big frames are turned 0°, -7° and 12°.
test lap_reversing {
  [small_attic_frame]         => "Each lap shrinks 16.9× and turns 5° clockwise."
  [study_frame, parlor_frame] => "Each lap shrinks 16.9× and turns 19° clockwise."
  [parlor_frame, attic_frame] => "Each lap shrinks 16.9× and turns 19° counterclockwise."
  [study_frame, attic_frame]  => "Each lap shrinks 16.9× and turns 5° counterclockwise."
}

test "with an odd number of reversed frames, the caption gives both times around" {
  frames = [study_frame, parlor_frame, attic_frame]
  expect lap_reversing(each(frames[..1], frames[1..2], frames[2..], frames[..]))
    == "Each lap shrinks 285× and doesn't turn. It goes around twice, since once would end reversed."
}

test "the time that's left goes by the pictures of this run, and not the whole lap's" {
  expect reached(Progress(333, 540), 0s) == "Picture 333 of 540."

  // That's 52 pictures of 208, so three times as long is left as has been spent.
  progress = Progress { ..Progress(333, 540), reached: 384, painted: 1.0 }
  for (spent, left) in [
    (0s, "5 seconds"),
    (9s, "30 seconds"),
    (19s, "1 minute"),
    (10m, "30 minutes"),
    (55m, "3 hours"),
  ] {
    expect reached(progress, spent) == "Picture 384 of 540. About {left} left."
  }
}

test "the pictures that were saved are those of the finished parts" {
  at_400 = Progress { ..Progress(1, 540), reached: 400, unsaved: 333 }
  expect saved_pictures(at_400) == "Pictures 1 to 332 were saved."
  expect saved_pictures(Progress { ..Progress(1, 540), reached: 100 }) == "No pictures were saved."
  expect saved_pictures(Progress { ..Progress(48, 48), unsaved: 49 }) == "Picture 48 was saved."
}

import crc
import ./design { max_twist }
import ./picture { Instant, Shot, Subject, paint }

// The checksum of small pictures of each room, and of the zoom at each twist, sharp and blurred.
fn checksum(example: Example) -> u32 {
  design = example.design()
  rooms = List.filled_by(design.house.rooms.size, room => design.shot(Subject.room(room), 64))
  zooms = List.filled_by(7, i => {
    instant = Instant { tick: 1 + 2 * i, ticks_per_lap: 15, twist: F64(i - max_twist) }
    Shot { ..design.shot(:zoom(instant), 64), is_blurred: i == 4 }
  })

  crc.crc32(0, (rooms + zooms).flat_map(shot => paint(design.house, shot, 0, shot.height)))
}

// These were painted before a frame could be reversed.
test checksum {
  :three_rooms => 4206529618
  :one_room    => 3352944777
  :tumble      => 2570820871
  :gallery     => 2798636599
  :empty       => 4018614075
}

test "no example has a reversed frame" (example: Example) {
  expect example.design().house.rooms.all(room => room.pieces.all(piece => not piece.is_reversed))
}

import ./examples { three_rooms }

test "a film's frames all differ, and the one after its last would be its first" {
  design = Design { house: three_rooms(), twist: 1, seconds: 2 }
  frames = List.filled_by(51, tick => pixels(design, 32, tick))
  expect frame_count(design) == 50 and Set.of(frames).size == 50 and frames[50] == frames[0]
  expect frames[0] != pixels(Design { ..design, twist: 0 }, 32, 0)
}

test "a film is the same at any rate, with or without blur" {
  design = Design { house: three_rooms(), seconds: 2 }
  expect pixels(Design { ..design, rate: 24, has_blur: true }, 32, 7) == pixels(design, 32, 7)
}

import ./examples { Example }
import ./picture { Instant, paint }
import ./piece { Kind, Piece, Pose }
import ./samples { bad_files, house_of, linked, small_file, small_house }

test "each example reads back, and so does the largest house" {
  largest = Design { house: linked(List.filled(6, List.filled(24, 5))) }
  for design in Example.all.map(it => it.design()) + [largest] {
    expect read(write(design)) == design and write(design).size < max_size / 500
  }
}

test "a file that's been saved goes on opening, and can be painted" {
  design = read(small_file)
  expect design == Design { house: small_house(), seconds: 2, format: :wide, rate: 24 }
  opened = design else return
  shot = opened.shot(:zoom(Instant { tick: 1, ticks_per_lap: 48, twist: F64(opened.twist) }), 16)
  expect paint(opened.house, shot, 0, 1).size == 4 * shot.width
}

test "a file that isn't a house, or breaks a limit, is refused" {
  expect bad_files().filter(((_, contents)) => read(contents) is not none).map(it => it.0) == []
}

test "a file that's cut short anywhere is refused" {
  for size in 0..small_file.size { expect read(small_file.bytes[..size]) is none }
}

test "a name may be as long as the Name field allows, and no longer" {
  longest = each("W".repeat(20), "א".repeat(20), "🐈".repeat(10))
  expect read(small_file.replace("Study", longest)) is some(design)
    and design.house.rooms[0].name == longest
  expect read(small_file.replace("Study", "{longest}!")) is none
}

test "a file may reverse a frame, even an empty one, and no other kind of piece" {
  kind = Kind.all[each(0..12)]
  plain = write(Design { house: house_of([[Piece(kind, Pose { size: 20 })]]) })
  reversed = read(plain.replace(`"is_reversed":false`, `"is_reversed":true`))
  expect read(plain) is not none
  expect reversed?.house.rooms[0].pieces[0].is_reversed == if kind == :frame { true } else { none }
}

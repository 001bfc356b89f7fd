import ./examples { Example }
import ./samples { bad_files, three_rooms_reversing, study_frame }

test "every long name is cut, and nothing else changes" {
  house = three_rooms_reversing([study_frame])
  var design = Design { house, twist: -2, seconds: 7, format: :tall, rate: 30, has_blur: true }
  text = json.encode(design)
    .replace("Study", "Grandmother's workroom")
    .replace("Attic", "abcdefghijklmnopqrs🐈")
  design.house.rename(0, "Grandmother's workro")
  design.house.rename(2, "abcdefghijklmnopqrs")
  expect read(text) == design
}

test "work with no fault in its names is read as plain JSON would be" {
  for example in Example.all {
    expect read(json.encode(example.design())) == example.design()
  }

  for (fault, contents) in bad_files() {
    text = contents.utf8_lossy()
    if fault is not ("long name" | "name of two lines") {
      expect read(text) == json.try_decode<Design>(text)
    }
  }
}

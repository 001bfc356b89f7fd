// Each picture's body is its number, and the house's is 0.
fn packed(sizes: [Int], limit: Int, first: Int = 1) -> List<Part<Int>> {
  house = zip.entry("room-inside-itself.json", " ".repeat(1000), 0)
  bytes = List.filled(sizes.max() else 0, u8(0))
  var part = first_part(house, first, limit), saved = List<Part<Int>>()
  for i, size in sizes {
    if part.add(bytes[..size], first + i) is some(full) { saved.push(full) }
  }

  saved + [part]
}

fn bodies(parts: [Part<Int>]) -> List<List<Int>> {
  parts.map(part => part.entries.map(it => it.body))
}

test "540 pictures of 3,000,000 bytes make four parts, with the house in each" {
  parts = packed([3_000_000; 540], max_size)
  expect parts.map(part => part.name())
    == ["0001-0166", "0167-0332", "0333-0498", "0499-0540"].map(it => "room-inside-itself-{it}.zip")
  for i, (from, to) in [(1, 166), (167, 332), (333, 498), (499, 540)] {
    expect bodies(parts)[i] == [0] + List.filled_by(to - from + 1, it => from + it)
  }

  expect parts[3].entries[1].name == "lap-0499.png"
}

test "a part may be exactly as large as the limit, and no larger" {
  // The house takes 1,122 bytes, each picture 100 more than its own, and the end of the ZIP 22.
  expect bodies(packed([400, 300, 1], 2044, first: 46)) == [[0, 46, 47], [0, 48]]
  expect bodies(packed([400, 301, 1], 2044, first: 46)) == [[0, 46], [0, 47, 48]]
  expect bodies(packed([800, 800], 2044)) == [[0, 1], [0, 2]]
  expect packed([800, 801], 2044) fails TooLarge {}
}

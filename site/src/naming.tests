test "a name that fits is left as it is" (text: Text) {
  name = fitted(text)
  expect fitted(name) == name and (name == text) == is_name(text)
}

// Each is one character to a reader, and has this many UTF-16 units.
const characters = [
  ("a", 1),
  ("e\u{301}", 2),
  ("🐈", 2),
  ("🇫🇷", 4),
  ("👍🏽", 4),
  ("1️⃣", 3),
  ("👨‍👩‍👧", 8),
]

test "a long name keeps as many whole characters as fit in 20 units" (picks: List<u8>) {
  var text = "", expected = "", units = 0
  for pick in picks {
    (character, size) = characters[pick % characters.size]
    text += character
    units += size
    if units <= 20 { expected += character }
  }

  expect fitted(text) == expected
}

test "each line break becomes a space" { expect fitted("a\nb\r\nc\rd") == "a b c d" }

test "an ending is spared only if the text has it" {
  expect fitted("Grandmother's workroom", spared: "room") == "Grandmother's woroom"
  expect fitted("Grandmother's workroom", spared: "shop") == "Grandmother's workro"
}

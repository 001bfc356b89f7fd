test "each shape has the proportions in its name" {
  expect Format.all.map(format => format.pixels(7680))
    == [(7680, 5760), (7680, 4320), (7680, 7680), (4320, 7680)]
}

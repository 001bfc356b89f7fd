import codec

test "a ZIP has the bytes that Python's zipfile writes for the same files" {
  files = [("a.txt", "hello"), ("empty", ""), ("last.json", "[1]")]
  entries = files.map(((name, text)) => entry(name, text, text))
  bytes = entries.flat_map(it => concat([it.header(), it.body])) + directory(entries)
  expect bytes.size == size_of(entries)
  expect codec.hex(bytes)
    == [
      "504b03040a00000000000000210086a61036050000000500000005000000612e74787468656c6c6f504b0304",
      "0a00000000000000210000000000000000000000000005000000656d707479504b03040a0000000000000021",
      "00b8322f4c0300000003000000090000006c6173742e6a736f6e5b315d504b01020a000a0000000000000021",
      "0086a610360500000005000000050000000000000000000000000000000000612e747874504b01020a000a00",
      "0000000000002100000000000000000000000000050000000000000000000000000028000000656d70747950",
      "4b01020a000a000000000000002100b8322f4c030000000300000009000000000000000000000000004b0000",
      "006c6173742e6a736f6e504b050600000000030003009d000000750000000000",
    ].join("")
}

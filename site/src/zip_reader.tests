// Reads back the ZIPs that the page saves, by way of their directories, as unzip does.
import crc

fn short(zip: [u8], at: Int) -> Int { zip.le16(at) else panic("the ZIP ends too soon") }
fn long(zip: [u8], at: Int) -> Int { zip.le32(at) else panic("the ZIP ends too soon") }

pub fn files_in(zip: [u8]) -> Map<Text, List<u8>> {
  end = zip.size - 22
  var files = Map<Text, List<u8>>(), at = long(zip, end + 16)
  for _ in 0..short(zip, end + 10) {
    name = zip[at + 46..at + 46 + short(zip, at + 28)].utf8_lossy()
    start = long(zip, at + 42) + 30 + name.size
    body = zip[start..start + long(zip, at + 24)]
    expect crc.crc32(0, body) == long(zip, at + 16) and not files.has(name)
    files[name] = body
    at += 46 + name.size
  }

  expect at == end
  files
}

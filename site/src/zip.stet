// Lays out a ZIP whose files are stored as they are, since a PNG is compressed already. It's each
// entry's `header` and body in turn, and then their `directory`.
import crc

// A body is whatever holds the file's bytes. On the page, that's a handle of the browser's.
pub data Entry<Body> { name: Text, size: Size, checksum: u32, body: Body }

pub fn entry<Body>(name: Str, contents: [u8], take body: Body) -> Entry<Body> {
  Entry { name, size: contents.size, checksum: crc.crc32(0, contents), body }
}

// The first two are followed by an entry's name.
const header_size = 30
const listing_size = 46
const end_size = 22

const version = 10
const first_of_january_1980 = 0x21

// How many bytes an entry adds to a ZIP.
pub spec fn Entry.cost<Body>(self) -> Int { header_size + listing_size + 2 * @name.size + @size }

pub spec fn total_size<Body>(entries: [Entry<Body>]) -> Int {
  entries.sum(it => it.cost()) + end_size
}

pub fn size_of<Body>(entries: [Entry<Body>]) -> Int {
  claim result == total_size(entries)

  entries.sum(it => header_size + listing_size + 2 * it.name.size + it.size) + end_size
}

pub fn Entry.header<Body>(self) -> List<u8> {
  claim result.size == header_size + @name.size

  var out = List<u8>()
  out.put_le32(0x04034b50)
  @describe(edit out)
  out.extend(@name)
  out
}

pub fn directory<Body>(entries: [Entry<Body>]) -> List<u8> {
  // With the headers and the bodies, it makes exactly the size that was foreseen.
  claim entries.sum(it => header_size + it.name.size + it.size) + result.size == total_size(entries)

  var out = List<u8>(), offset = 0
  for it in entries {
    out.put_le32(0x02014b50)
    out.put_le16(version)
    it.describe(edit out)
    out.grow_by(10, 0)  // There's no comment, disk number or attribute.
    out.put_le32(u32(offset))
    out.extend(it.name)
    offset += header_size + it.name.size + it.size
  }

  listings_size = out.size
  out.put_le32(0x06054b50)
  out.put_le32(0)  // There's only one disk, so it has all of the entries.
  out.put_le16(u16(entries.size))
  out.put_le16(u16(entries.size))
  out.put_le32(u32(listings_size))
  out.put_le32(u32(offset))
  out.put_le16(0)  // There's no comment.
  out
}

// Adds the fields that an entry's header and its listing share.
fn Entry.describe<Body>(self, edit out: List<u8>) {
  out.put_le16(version)
  out.grow_by(6, 0)  // It has no flags and no compression, and its time is midnight.
  out.put_le16(first_of_january_1980)
  out.put_le32(@checksum)
  out.put_le32(u32(@size))
  out.put_le32(u32(@size))
  out.put_le16(u16(@name.size))
  out.put_le16(0)  // There are no extra fields.
}

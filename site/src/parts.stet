// Packs a lap's numbered pictures into ZIPs, one at a time.
import ./zip { Entry, size_of, total_size }

pub const max_size = 500_000_000

// A picture wouldn't fit even in a part of its own.
pub data TooLarge {}

fn picture_name(number: Int) -> Text { "lap-{number.zero_pad(4)}.png" }

// One ZIP. Its entries are the house, and then the pictures from `first` on.
pub type Part<Body> { pub readonly entries: List<Entry<Body>>, first: Int, limit: Int }
  claim @entries.size > 0 and total_size(@entries) <= @limit

pub fn first_part<Body>(take house: Entry<Body>, first: Int, limit: Int) -> Part<Body> {
  claim if succeeds {
    result.first == first
      and result.limit == limit
      and result.entries.size == 1
      and identical(result.entries[0], house)
  }

  entries: List<Entry<Body>> = [house]
  if size_of(entries) > limit { fail TooLarge {} }
  Part { entries, first, limit }
}

pub fn Part.name<Body>(self) -> Text {
  "room-inside-itself-{@first.zero_pad(4)}-{(@next() - 1).zero_pad(4)}.zip"
}

// A ZIP can replace another in her downloads only if it has the same pictures.
pub proof fn names_tell_apart<Body>(a: Part<Body>, b: Part<Body>) {
  require a.first >= 1 and b.first >= 1
  claim if a.name() == b.name() { a.first == b.first and a.next() == b.next() }
}

// The number of the picture that comes after this part's last.
pub fn Part.next<Body>(self) -> Int { @first + @entries.size - 1 }

// Adds the next picture. If it doesn't fit, it begins a new part, and the full one is returned.
pub fn Part.add<Body: Copy>(edit self, contents: [u8], take body: Body) -> Part<Body>? {
  claim @limit == old @limit and identical(@entries[0], (old @entries)[0])
  claim if fails {
    identical(self, old self)
  } else {
    @first + @entries.size == old @first + old @entries.size + 1
      and @entries.last() is some(added)
      and added.name == picture_name(old @next())
      and identical(added.body, body)
      and added.size == contents.size
  }

  // No picture is lost or repeated, and a part ends only if the next picture wouldn't fit in it.
  claim if succeeds {
    match result {
      none => identical(@entries[..@entries.size - 1], (old @entries)[..])
      some(full) => identical(full, old self)
        and full.entries.size > 1
        and @entries.size == 2
        and total_size(full.entries) + @entries[1].cost() > @limit
    }
  }

  number = @next()
  picture = zip.entry(picture_name(number), contents, body)
  if size_of(@entries + [picture]) <= @limit {
    @entries.push(picture)
    return none
  }

  entries: List<Entry<Body>> = [@entries[0], picture]
  if size_of(entries) > @limit { fail TooLarge {} }
  following = Part { entries, first: number, limit: @limit }
  replace(edit self, following)
}

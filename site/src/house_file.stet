// The file that keeps a whole design outside the browser.
import json
import ./design { Design }

pub const name = "room-inside-itself.json"

// The largest house takes about a thousandth of this. A file of 500 MB would hang the page.
pub const max_size = 10_000_000

pub fn write(design: Design) -> Text { json.encode(design) }

// Returns none if the file isn't a design that the page could have made.
pub fn read(contents: [u8]) -> Design? {
  claim if result is some(design) { json.means_strictly(json.unmarked(contents), design) }

  // A lenient reader would skip a damaged name such as "piecez", and leave that room bare.
  json.decode_strict<Design>(contents) catch json.Error(_) { return none }
}

// Every house that can be saved opens again as it was.
pub proof fn reads_back(design: Design) { claim read(write(design)) == design }

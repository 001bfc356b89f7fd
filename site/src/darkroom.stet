// The part of the page that runs as Wasm.
import json
import ./house { House }
import ./picture { Shot }

// A House guards its fields, so it has to cross as JSON, and its rules are checked as it's read.
export fn paint(house_json: Str, shot: Shot, top: Int, bottom: Int) -> List<u8> {
  house =
    json.try_decode<House>(house_json) else panic("the page sends a house that it has encoded")
  picture.paint(house, shot, top, bottom)
}

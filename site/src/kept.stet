// Reads the design that the browser keeps.
import json
import ./design { Design }
import ./naming

// Earlier versions of the page could keep a name that's too long, which mustn't cost her the house.
pub fn read(text: Str) -> Design? {
  var design = json.decode_strict<json.Tree>(text) catch json.Error(_) { return none }
  _ = design.edit_at(["house", "rooms"], rooms => {
    if edit rooms is :list(list) {
      for edit room in list {
        if room.get("name")?.as_text() is some(name) {
          _ = room.put("name", :text(naming.fitted(name)))
        }
      }
    }
  })

  json.try_decode<Design>(design.json())
}

// What a room may be called.
import unicode

// This is counted as a text field counts, in UTF-16 units.
const longest_name = 20

pub fn is_name(text: Str) -> Bool {
  text.utf16_size() <= longest_name and not text.has('\n') and not text.has('\r')
}

// As much of `text` as a name can hold, on one line. It's cut only between the characters that a
// person sees, so an emoji is kept whole or not at all. If it ends in `spared`, the cut comes
// before that.
pub fn fitted(text: Str, spared: Str = "") -> Text {
  claim is_name(result)

  ending = if is_name(spared) and text.ends_with(spared) { spared } else { "" }
  var name = ""
  for character in unicode.graphemes(text.trim_suffix(ending)) {
    longer = name + if character is "\n" | "\r" | "\r\n" { " " } else { character }
    if not is_name(longer + ending) { break }
    name = longer
  }

  name + ending
}

// Quotes other people's text as a JSON string that's safe to print, and reads back exactly.
import json

// JSON leaves some characters as they are that are unsafe to print, such as direction marks.
pub fn quote(text: Str) -> Text {
  var quoted = ""
  for c in json.quote(text).chars {
    if c.is_unsafe_to_print() {
      for unit in "{c}".to_utf16() { quoted.add("\\u{Int(unit).hex(4)}") }
    } else {
      quoted.push_char(c)
    }
  }

  quoted
}

// Looks at a line as it was written, for what decoding it as a message can't tell.
import json

// What `utf8_lossy` puts in place of bytes that aren't UTF-8.
pub const damage = "\u{fffd}"

const byte_order_mark = "\u{feff}"

// Returns the line as JSON that has `damage` just where its bytes weren't UTF-8. Returns none if it
// has any other fault of syntax.
pub fn json_with_damage_marked(line: [u8]) -> Text? {
  _ = json.decode<json.RawJson>(line.utf8_lossy()) catch _ { return none }

  // The sender's own U+FFFD is escaped, to tell it from damage. That's only safe in valid JSON.
  line.replace(damage, `\ufffd`).utf8_lossy()
}

// Returns the last member with that name, as it's written. `text` has to be valid JSON.
pub fn member(text: Str, name: Str) -> Str? {
  object = text.trim_prefix(byte_order_mark).trim_start()
  if not object.starts_with(`{`) { return none }
  var members = json.Parts.of(object), last: Str? = none
  while members.next_member() is some((found, written)) {
    if found == name { last = written }
  }

  last
}

// Looks at a line as it was written, for what decoding it as a message can't tell.
import json

// What `utf8_lossy` puts in place of bytes that aren't UTF-8.
pub const damage = "\u{fffd}"

const byte_order_mark = "\u{feff}"

// Returns the line as JSON that has `damage` just where its bytes weren't UTF-8. Returns none if it
// has any other fault of syntax.
pub fn json_with_damage_marked(line: [u8]) -> Text? {
  text = line.utf8_lossy()
  _ = json.decode<json.RawJson>(text) catch _ { return none }
  if not text.contains(damage) { return text }

  // The sender's own U+FFFD is escaped, to tell it from damage. That's only safe in valid JSON.
  line.replace(damage, `\ufffd`).utf8_lossy()
}

// The members of a JSON object, each with its value as it's written.
pub type Members { in_order: List<(Text, Str)> }

// `text` has to be valid JSON. If it isn't an object, it has no members.
pub fn Members.of(text: Str) -> Members {
  object = text.trim_prefix(byte_order_mark).trim_start()
  if not object.starts_with(`{`) { return Members { in_order: [] } }
  var parts = json.Parts.of(object), in_order = List<(Text, Str)>()
  in_order.reserve(8)  // That's enough for any message.
  while parts.next_member() is some(member) { in_order.push(member) }
  Members { in_order }
}

// If a name is repeated, the last one counts.
pub fn Members.get(self, name: Str) -> Str? {
  (_, written) = try @in_order.last_where(((found, _)) => found == name)
  written
}

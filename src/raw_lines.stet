// Reads what it can of a line that isn't a valid message.

// What `utf8_lossy` puts in place of bytes that aren't UTF-8.
pub const damage = "\u{fffd}"

// The sender's own U+FFFD is escaped, to tell it from damage. That's only safe in valid JSON.
pub fn with_damage_marked(line: [u8]) -> Text { line.replace(damage, `\ufffd`).utf8_lossy() }

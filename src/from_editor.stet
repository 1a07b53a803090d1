// Reads the editor's lines. Even one that's invalid may be owed a reply, or leave a text outdated.
import json { Json }
import ./messages { FromEditor, RequestId }
import ./raw_lines { damage, with_damage_marked }

// What can be made of a line from the editor that isn't a valid message.
pub type Unreadable =
  | request(id: RequestId, reason: Text)
  | new_text(doc: Text, reason: Text)
  | new_name(to: Text, reason: Text)
  | other(reason: Text)

// The id that's owed a reply because of this line, whether or not it's a valid message.
pub spec fn ids_requested(line: [u8]) -> [RequestId] {
  if line.trim().is_empty() { return [] }
  if read_line(line) returns :ask(ask) { return [:valid(ask.id)] }
  if read_line(line) fails :request(id, _) { return [id] }
  []
}

// Whether the line opens, changes or closes that document, is a failed try at the first two, is a
// rename from or to that name, or is a failed try at one to it.
pub spec fn is_about_text_of(line: [u8], name: Text) -> Bool {
  if read_line(line) returns message {
    return match message {
      :open(open) => open.doc == name
      :change(change) => change.doc == name
      :close(close) => close.doc == name
      :rename(rename) => rename.doc == name or rename.to == name
      :ask(_) | :cancel(_) | :assign(_) => false
    }
  }

  read_line(line) fails :new_text(doc, _) | :new_name(doc, _) and doc == name
}

// Plain `decode` reads half a surrogate pair as U+FFFD, which would make two names one, and give
// the helpers a text that isn't the editor's.
pub fn read_line(line: [u8]) -> FromEditor {
  {
    message = json.decode_strict<FromEditor>(line, ignores_unknown_names: true)
    if message is :ask(_) | :cancel(_) { _ = json.decode<UnquotedId>(line) }
    message
  } catch e {
    fail salvage(line, "{e}")
  }
}

// An Int of 2^53 or more is read from a string too, which would then pass for that number's id.
data UnquotedId is Json { id: json.Number }

fn salvage(line: [u8], reason: Str) -> Unreadable {
  lenient = json.Options { allow_duplicates: true, keep_deeper_raw: true }
  message = json.parse_with(line.utf8_lossy(), lenient) catch _ { return :other(reason) }
  kind = message.at("type").as_text()
  if kind is some("open" | "change") {
    if read_name(line, "doc") is some(doc) { return :new_text(doc, reason) }
  } else if kind is some("rename") {
    if read_name(line, "to") is some(to) { return :new_name(to, reason) }
  } else if kind is some("ask") and message.at("id").value() is :number(_) | :text(_) {
    return :request(RequestId.of(message.at("id").json()), reason)
  } else if kind is not some("close" | "cancel" | "assign")
      and message.at("id").value() is :number(_) {
    // Unlike `as_int`, this takes every id that a valid request may have, such as 7.0.
    id = message.at("id").decode<Int>() catch _ { return :other(reason) }
    return :request(:valid(id), reason)
  }

  :other(reason)
}

// Reads the last such member of a JSON object. Returns none unless it's all whole characters.
fn read_name(line: [u8], member: Str) -> Text? {
  text = with_damage_marked(line[line.find_or_end('{')..])
  var members = json.Parts.of(text), written: Str = ""
  while members.next_member() is some((name, value)) {
    if name == member { written = value }
  }

  if written.contains(damage) { return none }
  json.decode_strict<Text>(written) catch _ { none }
}

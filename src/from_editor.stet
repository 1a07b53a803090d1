// Reads the editor's lines. Even one that's invalid may be owed a reply, or leave a text outdated.
import json
import ./messages { Ask, Cancel, FromEditor, RequestId }
import ./raw_lines { Members, damage }

// Why a line isn't a valid message, and what it was meant to be.
pub type Invalid =
  | bad_request(id: RequestId, reason: Text)
  | bad_open_or_change(doc: Text, reason: Text)
  | bad_rename(to: Text, reason: Text)
  | other(reason: Text)  // it's none of those, or its id or name can't be read

// The id that's owed a reply because of this line, whether or not it's a valid message.
pub spec fn ids_requested(line: [u8]) -> [RequestId] {
  if line.trim().is_empty() { return [] }
  if read_line(line) returns :ask(ask) { return [:valid(ask.id)] }
  if read_line(line) fails :bad_request(id, _) { return [id] }
  []
}

// Whether the line opens, changes or closes that document, is a failed try at the first two, is a
// rename from or to that name, or is a failed try at one to it.
pub spec fn is_about_text_of(line: [u8], name: Text) -> Bool {
  if read_line(line) returns message {
    return match message {
      :open(open) => open.doc == name
      :change(change) => change.doc == name
      :close(close) => close.doc == name
      :rename(rename) => rename.doc == name or rename.to == name
      :ask(_) | :cancel(_) | :assign(_) => false
    }
  }

  read_line(line) fails :bad_open_or_change(doc, _) | :bad_rename(doc, _) and doc == name
}

// Plain `decode` reads half a surrogate pair as U+FFFD, which would make two names one, and give
// the helpers a text that isn't the editor's.
pub fn read_line(line: [u8]) -> FromEditor {
  message = json.decode_strict<FromEditor>(line, ignores_unknown_names: true) catch e {
    fail diagnose(line, "{e}")
  }

  if message is :ask(Ask { id, .. }) | :cancel(Cancel { id }) and was_quoted(id, line) {
    fail diagnose(line, `"id": isn't valid`)
  }

  message
}

// From this size up, the decoder reads an Int from a string too, but a string is never a valid id.
const least_quotable = 1 << 53

fn was_quoted(id: Int, line: [u8]) -> Bool {
  if -least_quotable < id < least_quotable { return false }
  text = line.utf8() else panic("a valid message is UTF-8")
  Members.of(text).get("id") is some(written) and written.starts_with(`"`)
}

fn diagnose(line: [u8], reason: Str) -> Invalid { salvage(line, reason) else :other(reason) }

// Reads the one member that matters to each type of line, whatever is wrong with the rest.
fn salvage(line: [u8], reason: Str) -> Invalid? {
  text = try raw_lines.json_with_damage_marked(line)
  members = Members.of(text)
  match read_name(members, "type") {
    some("open" | "change") => :bad_open_or_change(try read_name(members, "doc"), reason)
    some("rename") => :bad_rename(try read_name(members, "to"), reason)
    some("ask") => :bad_request(try read_id(members), reason)
    some("close" | "cancel" | "assign") => none
    // With an integer id, it may be a kind of request that only the editor knows.
    else => {
      :valid(id) = try read_id(members) else return none
      :bad_request(:valid(id), reason)
    }
  }
}

// Returns none unless that member is a string of whole characters.
fn read_name(members: Members, member: Str) -> Text? {
  written = try members.get(member)
  if written.contains(damage) { return none }
  json.decode_strict<Text>(written) catch _ { none }
}

// Returns none unless the id is a number or a string. A string loses any needless escapes.
fn read_id(members: Members) -> RequestId? {
  written = try members.get("id")
  match written[0] {
    '-' | '0'..='9' => RequestId.of(written)
    '"' => :invalid(json.normalize(written) catch _ { return none })
    else => none
  }
}

// The message format. Each message is a line of JSON, whose "type" names its case.
import json { Json, RawJson }
import ./combining { Combined }
import ./coverage { Pattern }
import ./spans { Span }
import ./suggestions { Offer, Suggestion }
import ./warnings { MergedWarning, Warning }

pub type FromEditor =
  | open(Open)
  | change(Change)
  | close(Close)
  | rename(Rename)
  | ask(Ask)
  | cancel(Cancel)
  | assign(Assign)

pub type ToHelper = open(Open) | change(Change) | close(Close) | ask(Question) | cancel(Cancel)
pub type FromHelper = hello(Hello) | warnings(Findings) | answer(Advice)
pub type ToEditor = reply(Reply) | warnings(AllWarnings) | helper(HelperNews) | error(Complaint)

pub FromEditor is Json { tag = :member("type") }
pub ToHelper is Json { tag = :member("type") }
pub FromHelper is Json { tag = :member("type") }
pub ToEditor is Json { tag = :member("type") }

pub data Open { doc: Text, version: Size, text: Text }
pub data Change { doc: Text, version: Size, span: Span, text: Text }
pub data Close { doc: Text }
pub data Rename { doc: Text, to: Text }
pub data Cancel { id: Int }
pub data Assign { name: Text, docs: List<Pattern> }

// Without a span, these are about the whole document.
pub data Ask { id: Int, doc: Text, topic: Text, span: Span? = none, combine: Bool = false }
pub data Question { id: Int, doc: Text, topic: Text, span: Span? = none }

pub data Hello { topics: List<Text> = [] }
pub data Findings { doc: Text, version: Size, warnings: List<Warning> = [] }
pub data Advice { id: Int, suggestions: List<Suggestion> = [] }

pub type Status = done | canceled | refused

// An id that isn't valid is kept as JSON, so that its refusal loses none of it.
pub type RequestId = valid(Int) | invalid(written: Text)

pub RequestId is StandIn {
  fn stand_in(self) -> RawJson {
    match self {
      :valid(id) => json.encode_raw(id)
      :invalid(written) => RawJson.read_json(written) else panic("an id is read from JSON")
    }
  }

  fn from_stand_in(take raw: RawJson) -> RequestId? { RequestId.of(raw.text()) }
}

fn RequestId.of(written: Str) -> RequestId {
  if not written.starts_with(`"`) and json.try_decode<Int>(written) is some(id) {
    return :valid(id)
  }

  :invalid(written)
}

// A reply that's done has a result, and any other has a reason.
pub data Reply { id: RequestId, status: Status, result: Results? = none, reason: Text? = none }

pub data Results {
  version: Size,
  answered: List<Text>,
  missing: List<Text>,
  suggestions: List<Offer>,
  combined: Combined? = none,
}

pub data AllWarnings { doc: Text, version: Size, warnings: List<MergedWarning> }

pub type HelperEvent = ready | down | garbled | assigned
pub data HelperNews { name: Text, event: HelperEvent, reason: Text? = none }

// If it names a document, the editor has to open that again.
pub data Complaint { doc: Text? = none, reason: Text }

// What can be made of a line from the editor that isn't a valid message.
pub type Unreadable =
  | request(id: RequestId, reason: Text)
  | new_text(doc: Text, reason: Text)
  | new_name(to: Text, reason: Text)
  | other(reason: Text)

// The id that's owed a reply because of this line, whether or not it's a valid message.
pub spec fn ids_requested(line: [u8]) -> [RequestId] {
  if line.trim().is_empty() { return [] }
  if read_from_editor(line) returns :ask(ask) { return [:valid(ask.id)] }
  if read_from_editor(line) fails :request(id, _) { return [id] }
  []
}

// Whether the line opens, changes or closes that document, is a failed try at the first two, is a
// rename from or to that name, or is a failed try at one to it.
pub spec fn is_about_text_of(line: [u8], name: Text) -> Bool {
  if read_from_editor(line) returns message {
    return match message {
      :open(open) => open.doc == name
      :change(change) => change.doc == name
      :close(close) => close.doc == name
      :rename(rename) => rename.doc == name or rename.to == name
      :ask(_) | :cancel(_) | :assign(_) => false
    }
  }

  read_from_editor(line) fails :new_text(doc, _) | :new_name(doc, _) and doc == name
}

// Plain `decode` reads half a surrogate pair as U+FFFD, which would make two names one, and give
// the helpers a text that isn't the editor's.
pub fn read_from_editor(line: [u8]) -> FromEditor {
  {
    message = json.decode_strict<FromEditor>(line, ignores_unknown_names: true)
    if message is :ask(_) | :cancel(_) { _ = json.decode<UnquotedId>(line) }
    message
  } catch e {
    fail salvage(line, "{e}")
  }
}

// An Int of 2^53 or more is read from a string too, which would then pass for that number's id.
data UnquotedId is Json { id: json.Number }

fn salvage(line: [u8], reason: Str) -> Unreadable {
  lenient = json.Options { allow_duplicates: true, keep_deeper_raw: true }
  message = json.parse_with(line.utf8_lossy(), lenient) catch _ { return :other(reason) }
  kind = message.at("type").as_text()
  if kind is some("open" | "change") {
    if read_name(line, "doc") is some(doc) { return :new_text(doc, reason) }
  } else if kind is some("rename") {
    if read_name(line, "to") is some(to) { return :new_name(to, reason) }
  } else if kind is some("ask") and message.at("id").value() is :number(_) | :text(_) {
    return :request(RequestId.of(message.at("id").json()), reason)
  } else if kind is not some("close" | "cancel" | "assign")
      and message.at("id").value() is :number(_) {
    // Unlike `as_int`, this takes every id that a valid request may have, such as 7.0.
    id = message.at("id").decode<Int>() catch _ { return :other(reason) }
    return :request(:valid(id), reason)
  }

  :other(reason)
}

// What `utf8_lossy` puts in place of bytes that aren't UTF-8.
const damage = "\u{fffd}"

// The sender's own U+FFFD is escaped, to tell it from damage. That's only safe in valid JSON.
fn with_damage_marked(line: [u8]) -> Text { line.replace(damage, `\ufffd`).utf8_lossy() }

// Reads the last such member of a JSON object. Returns none unless it's all whole characters.
fn read_name(line: [u8], member: Str) -> Text? {
  text = with_damage_marked(line[line.find_or_end('{')..])
  var members = json.Parts.of(text), written: Str = ""
  while members.next_member() is some((name, value)) {
    if name == member { written = value }
  }

  if written.contains(damage) { return none }
  json.decode_strict<Text>(written) catch _ { none }
}

// What can be used of a helper's line, and what's wrong with it. A blank line has neither.
pub data Reading { message: FromHelper? = none, flaw: Text? = none }

pub fn read_from_helper(line: [u8]) -> Reading {
  if line.trim().is_empty() { return Reading {} }
  {
    message = json.decode<FromHelper>(line)
    if message is :warnings(Findings { warnings: [], .. }) { _ = json.decode<WithWarnings>(line) }
    Reading { message }
  } catch e {
    Reading { message: without_malformed_items(line), flaw: "{e}" }
  }
}

// The default that lets a list of warnings be null would also let it be left out.
data WithWarnings is Json { warnings: RawJson }

// A helper's message, with its list of items left unread.
type Envelope = warnings(RawFindings) | answer(RawAdvice)

Envelope is Json { tag = :member("type") }

data RawFindings { doc: Text, version: Size, warnings: RawJson }
data RawAdvice { id: Int, suggestions: RawJson }

// Returns none if the line is invalid outside its items.
fn without_malformed_items(line: [u8]) -> FromHelper? {
  _ = json.decode<RawJson>(line.utf8_lossy()) catch _ { return none }
  text = with_damage_marked(line)
  envelope = json.decode<Envelope>(text) catch _ { return none }
  match envelope {
    :warnings(RawFindings { doc, version, warnings: list }) =>
      :warnings(Findings { doc, version, warnings: try good_items<Warning>(list.text(), text) })
    :answer(RawAdvice { id, suggestions: list }) =>
      :answer(Advice { id, suggestions: try good_items<Suggestion>(list.text(), text) })
  }
}

// Returns none if `list` isn't a list, or if the line that it's part of is damaged elsewhere.
fn good_items<T: Json + Owned>(list: Str, line: Str) -> List<T>? {
  if not list.starts_with("[") or list.count(damage) < line.count(damage) { return none }
  var items = json.Parts.of(list), good = List<T>()
  while items.next_item() is some(written) {
    if not written.contains(damage) and json.try_decode<T>(written) is some(item) {
      good.push(item)
    }
  }

  good
}

pub fn to_lines<T: Json>(messages: [T]) -> Text {
  var lines = ""
  for message in messages {
    lines.add(json.encode(message))
    lines.push('\n')
  }

  lines
}

import json
import /src/samples { put }

test "a line that isn't JSON gets an error, and the session carries on" {
  var hub = ready_hub()
  for line in [" ", "hello?"] { hub.hear_editor(line) }
  hub.type_in("d", 11, put(0, 0, "x"))
  expect hub.take_for_editor() is [:error(Complaint { doc: none, .. }), :warnings(_)]
}

// Which lines are requests, and so get a reply.

// The lines that the editor gets for one with these members, once any deadline has passed.
fn answer_to(members: Str) -> List<Text> {
  var hub = ready_hub()
  hub.hear_editor("\{{members}}")
  hub.wait(1s)
  hub.take_for_editor().map(message => json.encode(message))
}

test "a request that makes no sense is refused, and no helper hears of it" {
  var hub = ready_hub()
  line = each(
    `{"type":"ask","id":7}`,
    `{"type":"ask","id":7,"doc":"other","topic":"fix"}`,
    `{"type":"ask","id":7,"doc":"d","topic":"fix","span":{"start":0,"end":8}}`,
  )
  hub.hear_editor(line)
  expect hub.take_replies() is [Reply { id: :valid(7), status: :refused, .. }]
  expect hub.take_for_helper(0).is_empty()
}

test "an ask with any string or number for its id gets one reply with that very id" (
  number: Int,
  digits: u64,
  text: Text,
) {
  id = each(
    "{number}",
    "{number}.{digits}1",
    "{number}E+{digits}",
    "9223372036854775808{digits}",
    "-9223372036854775809",
    json.quote("{number}"),
    json.quote(text),
    "\"{digits}\\ud800\"",
  )
  is_whole = each(true, false)
  rest = if is_whole { `,"doc":"d","topic":"fix"` } else { "" }
  status = if is_whole and id == "{number}" { "done" } else { "refused" }
  expect answer_to(`"id": ` + id + ` ,"type":"ask"` + rest) is [reply]
    and reply.starts_with(`{"type":"reply","id":` + id + `,"status":"` + status)
}

test "any other line whose id isn't valid gets just an error" (id: json.Sample) {
  kind = each("ask", "cancel", "close", "open", "change", "assign", "hover")
  written = json.encode(id.tree())
  is_request = kind == "ask" and id.tree() is :number(_) | :text(_)
  is_integer = id.tree() is :number(_) and json.try_decode<Int>(written) is not none
  if is_request or is_integer { return }
  expect answer_to("\"type\":\"{kind}\",\"id\":{written}") is [line]
    and line.starts_with(`{"type":"error","reason"`)
}

test "a cancel whose id is a string gets an error, and cancels nothing" {
  var hub = ready_hub()
  hub.request(9007199254740992, "hover")
  hub.hear_editor(`{"type":"cancel","id":"9007199254740992"}`)
  expect hub.take_for_editor() is [:error(Complaint { doc: none, .. })]
  expect hub.take_for_helper(0) is [:ask(_)]
  hub.helper_says(0, :answer(HelperAnswer { id: 1 }))
  expect hub.take_replies() is [Reply { id: :valid(9007199254740992), status: :done, .. }]
}

test "a valid assign with an id isn't a request either" {
  expect answer_to(`"type":"assign","id":5,"name":"a","docs":["d"]`)
    == [`{"type":"helper","name":"a","event":"assigned"}`]
}

test "a valid rename with an id isn't a request either" {
  expect answer_to(`"type":"rename","id":5,"doc":"d","to":"e"`)
    == [`{"type":"warnings","doc":"e","version":10,"warnings":[]}`]
}

// A line never closes a document that it doesn't name.

// Python writes the bytes of a file's name or text that aren't UTF-8 as halves of surrogate pairs.
test "two documents whose names differ only in half a character aren't taken for one" {
  var hub = ready_hub()
  hub.editor_opens("caf\u{fffd}", 1, "teh")
  hub.discard_output()
  line = each(
    `{"type":"open","doc":"caf\udce9","version":1,"text":"other"}`,
    `{"type":"change","doc":"caf\udce9","version":2,"span":{"start":0,"end":0},"text":"x"}`,
    `{"type":"close","doc":"caf\udce9"}`,
    `{"type":"ask","id":7,"doc":"caf\udce9","topic":"fix"}`,
  )
  hub.hear_editor(line)
  expect hub.take_for_helper(0).is_empty()
  expect hub.take_for_editor()
    is [:error(Complaint { doc: none, .. }) | :reply(Reply { id: :valid(7), status: :refused, .. })]
}

test "a name that isn't UTF-8 closes nothing, but a text that isn't closes its document" {
  var hub = ready_hub()
  hub.editor_opens("caf\u{fffd}", 1, "teh")
  hub.editor_says(:ask(Ask { id: 7, doc: "caf\u{fffd}", topic: "hover" }))
  hub.discard_output()
  change = `{"type":"change","version":2,"span":{"start":0,"end":0},`
  starts = [
    `{"type":"open","version":1,"text":"other","doc":`,
    change + `"text":"x","doc":`,
    `{"type":"rename","doc":"d","to":`,
  ]

  for start in starts {
    hub.hear_editor(concat([start, `"caf`, [0xe9], `"}`]))
    expect hub.take_for_editor() is [:error(Complaint { doc: none, .. })]
    expect hub.take_for_helper(0).is_empty()
  }

  hub.helper_says(0, :answer(HelperAnswer { id: 1 }))
  expect hub.take_summaries() == ["7 done"]
  name = each(`"caf\ufffd"`, "\"caf\u{fffd}\"")
  hub.hear_editor(concat([change, `"doc":`, name, `,"text":"`, [0xe9], `"}`]))
  expect hub.take_for_editor() is [:error(Complaint { doc: some("caf\u{fffd}"), .. })]
  expect hub.take_for_helper(0) == [:close(Close { doc: "caf\u{fffd}" })]
}

// A piece of a name, as it's written and as a careless reader takes it. None of the broken ones
// begins with a byte that could mend another.
table Piece       | written: List<u8>    | read: Str  | is_whole: Bool {
  letter          | concat(["é"])        | "é"        | true
  backslash       | concat([`\\`])       | "\\"       | true
  replacement     | concat(["\u{fffd}"]) | "\u{fffd}" | true
  escaped         | concat([`\ufffd`])   | "\u{fffd}" | true
  latin1          | [0xe9]               | "\u{fffd}" | false
  cut_replacement | [0xef, 0xbf]         | "\u{fffd}" | false
  never_utf8      | [0xff]               | "\u{fffd}" | false
  half_pair       | concat([`\udce9`])   | "\u{fffd}" | false
}

type Pieces = List<Piece> where it.size <= 4

test "a bad line closes a document just if it has a new text for that very name" (
  pieces: Pieces,
  is_damaged_elsewhere: Bool,
) {
  lookalike = pieces.map(piece => piece.read).join("")
  var hub = ready_hub()
  hub.editor_opens(lookalike, 1, "teh")
  hub.discard_output()

  // None of these can succeed, since each lacks a field or is about a document that isn't open.
  (start, gives_new_text) = each(
    (`{"type":"open","doc":"`, true),
    (`{"type":"change","doc":"`, true),
    (`{"type":"rename","doc":"x","to":"`, true),
    (`{"type":"rename","doc":"`, false),
    (`{"type":"ask","doc":"`, false),
  )
  extra = if is_damaged_elsewhere { Piece.latin1 } else { :replacement }
  name = pieces.flat_map(piece => piece.written)
  hub.hear_editor(concat([start, name, `","text":"`, extra.written, `"}`]))

  is_named = gives_new_text and pieces.all(piece => piece.is_whole)
  expect hub.docs.has("d") and hub.docs.has(lookalike) != is_named
  expect hub.take_for_editor() is [:error(complaint)]
    and complaint.doc == if is_named { lookalike } else { none }
}

import json
import ./coverage { Pattern }
import ./messages { AllWarnings, FromHelper, Hello, Question, Rename, Reply, Results, WarningList }
import ./samples { put, span }
import ./spans { Span }
import ./suggestions { Offer, Suggestion }
import ./warnings { MergedWarning, Warning }

// Two ready helpers, and the document "d" at the editor's version 10, which has the stamp 1.
fn ready_hub() -> Hub {
  var hub = Hub.new(["a", "b"], 1s)
  hub.helper_says(0, :hello(Hello { topics: ["fix", "hover"] }))
  hub.helper_says(1, :hello(Hello { topics: ["fix"] }))
  hub.editor_opens("d", 10, "teh cat")
  hub.discard_output()
  hub
}

// A ready hub in which each helper has a warning on "d".
fn warned_hub() -> Hub {
  var hub = ready_hub()
  hub.warn(0, "d", 1, span(0, 3), "typo")
  hub.warn(1, "d", 1, span(4, 7), "pet")
  hub.discard_output()
  hub
}

fn Hub.editor_says(edit self, message: FromEditor) { @hear_editor(json.encode(message)) }

fn Hub.editor_opens(edit self, doc: Str, version: Size, text: Str) {
  @editor_says(:open(Open { doc, version, text }))
}

fn Hub.type_in(edit self, doc: Str, version: Size, change: Edit) {
  @editor_says(:change(Change { doc, version, span: change.span, text: change.text }))
}

fn Hub.request(edit self, id: Int, topic: Str) {
  @editor_says(:ask(Ask { id, doc: "d", topic, combine: true }))
}

fn Hub.editor_renames(edit self, doc: Str, to: Str) { @editor_says(:rename(Rename { doc, to })) }

fn Hub.assign_a(edit self, docs: [Pattern]) { @editor_says(:assign(Assign { name: "a", docs })) }

fn Hub.helper_says(edit self, helper: Size, message: FromHelper) {
  @hear_helper(helper, json.encode(message))
}

fn Hub.say_hello(edit self, helper: Size) {
  @helper_says(helper, :hello(Hello { topics: ["fix"] }))
}

fn Hub.warn_of_all(edit self, helper: Size, doc: Str, stamp: Stamp, take found: List<Warning>) {
  posted = HelperWarnings { doc, version: stamp, warnings: WarningList(found) }
  @helper_says(helper, :warnings(posted))
}

fn Hub.warn(edit self, helper: Size, doc: Str, stamp: Stamp, place: Span, message: Str) {
  @warn_of_all(helper, doc, stamp, [Warning { span: place, message }])
}

fn Hub.suggest(edit self, helper: Size, ticket: Int, change: Edit) {
  fix = Suggestion { title: change.text, edits: [change] }
  @helper_says(helper, :answer(HelperAnswer { id: ticket, suggestions: [fix] }))
}

// No helper may be taken for hung.
fn Hub.wait(edit self, time: Duration) {
  @note_wait(time)
  expect @expire().is_empty()
}

fn Hub.discard_output(edit self) {
  _ = @take_for_editor()
  for helper in 0..@helpers.size { _ = @take_for_helper(helper) }
}

// What the editor gets, in short.
fn Hub.take_summaries(edit self) -> List<Text> {
  @take_for_editor().map(message => match message {
    :warnings(all) => "{all.doc} v{all.version}"
      + all.warnings.map(w => " {w.message}@{w.span.start}-{w.span.end}").join("")
    :reply(reply) => "{json.encode(reply.id)} {reply.status}"
    :helper(_) | :error(_) => json.encode(message)
  })
}

fn Hub.take_replies(edit self) -> List<Reply> {
  @take_for_editor().filter_map(message => if message is :reply(reply) { reply } else { none })
}

fn Hub.take_results(edit self) -> Results {
  [reply] = @take_replies() else panic("expected one reply")
  reply.result else panic("expected a result")
}

// The lines that the editor gets for one with these members, once any deadline has passed.
fn answer_to(members: Str) -> List<Text> {
  var hub = ready_hub()
  hub.hear_editor("\{{members}}")
  hub.wait(1s)
  hub.take_for_editor().map(message => json.encode(message))
}

test "every helper hears of every change" {
  var hub = ready_hub()
  hub.type_in("d", 11, put(0, 0, "x"))
  hub.editor_says(:close(Close { doc: "d" }))
  expect hub.take_for_helper(each(0, 1)) == [
    :change(Change { doc: "d", version: 2, span: span(0, 0), text: "x" }),
    :close(Close { doc: "d" }),
  ]
  expect hub.take_for_editor().is_empty()
}

test "late warnings are moved, merged and sent once, with the editor's version" {
  var hub = ready_hub()
  hub.warn(0, "d", 1, span(0, 3), "typo")
  hub.type_in("d", 11, put(0, 0, "so "))
  hub.type_in("d", 12, put(7, 7, "big "))
  hub.warn(1, "d", 1, span(4, 7), "animal")
  expect hub.take_summaries() == ["d v12 typo@3-6 animal@11-14"]
}

test "warnings from before a document was opened again are ignored" {
  var hub = ready_hub()
  hub.type_in("d", 11, put(0, 0, "x"))
  hub.editor_opens("d", 10, "the dog")
  hub.warn(0, "d", each(1, 2), span(0, 3), "typo")
  expect hub.take_summaries() == ["d v10"]
}

test "a helper's line brings no list if the editor has just that one" {
  var hub = ready_hub()
  hub.warn(0, "d", 1, span(0, 3), "typo")
  expect hub.take_summaries() == ["d v10 typo@0-3"]
  hub.warn(0, "d", 1, span(0, 3), "typo")
  expect hub.take_summaries() == []
  hub.type_in("d", 11, put(7, 7, "s"))
  expect hub.take_summaries() == ["d v11 typo@0-3"]
  hub.warn(0, "d", 2, span(0, 3), "typo")
  expect hub.take_summaries() == []
  hub.hear_helper(0, `{"type":"warnings","doc":"d","version":2,"warnings":null}`)
  expect hub.take_summaries() == ["d v11"]
}

test "the editor's own messages bring a fresh list, even if it has just that one" {
  var hub = ready_hub()
  match each(0..4) {
    0 => hub.editor_opens("d", 10, "teh cat")
    1 => hub.assign_a([])
    2 => for (doc, to) in [("d", "e"), ("e", "d")] { hub.editor_renames(doc, to) }
    else => {
      hub.editor_opens("e", 10, "dog")
      _ = hub.take_for_editor()
      hub.editor_renames("e", "d")
    }
  }

  expect hub.take_summaries().last() == "d v10"
}

test "a restarted helper gets the current text, and its warnings last until it sends new ones" {
  var hub = ready_hub()
  hub.warn(0, "d", 1, span(0, 3), "typo")
  hub.type_in("d", 11, put(7, 7, "s"))
  hub.helper_ended(0, "crashed")
  hub.type_in("d", 12, put(0, 0, "o "))
  hub.helper_started(0)
  _ = hub.take_for_editor()
  hub.type_in("d", 13, put(0, 0, "s"))
  expect hub.take_summaries() == ["d v13 typo@3-6"]
  hub.helper_says(0, :hello(Hello {}))
  expect hub.take_for_helper(0) == [:open(Open { doc: "d", version: 4, text: "so teh cats" })]
}

test "a change that can't be applied closes its document" {
  var hub = ready_hub()
  match each(0..3) {
    0 => hub.type_in("d", 12, put(0, 0, "a version was skipped"))
    1 => hub.type_in("d", 11, put(7, 8, "past the end"))
    else => hub.hear_editor(`{"type":"change","doc":"d"}`)
  }

  expect hub.take_for_editor() is [:error(Complaint { doc: some("d"), .. })]
  expect hub.take_for_helper(0) == [:close(Close { doc: "d" })]
}

test "a helper's nonsense is reported once in each run" {
  var hub = ready_hub()
  for line in ["", "Segmentation fault", `{"type":"hello"}`] { hub.hear_helper(0, line) }
  expect hub.take_for_editor() is [:helper(HelperNews { name: "a", event: :garbled, .. })]
  expect hub.take_for_helper(0).is_empty()
  hub.helper_ended(0, "crashed")
  hub.helper_started(0)
  hub.hear_helper(0, "Segmentation fault")
  expect hub.take_for_editor() is [_, :helper(HelperNews { name: "a", event: :garbled, .. })]
}

test "a question goes only to the helpers that know its topic" {
  var hub = ready_hub()
  hub.request(7, "hover")
  expect hub.take_for_helper(0) == [:ask(Question { id: 1, doc: "d", topic: "hover" })]
  expect hub.take_for_helper(1).is_empty()
  hub.helper_says(0, :answer(HelperAnswer { id: 1 }))
  expect hub.take_results().answered == ["a"]
  hub.request(8, "weather")
  expect hub.take_results() is Results { answered: [], missing: [], .. }
}

test "the deadline ends the wait, and an answer after it is ignored" {
  var hub = ready_hub()
  hub.request(7, "fix")
  hub.discard_output()
  hub.suggest(0, 1, put(0, 3, "the"))
  hub.wait(999ms)
  expect hub.take_replies().is_empty()
  hub.wait(1ms)
  expect hub.take_results() is Results { answered: ["a"], missing: ["b"], suggestions: [_], .. }
  expect hub.take_for_helper(0).is_empty()
  expect hub.take_for_helper(1) == [:cancel(Cancel { id: 1 })]
  hub.suggest(1, 1, put(0, 3, "the"))
  expect hub.take_replies().is_empty() and not hub.has_waiting_requests()
}

test "a fix that goes stale while another helper is thinking is dropped" {
  var hub = ready_hub()
  hub.request(7, "fix")
  hub.suggest(0, 1, put(0, 3, "the"))
  hub.type_in("d", 11, put(2, 2, "c"))
  hub.suggest(1, 1, put(4, 7, "dog"))
  results = hub.take_results()
  expect results.version == 11
  expect results.suggestions == [Offer { title: "dog", edits: [put(5, 8, "dog")], from: ["b"] }]
}

test "the answer to a canceled request isn't taken for a new one with its id" {
  var hub = ready_hub()
  hub.request(7, "hover")
  hub.editor_says(:cancel(Cancel { id: 7 }))
  hub.request(7, "hover")
  hub.suggest(0, 1, put(0, 3, "old"))
  expect hub.take_replies() is [Reply { id: :valid(7), status: :canceled, .. }]
  hub.suggest(0, 2, put(0, 3, "new"))
  expect hub.take_results().suggestions is [Offer { title: "new", .. }]
}

test "closing a document, or opening it again, cancels its requests" {
  var hub = ready_hub()
  hub.request(7, "fix")
  hub.editor_says(each(:close(Close { doc: "d" }), :open(Open { doc: "d", version: 1, text: "" })))
  expect hub.take_replies() is [Reply { id: :valid(7), status: :canceled, .. }]
}

test "a request that makes no sense is refused, and no helper hears of it" {
  var hub = ready_hub()
  line = each(
    `{"type":"ask","id":7}`,
    `{"type":"ask","id":7,"doc":"other","topic":"fix"}`,
    `{"type":"ask","id":7,"doc":"d","topic":"fix","span":{"start":0,"end":8}}`,
  )
  hub.hear_editor(line)
  expect hub.take_replies() is [Reply { id: :valid(7), status: :refused, .. }]
  expect hub.take_for_helper(0).is_empty()
}

test "no request waits for a helper that's down, but an answer outlives its helper" {
  var hub = ready_hub()
  hub.request(7, "fix")
  hub.suggest(0, 1, put(0, 3, "the"))
  for helper in 0..2 { hub.helper_ended(helper, "crashed") }
  expect hub.take_results() is Results { answered: ["a"], missing: ["b"], .. }
  hub.request(8, "hover")
  expect hub.take_results() is Results { answered: [], missing: ["a"], .. }
}

test "a helper that's starting is asked once it has the text" {
  var hub = Hub.new(["a", "b"], 1s)
  hub.editor_opens("d", 10, "teh")
  hub.request(7, "fix")
  hub.type_in("d", 11, put(0, 0, "so "))
  hub.helper_says(0, :hello(Hello { topics: ["fix"] }))
  expect hub.take_for_helper(0) is [:open(Open { text: "so teh", .. }), :ask(_)]
  hub.suggest(0, 1, put(3, 6, "the"))
  expect hub.take_replies().is_empty()
  hub.helper_says(1, :hello(Hello {}))
  results = hub.take_results()
  expect results.missing.is_empty() and results.combined?.edits == [put(3, 6, "the")]
}

test "after a close, a change gets an error and late warnings are ignored" {
  var hub = ready_hub()
  hub.editor_says(:close(Close { doc: "d" }))
  hub.warn(0, "d", 1, span(0, 3), "typo")
  hub.type_in("d", 11, put(0, 0, "x"))
  expect hub.take_for_editor()
    == [:error(Complaint { doc: "d", reason: "the document isn't open" })]
}

test "a line that isn't JSON gets an error, and the session carries on" {
  var hub = ready_hub()
  for line in [" ", "hello?"] { hub.hear_editor(line) }
  hub.type_in("d", 11, put(0, 0, "x"))
  expect hub.take_for_editor() is [:error(Complaint { doc: none, .. }), :warnings(_)]
}

// Python writes the bytes of a file's name or text that aren't UTF-8 as halves of surrogate pairs.
test "two documents whose names differ only in half a character aren't taken for one" {
  var hub = ready_hub()
  hub.editor_opens("caf\u{fffd}", 1, "teh")
  hub.discard_output()
  line = each(
    `{"type":"open","doc":"caf\udce9","version":1,"text":"other"}`,
    `{"type":"change","doc":"caf\udce9","version":2,"span":{"start":0,"end":0},"text":"x"}`,
    `{"type":"close","doc":"caf\udce9"}`,
    `{"type":"ask","id":7,"doc":"caf\udce9","topic":"fix"}`,
  )
  hub.hear_editor(line)
  expect hub.take_for_helper(0).is_empty()
  expect hub.take_for_editor()
    is [:error(Complaint { doc: none, .. }) | :reply(Reply { id: :valid(7), status: :refused, .. })]
}

test "a good fix is used at once, whatever malformed items are beside it" {
  var hub = ready_hub()
  hub.request(7, "fix")
  hub.helper_says(1, :answer(HelperAnswer { id: 1 }))
  items = [
    `{"title":"early","edits":[{"span":{"start":-1,"end":2},"text":"x"}]}`,
    `{"title":"the","edits":[{"span":{"start":0,"end":3},"text":"the"}]}`,
    `{"title":"half","edits":[{"span":{"start":4,"end":7},"text":"dog"},`
      + `{"span":{"start":3,"end":2},"text":"x"}]}`,
    "7",
  ]

  hub.hear_helper(0, `{"type":"answer","id":1,"suggestions":[` + items.join(",") + "]}")
  expect hub.take_for_editor() is [
    :helper(HelperNews { name: "a", event: :garbled, .. }),
    :reply(Reply {
      result: some(Results { answered: ["a", "b"], missing: [], suggestions: offers, .. }),
      ..,
    }),
  ] and offers == [Offer { title: "the", edits: [put(0, 3, "the")], from: ["a"] }]
}

test "warnings with a malformed one among them replace their helper's last" {
  var hub = ready_hub()
  hub.warn(0, "d", 1, span(0, 3), "old")
  hub.warn(1, "d", 1, span(0, 7), "other")
  hub.discard_output()
  start = `{"type":"warnings","doc":"d","version":1,"warnings":`
  new = `{"span":{"start":4,"end":7},"message":"new","severity":"info"}`
  back = `{"span":{"start":3,"end":2},"message":"back"}`
  hub.hear_helper(0, "{start}[{new},{back}]}")
  expect hub.take_for_editor() is [:helper(HelperNews { event: :garbled, .. }), :warnings(all)]
    and all.warnings.map(w => "{w.message} {w.severity}") == ["other warning", "new warning"]
  hub.hear_helper(0, start + `"none"}`)
  expect hub.take_for_editor().is_empty()
  hub.hear_helper(0, start + `[{"span":{"start":-1,"end":3},"message":"early"}]}`)
  expect hub.take_summaries() == ["d v10 other@0-7"]
}

// Each of these but `good` makes an item malformed.
type Item =
  | good(words: Text)
  | negative_start
  | backward_span
  | fractional_end
  | huge_end
  | no_span
  | repeated_span
  | words_in_a_list(json.Sample)
  | words_not_utf8
  | not_an_object(json.Sample)

// The members that a warning and an edit share. `name` is that of their text.
fn Item.members(self, name: Str) -> List<u8> {
  place = match self {
    :negative_start => `"span":{"start":-1,"end":3},`
    :backward_span => `"span":{"start":3,"end":2},`
    :fractional_end => `"span":{"start":0,"end":2.5},`
    :huge_end => `"span":{"start":0,"end":9223372036854775808},`
    :no_span => ""
    :repeated_span => `"span":{"start":0,"end":3},"span":{"start":0,"end":2},`
    else => `"span":{"start":0,"end":3.0},"extra":"\ud800",`
  }

  words = match self {
    :good(own) => concat([json.quote("{own}\u{fffd}")])
    :words_in_a_list(sample) => concat(["[{json.encode(sample.tree())}]"])
    :words_not_utf8 => concat([`"caf`, [0xc3], `"`])
    else => concat([`"bad"`])
  }

  concat([place, "\"{name}\":", words])
}

// A fix has a good edit first, which mustn't be offered alone.
fn Item.written(self, is_fix: Bool) -> List<u8> {
  if self is :not_an_object(sample) {
    return concat([if sample is :object(_) { "null" } else { json.encode(sample.tree()) }])
  }

  if not is_fix { return concat([`{`, @members("message"), "}"]) }
  start = `{"title":"\ud83d","edits":[{"span":{"start":4,"end":7},"text":"dog"},{`
  concat([start, @members("text"), "}]}"])
}

// What the editor gets when a helper that has a warning showing, and a question, sends the line.
fn output_after(line: [u8]) -> List<ToEditor> {
  var hub = ready_hub()
  hub.warn(0, "d", 1, span(4, 7), "old")
  hub.request(7, "hover")
  hub.discard_output()
  hub.hear_helper(0, line)
  hub.take_for_editor()
}

fn line_of(items: [Item], is_answer: Bool) -> List<u8> {
  start = if is_answer {
    `{"type":"answer","id":1,"suggestions":[`
  } else {
    `{"type":"warnings","doc":"d","version":1,"warnings": [ `
  }

  concat([start, items.map(item => item.written(is_answer)).join(" , "), "]}"])
}

test "malformed items cost nothing but a report of a garbled line" (items: List<Item>) {
  is_answer = each(false, true)
  good = items.filter(item => item is :good(_))
  expected = output_after(line_of(good, is_answer))
  expect expected is [:reply(_) | :warnings(_)]
  var output = output_after(line_of(items, is_answer))
  if good.size < items.size {
    expect output.remove(0) is :helper(HelperNews { name: "a", event: :garbled, .. })
  }

  expect output == expected
}

test "a line that's invalid outside its items is skipped" {
  items = `[{"title":"t","span":{"start":0,"end":3},"message":"m"}` + each("]", ",7]")
  line = each(
    concat([`{"type":"answer","id":"1","suggestions":`, items, "}"]),
    concat([`{"type":"answer","id":1,"id":1,"suggestions":`, items, "}"]),
    concat([`{"type":"answer","id":1,"suggestions":`, items]),
    concat([`{"type":"answer","id":1,"suggestions":{"items":`, items, "}}"]),
    concat([`{"type":"answer","id":1,"suggestions":[{"title":"`, "\\\u{fffd}", `"}]}`]),
    concat([`{"type":"answer","id":1,"extra":"`, [0xff], `","suggestions":`, items, "}"]),
    concat([`{"type":"warnings","doc":"d","version":-1,"warnings":`, items, "}"]),
    concat([`{"type":"warnings","doc":"d","version":1,"warnings":"none"}`]),
    concat([`{"type":"warnings","doc":"d","version":1,"warnings":"null"}`]),
    concat([`{"type":"warnings","doc":"d","version":1,"warnings":{}}`]),
    concat([`{"type":"warnings","doc":"d","version":1,"warnings":null,"warnings":null}`]),
    concat([`{"type":"warnings","doc":"d`, [0xff], `","version":1,"warnings":null}`]),
    concat([`{"type":"warnings","doc":"d","version":1}`]),
  )
  expect output_after(line) is [:helper(HelperNews { event: :garbled, .. })]
}

test "a null list of warnings clears its helper's last" {
  expect output_after(`{"type":"warnings","doc":"d","version":1,"warnings":null}`)
    == [:warnings(AllWarnings { doc: "d", version: 10, warnings: [] })]
}

test "any string is a severity, and nothing else is" (sample: json.Sample) {
  severity = each(sample, :text("hint"), :text("error"), :text("Error"), :text(""))
  output = output_after(
    `{"type":"warnings","doc":"d","version":1,"warnings":[{"span":{"start":0,"end":3},`
      + `"message":"m","severity":`
      + "{json.encode(severity.tree())}}]}"
  )

  if severity is :text(name) {
    expect output is [:warnings(AllWarnings { warnings: [shown], .. })]
      and shown.severity.name == if name is "hint" | "error" { name } else { "warning" }
  } else {
    expect output is [:helper(_), :warnings(AllWarnings { warnings: [], .. })]
  }
}

test "an ask with any string or number for its id gets one reply with that very id" (
  number: Int,
  digits: u64,
  text: Text,
) {
  id = each(
    "{number}",
    "{number}.{digits}1",
    "{number}E+{digits}",
    "9223372036854775808{digits}",
    "-9223372036854775809",
    json.quote("{number}"),
    json.quote(text),
    "\"{digits}\\ud800\"",
  )
  is_whole = each(true, false)
  rest = if is_whole { `,"doc":"d","topic":"fix"` } else { "" }
  status = if is_whole and id == "{number}" { "done" } else { "refused" }
  expect answer_to(`"id": ` + id + ` ,"type":"ask"` + rest) is [reply]
    and reply.starts_with(`{"type":"reply","id":` + id + `,"status":"` + status)
}

test "any other line whose id isn't valid gets just an error" (id: json.Sample) {
  kind = each("ask", "cancel", "close", "open", "change", "assign", "hover")
  written = json.encode(id.tree())
  is_request = kind == "ask" and id.tree() is :number(_) | :text(_)
  is_integer = id.tree() is :number(_) and json.try_decode<Int>(written) is not none
  if is_request or is_integer { return }
  expect answer_to("\"type\":\"{kind}\",\"id\":{written}") is [line]
    and line.starts_with(`{"type":"error","reason"`)
}

test "a cancel whose id is a string gets an error, and cancels nothing" {
  var hub = ready_hub()
  hub.request(9007199254740992, "hover")
  hub.hear_editor(`{"type":"cancel","id":"9007199254740992"}`)
  expect hub.take_for_editor() is [:error(Complaint { doc: none, .. })]
  expect hub.take_for_helper(0) is [:ask(_)]
  hub.helper_says(0, :answer(HelperAnswer { id: 1 }))
  expect hub.take_replies() is [Reply { id: :valid(9007199254740992), status: :done, .. }]
}

test "a warning that cuts a character in two isn't shown to an editor that's behind" {
  var hub = ready_hub()
  hub.editor_opens("d", 1, "éab")
  found: List<Warning> = [
    Warning { span: span(1, 3), message: "cut" },
    Warning { span: span(3, 4), message: "whole" },
  ]
  hub.warn_of_all(0, "d", 2, found)

  hub.type_in("d", 2, put(0, 2, ""))
  expect hub.take_summaries() == ["d v2 whole@1-2"]
}

// Helper a has `--docs a=e` and is starting, and b is ready. "d" has the stamp 1, and "e" has 2.
fn divided_hub() -> Hub {
  var hub = Hub.new(["a", "b"], 5s, Map.of_pairs([("a", Coverage.new(["e"]))]))
  hub.say_hello(1)
  for doc in ["d", "e"] { hub.editor_opens(doc, 1, "teh cat") }

  hub.discard_output()
  hub
}

test "a helper is sent nothing about a document that it doesn't cover" {
  var hub = divided_hub()
  hub.request(7, "fix")
  hub.say_hello(0)
  hub.type_in("d", 2, put(0, 0, "so "))
  hub.request(8, "fix")
  hub.editor_says(:cancel(Cancel { id: 8 }))
  hub.editor_opens("d", 3, "secret")
  hub.editor_says(:close(Close { doc: "d" }))
  expect hub.take_for_helper(0) == [:open(Open { doc: "e", version: 2, text: "teh cat" })]
}

test "warnings on a document that their helper doesn't cover are silently ignored" {
  var hub = divided_hub()
  hub.say_hello(0)
  hub.discard_output()
  hub.warn(0, "d", 1, span(0, 3), "guess")
  expect hub.take_for_editor().is_empty()
  hub.warn(1, "d", 1, span(4, 7), "pet")
  expect hub.take_summaries() == ["d v1 pet@4-7"]
}

test "a request leaves out a helper that doesn't cover its document, whatever state that's in" {
  var hub = divided_hub()
  match each(helpers.State.all) {
    :starting => {}
    :ready => hub.say_hello(0)
    :down => hub.helper_ended(0, "crashed")
  }

  hub.request(7, "fix")
  hub.suggest(1, 1, put(0, 3, "ten"))
  expect hub.take_results() is Results { answered: ["b"], missing: [], .. }
  hub.request(8, "fix")
  hub.wait(5s)
  expect hub.take_results() is Results { answered: [], missing: ["b"], .. }
  expect hub.helpers[0].misses is none
}

const a_is_assigned: ToEditor = :helper(HelperNews { name: "a", event: :assigned })

test "a helper's list lasts through its restarts" {
  var hub = divided_hub()
  hub.say_hello(0)
  hub.helper_ended(0, "crashed")
  hub.helper_started(0)
  hub.say_hello(0)
  expect hub.take_for_helper(0) is [:open(Open { doc: "e", .. })]
  hub.assign_a(["d"])
  expect hub.take_for_helper(0) is [:close(Close { doc: "e" }), :open(Open { doc: "d", .. })]
  hub.helper_ended(0, "crashed")
  hub.helper_started(0)
  hub.say_hello(0)
  expect hub.take_for_helper(0) is [:open(Open { doc: "d", .. })]
}

test "a helper's warnings stay if it keeps their document, and go if it loses it" {
  var hub = ready_hub()
  typo = Warning { span: span(0, 3), message: "typo", severity: :hint }
  from_a: List<Warning> = [
    Warning { ..typo, severity: :error },
    Warning { span: span(4, 7), message: "pet" },
  ]
  hub.warn_of_all(0, "d", 1, from_a)

  hub.warn_of_all(1, "d", 1, [typo])

  hub.assign_a(["d"])
  expect hub.take_for_helper(0).is_empty()
  expect hub.take_for_editor() is [news, :warnings(all)]
    and news == a_is_assigned
    and all.warnings.map(w => "{w.message} {w.severity} {w.from.join("+")}")
      == ["typo error a+b", "pet warning a"]

  hub.assign_a([])
  expect hub.take_for_helper(0) == [:close(Close { doc: "d" })]
  left = MergedWarning { span: span(0, 3), message: "typo", severity: :hint, from: ["b"] }
  expect hub.take_for_editor()
    == [a_is_assigned, :warnings(AllWarnings { doc: "d", version: 10, warnings: [left] })]
  hub.warn_of_all(0, "d", 1, from_a)

  expect hub.take_for_editor().is_empty() and hub.take_for_helper(1).is_empty()
}

test "a helper that's down loses its warnings with their document" {
  var hub = ready_hub()
  hub.warn(0, "d", 1, span(0, 3), "typo")
  hub.helper_ended(0, "crashed")
  hub.discard_output()
  hub.assign_a([])
  expect hub.take_for_editor() is [_, :warnings(AllWarnings { warnings: [], .. })]
  expect hub.take_for_helper(0).is_empty()
}

test "a helper leaves the requests on a document that it loses, and takes its answer with it" {
  var hub = ready_hub()
  hub.request(7, "fix")
  hub.discard_output()
  if each(true, false) {
    hub.suggest(0, 1, put(0, 3, "the"))
    hub.assign_a([])
    expect hub.take_for_editor() is [_, :warnings(_)] and hub.take_for_helper(0) is [:close(_)]
    hub.suggest(1, 1, put(0, 3, "ten"))
  } else {
    hub.suggest(1, 1, put(0, 3, "ten"))
    hub.assign_a([])
    expect hub.take_for_helper(0) == [:cancel(Cancel { id: 1 }), :close(Close { doc: "d" })]
  }

  results = hub.take_results()
  expect results is Results { answered: ["b"], missing: [], .. } and results.combined?.used == [0]
  expect results.suggestions == [Offer { title: "ten", edits: [put(0, 3, "ten")], from: ["b"] }]
}

test "a reply that's already made isn't revised by an assign" {
  var hub = ready_hub()
  hub.request(7, "hover")
  hub.suggest(0, 1, put(0, 3, "the"))
  hub.assign_a([])
  expect hub.take_results() is Results { answered: ["a"], suggestions: [_], .. }
}

test "a helper that gains a document gets its text, but only later questions" {
  var hub = divided_hub()
  hub.say_hello(0)
  hub.type_in("d", 2, put(0, 0, "so "))
  hub.request(7, "fix")
  hub.discard_output()
  hub.assign_a(["**"])
  expect hub.take_for_editor() == [a_is_assigned]
  expect hub.take_for_helper(0) == [:open(Open { doc: "d", version: 2, text: "so teh cat" })]
  hub.suggest(1, 1, put(3, 6, "ten"))
  expect hub.take_results() is Results { answered: ["b"], missing: [], .. }
  hub.request(8, "fix")
  expect hub.take_for_helper(each(0, 1)) == [:ask(Question { id: 2, doc: "d", topic: "fix" })]
}

test "a helper that gets a document back doesn't get its old work back" {
  var hub = ready_hub()
  hub.request(7, "fix")
  hub.assign_a([])
  hub.type_in("d", 11, put(0, 0, "so "))
  hub.assign_a(["d"])
  expect hub.take_for_helper(0)
    is [:ask(_), :cancel(_), :close(_), :open(Open { version: 2, text: "so teh cat", .. })]
  hub.suggest(0, 1, put(0, 3, "the"))
  hub.warn(0, "d", 1, span(0, 3), "old")
  expect hub.take_for_editor()
    is [:helper(_), :helper(_), :warnings(AllWarnings { warnings: [], .. })]
  hub.helper_says(1, :answer(HelperAnswer { id: 1 }))
  expect hub.take_results() is Results { answered: ["b"], missing: [], suggestions: [], .. }
  hub.warn(0, "d", 2, span(3, 6), "new")
  expect hub.take_summaries() == ["d v11 new@3-6"]
}

test "an invalid assign gets just an error, and changes nothing" {
  var hub = ready_hub()
  members = each(
    `"name":"c","docs":[]`,
    `"name":"c","docs":[],"id":5`,
    `"name":"a","docs":["e",""]`,
    `"name":"a","docs":["!"]`,
    `"name":"a","docs":["\ud800"]`,
    `"name":"a","docs":null`,
    `"name":"a","docs":"e"`,
    `"name":"a","doc":"d"`,
    `"name":"a","id":5`,
  )
  hub.hear_editor(`{"type":"assign",` + members + "}")
  expect hub.take_for_editor() is [:error(Complaint { doc: none, .. })]
  hub.type_in("d", 11, put(0, 0, "x"))
  expect hub.take_for_helper(0) is [:change(_)]
}

test "a valid assign with an id isn't a request either" {
  expect answer_to(`"type":"assign","id":5,"name":"a","docs":["d"]`)
    == [`{"type":"helper","name":"a","event":"assigned"}`]
}

test "a renamed document's warnings follow its text until they're replaced" {
  var hub = warned_hub()
  hub.editor_renames("d", "e")
  expect hub.take_for_helper(each(0, 1))
    == [:close(Close { doc: "d" }), :open(Open { doc: "e", version: 2, text: "teh cat" })]
  expect hub.take_summaries() == ["e v10 typo@0-3 pet@4-7"]
  hub.type_in("e", 11, put(0, 0, "so "))
  expect hub.take_summaries() == ["e v11 typo@3-6 pet@7-10"]
  hub.warn_of_all(0, "e", 2, [])
  expect hub.take_summaries() == ["e v11 pet@7-10"]
  hub.warn(0, "e", 2, span(0, 3), "teh")
  hub.warn(1, "e", 3, span(0, 3), "so")
  expect hub.take_summaries() == ["e v11 so@0-3 teh@3-6"]
}

test "answers from before and after a rename make one reply" {
  var hub = warned_hub()
  hub.request(7, "fix")
  hub.suggest(0, 1, put(0, 3, "the"))
  hub.editor_renames("d", "e")
  hub.type_in("e", 11, put(0, 0, "so "))
  expect hub.take_for_helper(1)
    is [:ask(Question { doc: "d", .. }), :close(_), :open(_), :change(_)]
  hub.suggest(1, 1, put(4, 7, "dog"))
  results = hub.take_results()
  expect results is Results { version: 11, answered: ["a", "b"], missing: [], .. }
  expect results.combined?.edits == [put(3, 6, "the"), put(7, 10, "dog")]
}

test "a renamed document's old name is closed, and free for another" {
  var hub = warned_hub()
  hub.editor_renames("d", "e")
  hub.discard_output()
  hub.warn(0, "d", each(1, 2), span(0, 3), "late")
  hub.request(7, "fix")
  hub.editor_opens("d", 10, "new")
  expect hub.take_summaries() == ["7 refused", "d v10"]
  expect hub.docs["e"].document.text == "teh cat"
  hub.type_in("e", 11, put(0, 0, "so "))
  expect hub.take_summaries() == ["e v11 typo@3-6 pet@7-10"]
}

test "a rename first closes the document that has the new name" {
  var hub = warned_hub()
  hub.editor_opens("e", 7, "dog")
  hub.warn(1, "e", 2, span(0, 3), "bark")
  hub.editor_says(:ask(Ask { id: 1, doc: "e", topic: "fix" }))
  hub.request(2, "fix")
  hub.discard_output()
  hub.editor_renames("d", "e")
  expect hub.take_summaries() == ["1 canceled", "e v10 typo@0-3 pet@4-7"]
  expect hub.take_for_helper(each(0, 1)) == [
    :cancel(Cancel { id: 1 }),
    :close(Close { doc: "e" }),
    :close(Close { doc: "d" }),
    :open(Open { doc: "e", version: 3, text: "teh cat" }),
  ]
  hub.editor_says(:close(Close { doc: "e" }))
  expect hub.take_summaries() == ["2 canceled"]
}

test "a helper that says hello after a rename hears only of the new name" {
  var hub = Hub.new(["a", "b"], 5s)
  hub.say_hello(0)
  hub.editor_opens("d", 1, "teh cat")
  hub.editor_says(:ask(Ask { id: 7, doc: "d", topic: "fix", span: span(4, 7) }))
  hub.editor_renames("d", "e")
  hub.say_hello(1)
  expect hub.take_for_helper(1) == [
    :open(Open { doc: "e", version: 2, text: "teh cat" }),
    :ask(Question { id: 1, doc: "e", topic: "fix", span: span(4, 7) }),
  ]
}

test "a request keeps its deadline through renames" {
  var hub = warned_hub()
  hub.request(7, "fix")
  hub.suggest(0, 1, put(0, 3, "the"))
  hub.wait(600ms)
  hub.editor_renames("d", "e")
  hub.editor_renames("e", "f")
  hub.wait(399ms)
  expect hub.take_replies().is_empty()
  hub.wait(1ms)
  expect hub.take_results() is Results { answered: ["a"], missing: ["b"], suggestions: [_], .. }
}

test "renaming a document to its own name sends nothing to anybody" {
  var hub = warned_hub()
  hub.request(7, "fix")
  hub.discard_output()
  hub.editor_renames("d", "d")
  expect hub.take_for_editor().is_empty() and hub.take_for_helper(each(0, 1)).is_empty()
  hub.type_in("d", 11, put(0, 0, "so "))
  expect hub.take_summaries() == ["d v11 typo@3-6 pet@7-10"]
}

// "d" is "keep this", and "e" is "teh cat" at version 2, with request 7 waiting.
fn hub_with_name_in_use() -> Hub {
  var hub = Hub.new(["a"], 1s)
  hub.say_hello(0)
  hub.editor_opens("d", 1, "keep this")
  hub.editor_opens("e", 2, "teh cat")
  hub.editor_says(:ask(Ask { id: 7, doc: "e", topic: "fix" }))
  hub.discard_output()
  hub
}

test "a rename of a document that a bad change has closed closes the one that it would replace" {
  var hub = hub_with_name_in_use()
  hub.hear_editor(
    `{"type":"change","doc":"d","version":2,"span":{"start":0,"end":0},"text":"\ud83d"}`
  )
  hub.editor_renames("d", "e")
  hub.editor_says(:ask(Ask { id: 8, doc: "e", topic: "fix" }))
  expect hub.take_for_editor() is [
    :error(Complaint { doc: some("d"), .. }),
    :error(Complaint { doc: some("e"), .. }),
    :reply(Reply { id: :valid(7), status: :canceled, .. }),
    :reply(Reply { id: :valid(8), status: :refused, .. }),
  ]
  expect hub.take_for_helper(0)
    == [:close(Close { doc: "d" }), :cancel(Cancel { id: 1 }), :close(Close { doc: "e" })]
}

test "a rename that fails closes just the document that it would replace" {
  var hub = hub_with_name_in_use()
  members = each(
    `"doc":3,"to":"e"`,
    `"doc":"x","to":"e"`,
    `"doc":"x","to":"e","id":5`,
    `"doc":"\ud800","to":"e"`,
    `"doc":"d","doc":"d","to":"e","id":5`,
    `"to":"e"`,
  )
  hub.hear_editor(`{"type":"rename",` + members + "}")
  expect hub.take_for_editor() is [
    :error(Complaint { doc: some("e"), .. }),
    :reply(Reply { id: :valid(7), status: :canceled, .. }),
  ]
  expect hub.take_for_helper(0) == [:cancel(Cancel { id: 1 }), :close(Close { doc: "e" })]
  hub.type_in("d", 2, put(0, 0, "so "))
  expect hub.take_summaries() == ["d v2"]
}

test "any other rename that fails gets just an error, and changes nothing" {
  var hub = warned_hub()
  members = each(
    `"doc":"x","to":"y"`,
    `"doc":"x","to":"x"`,
    `"doc":"x","to":"y","id":5`,
    `"doc":"d","to":3`,
    `"doc":"d","to":null`,
    `"doc":"d","to":"\ud800"`,
    `"doc":"d","to":"e","to":"f"`,
    `"doc":"d","id":5`,
    `"to":"y"`,
  )
  hub.hear_editor(`{"type":"rename",` + members + "}")
  expect hub.take_for_editor() is [:error(Complaint { doc: none, .. })]
  expect hub.take_for_helper(each(0, 1)).is_empty()
  hub.type_in("d", 11, put(0, 0, "so "))
  expect hub.take_summaries() == ["d v11 typo@3-6 pet@7-10"]
}

test "a valid rename with an id isn't a request either" {
  expect answer_to(`"type":"rename","id":5,"doc":"d","to":"e"`)
    == [`{"type":"warnings","doc":"e","version":10,"warnings":[]}`]
}

test "a list that's due when its document is renamed is sent only under the new name" {
  var hub = warned_hub()
  hub.type_in("d", 11, put(0, 0, "so "))
  hub.editor_renames("d", "e")
  expect hub.take_summaries() == ["e v11 typo@3-6 pet@7-10"]
}

test "late warnings on a document that a rename replaced don't land on the renamed one" {
  var hub = warned_hub()
  hub.editor_opens("e", 10, "dog")

  // Both have now had the stamp 2.
  for doc in ["d", "e"] { hub.type_in(doc, 11, put(0, 0, "so ")) }
  hub.editor_renames("d", "e")
  hub.warn(1, "e", each(0..=3), span(0, 3), "bark")
  expect hub.take_summaries() == ["e v11 typo@3-6 pet@7-10"]
}

test "late warnings are ignored even if their document has its old name back" {
  var hub = warned_hub()
  hub.editor_renames("d", "e")
  hub.editor_renames("e", "d")
  hub.warn(0, "d", 1, span(0, 3), "late")
  expect hub.take_summaries() == ["d v10 typo@0-3 pet@4-7"]
}

test "a helper loses a document that's renamed to a name that it doesn't cover" {
  var hub = warned_hub()
  hub.assign_a(["d"])
  hub.request(7, "fix")
  hub.discard_output()
  hub.editor_renames("d", "e")
  hub.type_in("e", 11, put(0, 0, "so "))
  expect hub.take_for_helper(0) == [:cancel(Cancel { id: 1 }), :close(Close { doc: "d" })]
  expect hub.take_summaries() == ["e v11 pet@7-10"]
  hub.suggest(0, 1, put(0, 3, "the"))
  hub.suggest(1, 1, put(4, 7, "dog"))
  expect hub.take_results() is Results { answered: ["b"], missing: [], suggestions: [_], .. }
}

test "if a rename takes a document from two helpers, the reply has neither one's answer" {
  var hub = warned_hub()
  for name in ["a", "b"] { hub.editor_says(:assign(Assign { name, docs: ["d"] })) }
  hub.request(7, "fix")
  hub.suggest(each(0, 1), 1, put(0, 3, "the"))
  hub.editor_renames("d", "e")
  expect hub.take_results() is Results { answered: [], missing: [], suggestions: [], .. }
}

test "a helper that gains a document by a rename gets its text, but not its waiting requests" {
  var hub = warned_hub()
  hub.assign_a(["e"])
  hub.request(7, "fix")
  hub.discard_output()
  hub.editor_renames("d", "e")
  expect hub.take_for_helper(0) == [:open(Open { doc: "e", version: 2, text: "teh cat" })]
  hub.warn(0, "e", 2, span(0, 3), "new")
  expect hub.take_summaries() == ["e v10 new@0-3 pet@4-7"]
  hub.suggest(1, 1, put(4, 7, "dog"))
  expect hub.take_results() is Results { answered: ["b"], missing: [], .. }
}

test "a name that isn't UTF-8 closes nothing, but a text that isn't closes its document" {
  var hub = ready_hub()
  hub.editor_opens("caf\u{fffd}", 1, "teh")
  hub.editor_says(:ask(Ask { id: 7, doc: "caf\u{fffd}", topic: "hover" }))
  hub.discard_output()
  change = `{"type":"change","version":2,"span":{"start":0,"end":0},`
  starts = [
    `{"type":"open","version":1,"text":"other","doc":`,
    change + `"text":"x","doc":`,
    `{"type":"rename","doc":"d","to":`,
  ]

  for start in starts {
    hub.hear_editor(concat([start, `"caf`, [0xe9], `"}`]))
    expect hub.take_for_editor() is [:error(Complaint { doc: none, .. })]
    expect hub.take_for_helper(0).is_empty()
  }

  hub.helper_says(0, :answer(HelperAnswer { id: 1 }))
  expect hub.take_summaries() == ["7 done"]
  name = each(`"caf\ufffd"`, "\"caf\u{fffd}\"")
  hub.hear_editor(concat([change, `"doc":`, name, `,"text":"`, [0xe9], `"}`]))
  expect hub.take_for_editor() is [:error(Complaint { doc: some("caf\u{fffd}"), .. })]
  expect hub.take_for_helper(0) == [:close(Close { doc: "caf\u{fffd}" })]
}

// A piece of a name, as it's written and as a careless reader takes it. None of the broken ones
// begins with a byte that could mend another.
table Piece       | written: List<u8>    | read: Str  | is_whole: Bool {
  letter          | concat(["é"])        | "é"        | true
  backslash       | concat([`\\`])       | "\\"       | true
  replacement     | concat(["\u{fffd}"]) | "\u{fffd}" | true
  escaped         | concat([`\ufffd`])   | "\u{fffd}" | true
  latin1          | [0xe9]               | "\u{fffd}" | false
  cut_replacement | [0xef, 0xbf]         | "\u{fffd}" | false
  never_utf8      | [0xff]               | "\u{fffd}" | false
  half_pair       | concat([`\udce9`])   | "\u{fffd}" | false
}

type Pieces = List<Piece> where it.size <= 4

test "a bad line closes a document just if it has a new text for that very name" (
  pieces: Pieces,
  is_damaged_elsewhere: Bool,
) {
  lookalike = pieces.map(piece => piece.read).join("")
  var hub = ready_hub()
  hub.editor_opens(lookalike, 1, "teh")
  hub.discard_output()

  // None of these can succeed, since each lacks a field or is about a document that isn't open.
  (start, gives_new_text) = each(
    (`{"type":"open","doc":"`, true),
    (`{"type":"change","doc":"`, true),
    (`{"type":"rename","doc":"x","to":"`, true),
    (`{"type":"rename","doc":"`, false),
    (`{"type":"ask","doc":"`, false),
  )
  extra = if is_damaged_elsewhere { Piece.latin1 } else { :replacement }
  name = pieces.flat_map(piece => piece.written)
  hub.hear_editor(concat([start, name, `","text":"`, extra.written, `"}`]))

  is_named = gives_new_text and pieces.all(piece => piece.is_whole)
  expect hub.docs.has("d") and hub.docs.has(lookalike) != is_named
  expect hub.take_for_editor() is [:error(complaint)]
    and complaint.doc == if is_named { lookalike } else { none }
}

test "a helper's versions carry on through a rename and a restart" {
  var hub = Hub.new(["a"], 1s)
  hub.say_hello(0)
  hub.editor_opens("d", 1, "teh cat")
  hub.discard_output()
  for version in 2..=3 { hub.type_in("d", version, put(0, 0, "x")) }
  hub.editor_opens("e", 1, "")
  hub.editor_renames("d", "f")
  hub.type_in("f", 4, put(0, 2, ""))
  expect hub.take_for_helper(0) == [
    :change(Change { doc: "d", version: 2, span: span(0, 0), text: "x" }),
    :change(Change { doc: "d", version: 3, span: span(0, 0), text: "x" }),
    :open(Open { doc: "e", version: 4, text: "" }),
    :close(Close { doc: "d" }),
    :open(Open { doc: "f", version: 5, text: "xxteh cat" }),
    :change(Change { doc: "f", version: 6, span: span(0, 2), text: "" }),
  ]
  hub.helper_ended(0, "crashed")
  hub.helper_started(0)
  hub.say_hello(0)
  expect hub.take_for_helper(0) == [
    :open(Open { doc: "e", version: 4, text: "" }),
    :open(Open { doc: "f", version: 6, text: "teh cat" }),
  ]
  hub.discard_output()
  for version in [3, 7] {
    hub.warn(0, "f", version, span(2, 5), "typo")
    expect hub.take_summaries() == []
  }

  hub.warn(0, "f", 5, span(2, 5), "typo")

  expect hub.take_summaries() == ["f v4 typo@0-3"]
}

test "a restarted helper has to say hello first, and is asked only its new topics" {
  var hub = Hub.new(["a"], 1s)
  hub.say_hello(0)
  hub.editor_opens("d", 1, "teh cat")
  hub.helper_ended(0, "crashed")
  hub.helper_started(0)
  hub.discard_output()
  hub.warn(0, "d", 1, span(0, 3), "typo")
  expect hub.take_for_editor() is [:helper(HelperNews { name: "a", event: :garbled, .. })]
  hub.helper_says(0, :hello(Hello { topics: ["hover"] }))
  expect hub.take_for_editor() == [:helper(HelperNews { name: "a", event: :ready })]
  expect hub.take_for_helper(0) == [:open(Open { doc: "d", version: 1, text: "teh cat" })]
  hub.request(7, "fix")
  expect hub.take_results() is Results { answered: [], missing: [], .. }
  expect hub.take_for_helper(0).is_empty()
  hub.request(8, "hover")
  expect hub.take_for_helper(0) is [:ask(Question { topic: "hover", .. })]
}

test "half a surrogate pair in a fix is read as U+FFFD, but a bare NaN costs its whole line" {
  var hub = ready_hub()
  hub.warn(0, "d", 1, span(0, 3), "typo")
  hub.request(7, "hover")
  hub.discard_output()
  fix = `{"title":"half","edits":[{"span":{"start":4,"end":7},"text":"\ud83d"}]}`
  hub.hear_helper(0, `{"type":"answer","id":1,"suggestions":[` + fix + "]}")
  expect hub.take_for_editor() is [:reply(Reply { result: some(results), .. })]
    and results.suggestions
      == [Offer { title: "half", edits: [put(4, 7, "\u{fffd}")], from: ["a"] }]
  pet = `{"span":{"start":4,"end":7},"message":"pet"}`
  hub.hear_helper(0, `{"type":"warnings","doc":"d","version":1,"warnings":[` + pet + ",NaN]}")
  expect hub.take_for_editor() is [:helper(HelperNews { name: "a", event: :garbled, .. })]
  hub.type_in("d", 11, put(7, 7, "s"))
  expect hub.take_summaries() == ["d v11 typo@0-3"]
}

test "the largest versions work, from the editor and from a helper" {
  largest = 1 << 56
  var hub = ready_hub()
  hub.editor_opens("d", largest - 1, "teh cat")
  hub.type_in("d", largest, put(0, 0, "so "))
  expect hub.take_for_helper(0).last() is some(:change(Change { version: 3, .. }))
  hub.warn(0, "d", 2, span(0, 3), "typo")
  hub.warn(0, "d", largest, span(0, 3), "unknown")
  expect hub.take_summaries() == ["d v{largest} typo@3-6"]
}

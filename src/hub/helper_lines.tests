import json
import /src/messages { AllWarnings, Results }
import /src/samples { put, span }
import /src/suggestions { Offer }

// What the editor gets when a helper that has a warning showing, and a question, sends the line.
fn output_after(line: [u8]) -> List<ToEditor> {
  var hub = ready_hub()
  hub.warn(0, "d", 1, span(4, 7), "old")
  hub.request(7, "hover")
  hub.discard_output()
  hub.hear_helper(0, line)
  hub.take_for_editor()
}

// A line that can't be used is reported and skipped.

test "a helper's nonsense is reported once in each run" {
  var hub = ready_hub()
  for line in ["", "Segmentation fault", `{"type":"hello"}`] { hub.hear_helper(0, line) }
  expect hub.take_for_editor() is [:helper(HelperNews { name: "a", event: :garbled, .. })]
  expect hub.take_for_helper(0).is_empty()
  hub.helper_ended(0, "crashed")
  hub.helper_started(0)
  hub.hear_helper(0, "Segmentation fault")
  expect hub.take_for_editor() is [_, :helper(HelperNews { name: "a", event: :garbled, .. })]
}

test "a line that's invalid outside its items is skipped" {
  items = `[{"title":"t","span":{"start":0,"end":3},"message":"m"}` + each("]", ",7]")
  line = each(
    concat([`{"type":"answer","id":"1","suggestions":`, items, "}"]),
    concat([`{"type":"answer","id":1,"id":1,"suggestions":`, items, "}"]),
    concat([`{"type":"answer","id":1,"suggestions":`, items]),
    concat([`{"type":"answer","id":1,"suggestions":{"items":`, items, "}}"]),
    concat([`{"type":"answer","id":1,"suggestions":[{"title":"`, "\\\u{fffd}", `"}]}`]),
    concat([`{"type":"answer","id":1,"extra":"`, [0xff], `","suggestions":`, items, "}"]),
    concat([`{"type":"warnings","doc":"d","version":-1,"warnings":`, items, "}"]),
    concat([`{"type":"warnings","doc":"d","version":1,"warnings":"none"}`]),
    concat([`{"type":"warnings","doc":"d","version":1,"warnings":"null"}`]),
    concat([`{"type":"warnings","doc":"d","version":1,"warnings":{}}`]),
    concat([`{"type":"warnings","doc":"d","version":1,"warnings":null,"warnings":null}`]),
    concat([`{"type":"warnings","doc":"d`, [0xff], `","version":1,"warnings":null}`]),
    concat([`{"type":"warnings","doc":"d","version":1}`]),
  )
  expect output_after(line) is [:helper(HelperNews { event: :garbled, .. })]
}

test "half a surrogate pair in a fix is read as U+FFFD, but a bare NaN costs its whole line" {
  var hub = ready_hub()
  hub.warn(0, "d", 1, span(0, 3), "typo")
  hub.request(7, "hover")
  hub.discard_output()
  fix = `{"title":"half","edits":[{"span":{"start":4,"end":7},"text":"\ud83d"}]}`
  hub.hear_helper(0, `{"type":"answer","id":1,"suggestions":[` + fix + "]}")
  expect hub.take_for_editor() is [:reply(Reply { result: some(results), .. })]
    and results.suggestions
      == [Offer { title: "half", edits: [put(4, 7, "\u{fffd}")], from: ["a"] }]
  pet = `{"span":{"start":4,"end":7},"message":"pet"}`
  hub.hear_helper(0, `{"type":"warnings","doc":"d","version":1,"warnings":[` + pet + ",NaN]}")
  expect hub.take_for_editor() is [:helper(HelperNews { name: "a", event: :garbled, .. })]
  hub.type_in("d", 11, put(7, 7, "s"))
  expect hub.take_summaries() == ["d v11 typo@0-3"]
}

// What counts as well formed.

test "a null list of warnings clears its helper's last" {
  expect output_after(`{"type":"warnings","doc":"d","version":1,"warnings":null}`)
    == [:warnings(AllWarnings { doc: "d", version: 10, warnings: [] })]
}

test "any string is a severity, and nothing else is" (sample: json.Sample) {
  severity = each(sample, :text("hint"), :text("error"), :text("Error"), :text(""))
  output = output_after(
    `{"type":"warnings","doc":"d","version":1,"warnings":[{"span":{"start":0,"end":3},`
      + `"message":"m","severity":`
      + "{json.encode(severity.tree())}}]}"
  )

  if severity is :text(name) {
    expect output is [:warnings(AllWarnings { warnings: [shown], .. })]
      and shown.severity.name == if name is "hint" | "error" { name } else { "warning" }
  } else {
    expect output is [:helper(_), :warnings(AllWarnings { warnings: [], .. })]
  }
}

// A malformed item never costs the good ones.

test "a good fix is used at once, whatever malformed items are beside it" {
  var hub = ready_hub()
  hub.request(7, "fix")
  hub.helper_says(1, :answer(HelperAnswer { id: 1 }))
  items = [
    `{"title":"early","edits":[{"span":{"start":-1,"end":2},"text":"x"}]}`,
    `{"title":"the","edits":[{"span":{"start":0,"end":3},"text":"the"}]}`,
    `{"title":"half","edits":[{"span":{"start":4,"end":7},"text":"dog"},`
      + `{"span":{"start":3,"end":2},"text":"x"}]}`,
    "7",
  ]

  hub.hear_helper(0, `{"type":"answer","id":1,"suggestions":[` + items.join(",") + "]}")
  expect hub.take_for_editor() is [
    :helper(HelperNews { name: "a", event: :garbled, .. }),
    :reply(Reply {
      result: some(Results { answered: ["a", "b"], missing: [], suggestions: offers, .. }),
      ..,
    }),
  ] and offers == [Offer { title: "the", edits: [put(0, 3, "the")], from: ["a"] }]
}

test "warnings with a malformed one among them replace their helper's last" {
  var hub = ready_hub()
  hub.warn(0, "d", 1, span(0, 3), "old")
  hub.warn(1, "d", 1, span(0, 7), "other")
  hub.discard_output()
  start = `{"type":"warnings","doc":"d","version":1,"warnings":`
  new = `{"span":{"start":4,"end":7},"message":"new","severity":"info"}`
  back = `{"span":{"start":3,"end":2},"message":"back"}`
  hub.hear_helper(0, "{start}[{new},{back}]}")
  expect hub.take_for_editor() is [:helper(HelperNews { event: :garbled, .. }), :warnings(all)]
    and all.warnings.map(w => "{w.message} {w.severity}") == ["other warning", "new warning"]
  hub.hear_helper(0, start + `"none"}`)
  expect hub.take_for_editor().is_empty()
  hub.hear_helper(0, start + `[{"span":{"start":-1,"end":3},"message":"early"}]}`)
  expect hub.take_summaries() == ["d v10 other@0-7"]
}

// Each of these but `good` makes an item malformed.
type Item =
  | good(words: Text)
  | negative_start
  | backward_span
  | fractional_end
  | huge_end
  | no_span
  | repeated_span
  | words_in_a_list(json.Sample)
  | words_not_utf8
  | not_an_object(json.Sample)

// The members that a warning and an edit share. `name` is that of their text.
fn Item.members(self, name: Str) -> List<u8> {
  place = match self {
    :negative_start => `"span":{"start":-1,"end":3},`
    :backward_span => `"span":{"start":3,"end":2},`
    :fractional_end => `"span":{"start":0,"end":2.5},`
    :huge_end => `"span":{"start":0,"end":9223372036854775808},`
    :no_span => ""
    :repeated_span => `"span":{"start":0,"end":3},"span":{"start":0,"end":2},`
    else => `"span":{"start":0,"end":3.0},"extra":"\ud800",`
  }

  words = match self {
    :good(own) => concat([json.quote("{own}\u{fffd}")])
    :words_in_a_list(sample) => concat(["[{json.encode(sample.tree())}]"])
    :words_not_utf8 => concat([`"caf`, [0xc3], `"`])
    else => concat([`"bad"`])
  }

  concat([place, "\"{name}\":", words])
}

// A fix has a good edit first, which mustn't be offered alone.
fn Item.written(self, is_fix: Bool) -> List<u8> {
  if self is :not_an_object(sample) {
    return concat([if sample is :object(_) { "null" } else { json.encode(sample.tree()) }])
  }

  if not is_fix { return concat([`{`, @members("message"), "}"]) }
  start = `{"title":"\ud83d","edits":[{"span":{"start":4,"end":7},"text":"dog"},{`
  concat([start, @members("text"), "}]}"])
}

fn line_of(items: [Item], is_answer: Bool) -> List<u8> {
  start = if is_answer {
    `{"type":"answer","id":1,"suggestions":[`
  } else {
    `{"type":"warnings","doc":"d","version":1,"warnings": [ `
  }

  concat([start, items.map(item => item.written(is_answer)).join(" , "), "]}"])
}

test "malformed items cost nothing but a report of a garbled line" (items: List<Item>) {
  is_answer = each(false, true)
  good = items.filter(item => item is :good(_))
  expected = output_after(line_of(good, is_answer))
  expect expected is [:reply(_) | :warnings(_)]
  var output = output_after(line_of(items, is_answer))
  if good.size < items.size {
    expect output.remove(0) is :helper(HelperNews { name: "a", event: :garbled, .. })
  }

  expect output == expected
}

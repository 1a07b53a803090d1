import /src/messages { Question, Results }
import /src/samples { put, span }

// The document moves to the new name, along with its requests.

test "answers from before and after a rename make one reply" {
  var hub = warned_hub()
  hub.request(7, "fix")
  hub.suggest(0, 1, put(0, 3, "the"))
  hub.editor_renames("d", "e")
  hub.type_in("e", 11, put(0, 0, "so "))
  expect hub.take_for_helper(1)
    is [:ask(Question { doc: "d", .. }), :close(_), :open(_), :change(_)]
  hub.suggest(1, 1, put(4, 7, "dog"))
  results = hub.take_results()
  expect results is Results { version: 11, answered: ["a", "b"], missing: [], .. }
  expect results.combined?.edits == [put(3, 6, "the"), put(7, 10, "dog")]
}

test "a helper that says hello after a rename hears only of the new name" {
  var hub = Hub.new(["a", "b"], 5s)
  hub.say_hello(0)
  hub.editor_opens("d", 1, "teh cat")
  hub.editor_says(:ask(Ask { id: 7, doc: "d", topic: "fix", span: span(4, 7) }))
  hub.editor_renames("d", "e")
  hub.say_hello(1)
  expect hub.take_for_helper(1) == [
    :open(Open { doc: "e", version: 2, text: "teh cat" }),
    :ask(Question { id: 1, doc: "e", topic: "fix", span: span(4, 7) }),
  ]
}

test "a renamed document's old name is closed, and free for another" {
  var hub = warned_hub()
  hub.editor_renames("d", "e")
  hub.discard_output()
  hub.warn(0, "d", each(1, 2), span(0, 3), "late")
  hub.request(7, "fix")
  hub.editor_opens("d", 10, "new")
  expect hub.take_summaries() == ["7 refused", "d v10"]
  expect hub.docs["e"].document.text == "teh cat"
  hub.type_in("e", 11, put(0, 0, "so "))
  expect hub.take_summaries() == ["e v11 typo@3-6 pet@7-10"]
}

test "a rename first closes the document that has the new name" {
  var hub = warned_hub()
  hub.editor_opens("e", 7, "dog")
  hub.warn(1, "e", 2, span(0, 3), "bark")
  hub.editor_says(:ask(Ask { id: 1, doc: "e", topic: "fix" }))
  hub.request(2, "fix")
  hub.discard_output()
  hub.editor_renames("d", "e")
  expect hub.take_summaries() == ["1 canceled", "e v10 typo@0-3 pet@4-7"]
  expect hub.take_for_helper(each(0, 1)) == [
    :cancel(Cancel { id: 1 }),
    :close(Close { doc: "e" }),
    :close(Close { doc: "d" }),
    :open(Open { doc: "e", version: 3, text: "teh cat" }),
  ]
  hub.editor_says(:close(Close { doc: "e" }))
  expect hub.take_summaries() == ["2 canceled"]
}

test "renaming a document to its own name sends nothing to anybody" {
  var hub = warned_hub()
  hub.request(7, "fix")
  hub.discard_output()
  hub.editor_renames("d", "d")
  expect hub.take_for_editor().is_empty() and hub.take_for_helper(each(0, 1)).is_empty()
  hub.type_in("d", 11, put(0, 0, "so "))
  expect hub.take_summaries() == ["d v11 typo@3-6 pet@7-10"]
}

// The new name decides which helpers cover it.

test "a helper loses a document that's renamed to a name that it doesn't cover" {
  var hub = warned_hub()
  hub.assign_a(["d"])
  hub.request(7, "fix")
  hub.discard_output()
  hub.editor_renames("d", "e")
  hub.type_in("e", 11, put(0, 0, "so "))
  expect hub.take_for_helper(0) == [:cancel(Cancel { id: 1 }), :close(Close { doc: "d" })]
  expect hub.take_summaries() == ["e v11 pet@7-10"]
  hub.suggest(0, 1, put(0, 3, "the"))
  hub.suggest(1, 1, put(4, 7, "dog"))
  expect hub.take_results() is Results { answered: ["b"], missing: [], suggestions: [_], .. }
}

test "if a rename takes a document from two helpers, the reply has neither one's answer" {
  var hub = warned_hub()
  for name in ["a", "b"] { hub.editor_says(:assign(Assign { name, docs: ["d"] })) }
  hub.request(7, "fix")
  hub.suggest(each(0, 1), 1, put(0, 3, "the"))
  hub.editor_renames("d", "e")
  expect hub.take_results() is Results { answered: [], missing: [], suggestions: [], .. }
}

test "a helper that gains a document by a rename gets its text, but not its waiting requests" {
  var hub = warned_hub()
  hub.assign_a(["e"])
  hub.request(7, "fix")
  hub.discard_output()
  hub.editor_renames("d", "e")
  expect hub.take_for_helper(0) == [:open(Open { doc: "e", version: 2, text: "teh cat" })]
  hub.warn(0, "e", 2, span(0, 3), "new")
  expect hub.take_summaries() == ["e v10 new@0-3 pet@4-7"]
  hub.suggest(1, 1, put(4, 7, "dog"))
  expect hub.take_results() is Results { answered: ["b"], missing: [], .. }
}

// A rename that fails closes the document that it would replace, and no other.

// "d" is "keep this", and "e" is "teh cat" at version 2, with request 7 waiting.
fn hub_with_name_in_use() -> Hub {
  var hub = Hub.new(["a"], 1s)
  hub.say_hello(0)
  hub.editor_opens("d", 1, "keep this")
  hub.editor_opens("e", 2, "teh cat")
  hub.editor_says(:ask(Ask { id: 7, doc: "e", topic: "fix" }))
  hub.discard_output()
  hub
}

test "a rename of a document that a bad change has closed closes the one that it would replace" {
  var hub = hub_with_name_in_use()
  hub.hear_editor(
    `{"type":"change","doc":"d","version":2,"span":{"start":0,"end":0},"text":"\ud83d"}`
  )
  hub.editor_renames("d", "e")
  hub.editor_says(:ask(Ask { id: 8, doc: "e", topic: "fix" }))
  expect hub.take_for_editor() is [
    :error(Complaint { doc: some("d"), .. }),
    :error(Complaint { doc: some("e"), .. }),
    :reply(Reply { id: :valid(7), status: :canceled, .. }),
    :reply(Reply { id: :valid(8), status: :refused, .. }),
  ]
  expect hub.take_for_helper(0)
    == [:close(Close { doc: "d" }), :cancel(Cancel { id: 1 }), :close(Close { doc: "e" })]
}

test "a rename that fails closes just the document that it would replace" {
  var hub = hub_with_name_in_use()
  members = each(
    `"doc":3,"to":"e"`,
    `"doc":"x","to":"e"`,
    `"doc":"x","to":"e","id":5`,
    `"doc":"\ud800","to":"e"`,
    `"doc":"d","doc":"d","to":"e","id":5`,
    `"to":"e"`,
  )
  hub.hear_editor(`{"type":"rename",` + members + "}")
  expect hub.take_for_editor() is [
    :error(Complaint { doc: some("e"), .. }),
    :reply(Reply { id: :valid(7), status: :canceled, .. }),
  ]
  expect hub.take_for_helper(0) == [:cancel(Cancel { id: 1 }), :close(Close { doc: "e" })]
  hub.type_in("d", 2, put(0, 0, "so "))
  expect hub.take_summaries() == ["d v2"]
}

test "any other rename that fails gets just an error, and changes nothing" {
  var hub = warned_hub()
  members = each(
    `"doc":"x","to":"y"`,
    `"doc":"x","to":"x"`,
    `"doc":"x","to":"y","id":5`,
    `"doc":"d","to":3`,
    `"doc":"d","to":null`,
    `"doc":"d","to":"\ud800"`,
    `"doc":"d","to":"e","to":"f"`,
    `"doc":"d","id":5`,
    `"to":"y"`,
  )
  hub.hear_editor(`{"type":"rename",` + members + "}")
  expect hub.take_for_editor() is [:error(Complaint { doc: none, .. })]
  expect hub.take_for_helper(each(0, 1)).is_empty()
  hub.type_in("d", 11, put(0, 0, "so "))
  expect hub.take_summaries() == ["d v11 typo@3-6 pet@7-10"]
}

import /src/messages { Hello, Question, Results }
import /src/samples { put, span }

// A helper that comes back gets the current text of the documents that it covers.

test "a restarted helper gets the current text, and its warnings last until it sends new ones" {
  var hub = ready_hub()
  hub.warn(0, "d", 1, span(0, 3), "typo")
  hub.type_in("d", 11, put(7, 7, "s"))
  hub.helper_ended(0, "crashed")
  hub.type_in("d", 12, put(0, 0, "o "))
  hub.helper_started(0)
  _ = hub.take_for_editor()
  hub.type_in("d", 13, put(0, 0, "s"))
  expect hub.take_summaries() == ["d v13 typo@3-6"]
  hub.helper_says(0, :hello(Hello {}))
  expect hub.take_for_helper(0) == [:open(Open { doc: "d", version: 4, text: "so teh cats" })]
}

test "a restarted helper has to say hello first, and is asked only its new topics" {
  var hub = Hub.new(["a"], 1s)
  hub.say_hello(0)
  hub.editor_opens("d", 1, "teh cat")
  hub.helper_ended(0, "crashed")
  hub.helper_started(0)
  hub.discard_output()
  hub.warn(0, "d", 1, span(0, 3), "typo")
  expect hub.take_for_editor() is [:helper(HelperNews { name: "a", event: :garbled, .. })]
  hub.helper_says(0, :hello(Hello { topics: ["hover"] }))
  expect hub.take_for_editor() == [:helper(HelperNews { name: "a", event: :ready })]
  expect hub.take_for_helper(0) == [:open(Open { doc: "d", version: 1, text: "teh cat" })]
  hub.request(7, "fix")
  expect hub.take_results() is Results { answered: [], missing: [], .. }
  expect hub.take_for_helper(0).is_empty()
  hub.request(8, "hover")
  expect hub.take_for_helper(0) is [:ask(Question { topic: "hover", .. })]
}

test "a helper's list lasts through its restarts" {
  var hub = divided_hub()
  hub.say_hello(0)
  hub.helper_ended(0, "crashed")
  hub.helper_started(0)
  hub.say_hello(0)
  expect hub.take_for_helper(0) is [:open(Open { doc: "e", .. })]
  hub.assign_a(["d"])
  expect hub.take_for_helper(0) is [:close(Close { doc: "e" }), :open(Open { doc: "d", .. })]
  hub.helper_ended(0, "crashed")
  hub.helper_started(0)
  hub.say_hello(0)
  expect hub.take_for_helper(0) is [:open(Open { doc: "d", .. })]
}

test "a helper's versions carry on through a rename and a restart" {
  var hub = Hub.new(["a"], 1s)
  hub.say_hello(0)
  hub.editor_opens("d", 1, "teh cat")
  hub.discard_output()
  for version in 2..=3 { hub.type_in("d", version, put(0, 0, "x")) }
  hub.editor_opens("e", 1, "")
  hub.editor_renames("d", "f")
  hub.type_in("f", 4, put(0, 2, ""))
  expect hub.take_for_helper(0) == [
    :change(Change { doc: "d", version: 2, span: span(0, 0), text: "x" }),
    :change(Change { doc: "d", version: 3, span: span(0, 0), text: "x" }),
    :open(Open { doc: "e", version: 4, text: "" }),
    :close(Close { doc: "d" }),
    :open(Open { doc: "f", version: 5, text: "xxteh cat" }),
    :change(Change { doc: "f", version: 6, span: span(0, 2), text: "" }),
  ]
  hub.helper_ended(0, "crashed")
  hub.helper_started(0)
  hub.say_hello(0)
  expect hub.take_for_helper(0) == [
    :open(Open { doc: "e", version: 4, text: "" }),
    :open(Open { doc: "f", version: 6, text: "teh cat" }),
  ]
  hub.discard_output()
  for version in [3, 7] {
    hub.warn(0, "f", version, span(2, 5), "typo")
    expect hub.take_summaries() == []
  }

  hub.warn(0, "f", 5, span(2, 5), "typo")

  expect hub.take_summaries() == ["f v4 typo@0-3"]
}

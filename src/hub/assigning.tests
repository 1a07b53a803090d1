import /src/messages { AllWarnings, Question, Results }
import /src/samples { put, span }
import /src/suggestions { Offer }
import /src/warnings { MergedWarning, Warning }

const a_is_assigned: ToEditor = :helper(HelperNews { name: "a", event: :assigned })

// A helper hears only of the documents that it covers.

test "a helper is sent nothing about a document that it doesn't cover" {
  var hub = divided_hub()
  hub.request(7, "fix")
  hub.say_hello(0)
  hub.type_in("d", 2, put(0, 0, "so "))
  hub.request(8, "fix")
  hub.editor_says(:cancel(Cancel { id: 8 }))
  hub.editor_opens("d", 3, "secret")
  hub.editor_says(:close(Close { doc: "d" }))
  expect hub.take_for_helper(0) == [:open(Open { doc: "e", version: 2, text: "teh cat" })]
}

test "an invalid assign gets just an error, and changes nothing" {
  var hub = ready_hub()
  members = each(
    `"name":"c","docs":[]`,
    `"name":"c","docs":[],"id":5`,
    `"name":"a","docs":["e",""]`,
    `"name":"a","docs":["!"]`,
    `"name":"a","docs":["\ud800"]`,
    `"name":"a","docs":null`,
    `"name":"a","docs":"e"`,
    `"name":"a","doc":"d"`,
    `"name":"a","id":5`,
  )
  hub.hear_editor(`{"type":"assign",` + members + "}")
  expect hub.take_for_editor() is [:error(Complaint { doc: none, .. })]
  hub.type_in("d", 11, put(0, 0, "x"))
  expect hub.take_for_helper(0) is [:change(_)]
}

// Losing a document.

test "a helper's warnings stay if it keeps their document, and go if it loses it" {
  var hub = ready_hub()
  typo = Warning { span: span(0, 3), message: "typo", severity: :hint }
  from_a: List<Warning> = [
    Warning { ..typo, severity: :error },
    Warning { span: span(4, 7), message: "pet" },
  ]
  hub.warn_of_all(0, "d", 1, from_a)
  hub.warn_of_all(1, "d", 1, [typo])
  hub.assign_a(["d"])
  expect hub.take_for_helper(0).is_empty()
  expect hub.take_for_editor() is [news, :warnings(all)]
    and news == a_is_assigned
    and all.warnings.map(w => "{w.message} {w.severity} {w.from.join("+")}")
      == ["typo error a+b", "pet warning a"]

  hub.assign_a([])
  expect hub.take_for_helper(0) == [:close(Close { doc: "d" })]
  left = MergedWarning { span: span(0, 3), message: "typo", severity: :hint, from: ["b"] }
  expect hub.take_for_editor()
    == [a_is_assigned, :warnings(AllWarnings { doc: "d", version: 10, warnings: [left] })]
  hub.warn_of_all(0, "d", 1, from_a)
  expect hub.take_for_editor().is_empty() and hub.take_for_helper(1).is_empty()
}

test "a helper that's down loses its warnings with their document" {
  var hub = ready_hub()
  hub.warn(0, "d", 1, span(0, 3), "typo")
  hub.helper_ended(0, "crashed")
  hub.discard_output()
  hub.assign_a([])
  expect hub.take_for_editor() is [_, :warnings(AllWarnings { warnings: [], .. })]
  expect hub.take_for_helper(0).is_empty()
}

test "a helper leaves the requests on a document that it loses, and takes its answer with it" {
  var hub = ready_hub()
  hub.request(7, "fix")
  hub.discard_output()
  if each(true, false) {
    hub.suggest(0, 1, put(0, 3, "the"))
    hub.assign_a([])
    expect hub.take_for_editor() is [_, :warnings(_)] and hub.take_for_helper(0) is [:close(_)]
    hub.suggest(1, 1, put(0, 3, "ten"))
  } else {
    hub.suggest(1, 1, put(0, 3, "ten"))
    hub.assign_a([])
    expect hub.take_for_helper(0) == [:cancel(Cancel { id: 1 }), :close(Close { doc: "d" })]
  }

  results = hub.take_results()
  expect results is Results { answered: ["b"], missing: [], .. } and results.combined?.used == [0]
  expect results.suggestions == [Offer { title: "ten", edits: [put(0, 3, "ten")], from: ["b"] }]
}

test "a reply that's already made isn't revised by an assign" {
  var hub = ready_hub()
  hub.request(7, "hover")
  hub.suggest(0, 1, put(0, 3, "the"))
  hub.assign_a([])
  expect hub.take_results() is Results { answered: ["a"], suggestions: [_], .. }
}

// Gaining a document.

test "a helper that gains a document gets its text, but only later questions" {
  var hub = divided_hub()
  hub.say_hello(0)
  hub.type_in("d", 2, put(0, 0, "so "))
  hub.request(7, "fix")
  hub.discard_output()
  hub.assign_a(["**"])
  expect hub.take_for_editor() == [a_is_assigned]
  expect hub.take_for_helper(0) == [:open(Open { doc: "d", version: 2, text: "so teh cat" })]
  hub.suggest(1, 1, put(3, 6, "ten"))
  expect hub.take_results() is Results { answered: ["b"], missing: [], .. }
  hub.request(8, "fix")
  expect hub.take_for_helper(each(0, 1)) == [:ask(Question { id: 2, doc: "d", topic: "fix" })]
}

test "a helper that gets a document back doesn't get its old work back" {
  var hub = ready_hub()
  hub.request(7, "fix")
  hub.assign_a([])
  hub.type_in("d", 11, put(0, 0, "so "))
  hub.assign_a(["d"])
  expect hub.take_for_helper(0)
    is [:ask(_), :cancel(_), :close(_), :open(Open { version: 2, text: "so teh cat", .. })]
  hub.suggest(0, 1, put(0, 3, "the"))
  hub.warn(0, "d", 1, span(0, 3), "old")
  expect hub.take_for_editor()
    is [:helper(_), :helper(_), :warnings(AllWarnings { warnings: [], .. })]
  hub.helper_says(1, :answer(HelperAnswer { id: 1 }))
  expect hub.take_results() is Results { answered: ["b"], missing: [], suggestions: [], .. }
  hub.warn(0, "d", 2, span(3, 6), "new")
  expect hub.take_summaries() == ["d v11 new@3-6"]
}

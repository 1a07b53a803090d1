import /src/messages { Results }
import /src/samples { put }

// A request waits until its deadline, and no longer. hangs.tests checks which helpers are hung.

test "the deadline ends the wait, and an answer after it is ignored" {
  var hub = ready_hub()
  hub.request(7, "fix")
  hub.discard_output()
  hub.suggest(0, 1, put(0, 3, "the"))
  hub.wait(999ms)
  expect hub.take_replies().is_empty()
  hub.wait(1ms)
  expect hub.take_results() is Results { answered: ["a"], missing: ["b"], suggestions: [_], .. }
  expect hub.take_for_helper(0).is_empty()
  expect hub.take_for_helper(1) == [:cancel(Cancel { id: 1 })]
  hub.suggest(1, 1, put(0, 3, "the"))
  expect hub.take_replies().is_empty() and not hub.has_waiting_requests()
}

test "a request keeps its deadline through renames" {
  var hub = warned_hub()
  hub.request(7, "fix")
  hub.suggest(0, 1, put(0, 3, "the"))
  hub.wait(600ms)
  hub.editor_renames("d", "e")
  hub.editor_renames("e", "f")
  hub.wait(399ms)
  expect hub.take_replies().is_empty()
  hub.wait(1ms)
  expect hub.take_results() is Results { answered: ["a"], missing: ["b"], suggestions: [_], .. }
}

import /src/messages { Hello, Question, Results }
import /src/samples { put }
import /src/suggestions { Offer }

// Which helpers are asked, and waited for.

test "a question goes only to the helpers that know its topic" {
  var hub = ready_hub()
  hub.request(7, "hover")
  expect hub.take_for_helper(0) == [:ask(Question { id: 1, doc: "d", topic: "hover" })]
  expect hub.take_for_helper(1).is_empty()
  hub.helper_says(0, :answer(HelperAnswer { id: 1 }))
  expect hub.take_results().answered == ["a"]
  hub.request(8, "weather")
  expect hub.take_results() is Results { answered: [], missing: [], .. }
}

test "a request leaves out a helper that doesn't cover its document, whatever state that's in" {
  var hub = divided_hub()
  match each(helpers.State.all) {
    :starting => {}
    :ready => hub.say_hello(0)
    :down => hub.helper_ended(0, "crashed")
  }

  hub.request(7, "fix")
  hub.suggest(1, 1, put(0, 3, "ten"))
  expect hub.take_results() is Results { answered: ["b"], missing: [], .. }
  hub.request(8, "fix")
  hub.wait(5s)
  expect hub.take_results() is Results { answered: [], missing: ["b"], .. }
  expect hub.helpers[0].misses is none
}

test "a helper that's starting is asked once it has the text" {
  var hub = Hub.new(["a", "b"], 1s)
  hub.editor_opens("d", 10, "teh")
  hub.request(7, "fix")
  hub.type_in("d", 11, put(0, 0, "so "))
  hub.helper_says(0, :hello(Hello { topics: ["fix"] }))
  expect hub.take_for_helper(0) is [:open(Open { text: "so teh", .. }), :ask(_)]
  hub.suggest(0, 1, put(3, 6, "the"))
  expect hub.take_replies().is_empty()
  hub.helper_says(1, :hello(Hello {}))
  results = hub.take_results()
  expect results.missing.is_empty() and results.combined?.edits == [put(3, 6, "the")]
}

test "no request waits for a helper that's down, but an answer outlives its helper" {
  var hub = ready_hub()
  hub.request(7, "fix")
  hub.suggest(0, 1, put(0, 3, "the"))
  for helper in 0..2 { hub.helper_ended(helper, "crashed") }
  expect hub.take_results() is Results { answered: ["a"], missing: ["b"], .. }
  hub.request(8, "hover")
  expect hub.take_results() is Results { answered: [], missing: ["a"], .. }
}

// Which answers and fixes are used.

test "a fix that goes stale while another helper is thinking is dropped" {
  var hub = ready_hub()
  hub.request(7, "fix")
  hub.suggest(0, 1, put(0, 3, "the"))
  hub.type_in("d", 11, put(2, 2, "c"))
  hub.suggest(1, 1, put(4, 7, "dog"))
  results = hub.take_results()
  expect results.version == 11
  expect results.suggestions == [Offer { title: "dog", edits: [put(5, 8, "dog")], from: ["b"] }]
}

test "the answer to a canceled request isn't taken for a new one with its id" {
  var hub = ready_hub()
  hub.request(7, "hover")
  hub.editor_says(:cancel(Cancel { id: 7 }))
  hub.request(7, "hover")
  hub.suggest(0, 1, put(0, 3, "old"))
  expect hub.take_replies() is [Reply { id: :valid(7), status: :canceled, .. }]
  hub.suggest(0, 2, put(0, 3, "new"))
  expect hub.take_results().suggestions is [Offer { title: "new", .. }]
}

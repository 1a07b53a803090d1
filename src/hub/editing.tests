import /src/samples { put, span }

// Each change reaches the helpers.

test "every helper hears of every change" {
  var hub = ready_hub()
  hub.type_in("d", 11, put(0, 0, "x"))
  hub.editor_says(:close(Close { doc: "d" }))
  expect hub.take_for_helper(each(0, 1)) == [
    :change(Change { doc: "d", version: 2, span: span(0, 0), text: "x" }),
    :close(Close { doc: "d" }),
  ]
  expect hub.take_for_editor().is_empty()
}

// A document that's closed has no requests, changes or warnings.

test "closing a document, or opening it again, cancels its requests" {
  var hub = ready_hub()
  hub.request(7, "fix")
  hub.editor_says(each(:close(Close { doc: "d" }), :open(Open { doc: "d", version: 1, text: "" })))
  expect hub.take_replies() is [Reply { id: :valid(7), status: :canceled, .. }]
}

test "after a close, a change gets an error and late warnings are ignored" {
  var hub = ready_hub()
  hub.editor_says(:close(Close { doc: "d" }))
  hub.warn(0, "d", 1, span(0, 3), "typo")
  hub.type_in("d", 11, put(0, 0, "x"))
  expect hub.take_for_editor()
    == [:error(Complaint { doc: "d", reason: "the document isn't open" })]
}

test "a change that can't be applied closes its document" {
  var hub = ready_hub()
  match each(0..3) {
    0 => hub.type_in("d", 12, put(0, 0, "a version was skipped"))
    1 => hub.type_in("d", 11, put(7, 8, "past the end"))
    else => hub.hear_editor(`{"type":"change","doc":"d"}`)
  }

  expect hub.take_for_editor() is [:error(Complaint { doc: some("d"), .. })]
  expect hub.take_for_helper(0) == [:close(Close { doc: "d" })]
}

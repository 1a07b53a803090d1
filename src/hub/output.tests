import /src/samples { put, span }

// When the editor gets a list of warnings.

test "a helper's line brings no list if the editor has just that one" {
  var hub = ready_hub()
  hub.warn(0, "d", 1, span(0, 3), "typo")
  expect hub.take_summaries() == ["d v10 typo@0-3"]
  hub.warn(0, "d", 1, span(0, 3), "typo")
  expect hub.take_summaries() == []
  hub.type_in("d", 11, put(7, 7, "s"))
  expect hub.take_summaries() == ["d v11 typo@0-3"]
  hub.warn(0, "d", 2, span(0, 3), "typo")
  expect hub.take_summaries() == []
  hub.hear_helper(0, `{"type":"warnings","doc":"d","version":2,"warnings":null}`)
  expect hub.take_summaries() == ["d v11"]
}

test "the editor's own messages bring a fresh list, even if it has just that one" {
  var hub = ready_hub()
  match each(0..4) {
    0 => hub.editor_opens("d", 10, "teh cat")
    1 => hub.assign_a([])
    2 => for (doc, to) in [("d", "e"), ("e", "d")] { hub.editor_renames(doc, to) }
    else => {
      hub.editor_opens("e", 10, "dog")
      _ = hub.take_for_editor()
      hub.editor_renames("e", "d")
    }
  }

  expect hub.take_summaries().last() == "d v10"
}

test "a list that's due when its document is renamed is sent only under the new name" {
  var hub = warned_hub()
  hub.type_in("d", 11, put(0, 0, "so "))
  hub.editor_renames("d", "e")
  expect hub.take_summaries() == ["e v11 typo@3-6 pet@7-10"]
}

import /src/samples { put, span }
import /src/warnings { Warning }

// A warning is shown on the text that it was about.

test "late warnings are moved, merged and sent once, with the editor's version" {
  var hub = ready_hub()
  hub.warn(0, "d", 1, span(0, 3), "typo")
  hub.type_in("d", 11, put(0, 0, "so "))
  hub.type_in("d", 12, put(7, 7, "big "))
  hub.warn(1, "d", 1, span(4, 7), "animal")
  expect hub.take_summaries() == ["d v12 typo@3-6 animal@11-14"]
}

test "a warning that cuts a character in two isn't shown to an editor that's behind" {
  var hub = ready_hub()
  hub.editor_opens("d", 1, "éab")
  found: List<Warning> = [
    Warning { span: span(1, 3), message: "cut" },
    Warning { span: span(3, 4), message: "whole" },
  ]
  hub.warn_of_all(0, "d", 2, found)
  hub.type_in("d", 2, put(0, 2, ""))
  expect hub.take_summaries() == ["d v2 whole@1-2"]
}

test "a renamed document's warnings follow its text until they're replaced" {
  var hub = warned_hub()
  hub.editor_renames("d", "e")
  expect hub.take_for_helper(each(0, 1))
    == [:close(Close { doc: "d" }), :open(Open { doc: "e", version: 2, text: "teh cat" })]
  expect hub.take_summaries() == ["e v10 typo@0-3 pet@4-7"]
  hub.type_in("e", 11, put(0, 0, "so "))
  expect hub.take_summaries() == ["e v11 typo@3-6 pet@7-10"]
  hub.warn_of_all(0, "e", 2, [])
  expect hub.take_summaries() == ["e v11 pet@7-10"]
  hub.warn(0, "e", 2, span(0, 3), "teh")
  hub.warn(1, "e", 3, span(0, 3), "so")
  expect hub.take_summaries() == ["e v11 so@0-3 teh@3-6"]
}

test "the largest versions work, from the editor and from a helper" {
  largest = 1 << 56
  var hub = ready_hub()
  hub.editor_opens("d", largest - 1, "teh cat")
  hub.type_in("d", largest, put(0, 0, "so "))
  expect hub.take_for_helper(0).last() is some(:change(Change { version: 3, .. }))
  hub.warn(0, "d", 2, span(0, 3), "typo")
  hub.warn(0, "d", largest, span(0, 3), "unknown")
  expect hub.take_summaries() == ["d v{largest} typo@3-6"]
}

// Which warnings are ignored.

test "warnings from before a document was opened again are ignored" {
  var hub = ready_hub()
  hub.type_in("d", 11, put(0, 0, "x"))
  hub.editor_opens("d", 10, "the dog")
  hub.warn(0, "d", each(1, 2), span(0, 3), "typo")
  expect hub.take_summaries() == ["d v10"]
}

test "late warnings on a document that a rename replaced don't land on the renamed one" {
  var hub = warned_hub()
  hub.editor_opens("e", 10, "dog")
  for doc in ["d", "e"] { hub.type_in(doc, 11, put(0, 0, "so ")) }
  hub.editor_renames("d", "e")  // Both have had the stamp 2.
  hub.warn(1, "e", each(0..=3), span(0, 3), "bark")
  expect hub.take_summaries() == ["e v11 typo@3-6 pet@7-10"]
}

test "late warnings are ignored even if their document has its old name back" {
  var hub = warned_hub()
  hub.editor_renames("d", "e")
  hub.editor_renames("e", "d")
  hub.warn(0, "d", 1, span(0, 3), "late")
  expect hub.take_summaries() == ["d v10 typo@0-3 pet@4-7"]
}

test "warnings on a document that their helper doesn't cover are silently ignored" {
  var hub = divided_hub()
  hub.say_hello(0)
  hub.discard_output()
  hub.warn(0, "d", 1, span(0, 3), "guess")
  expect hub.take_for_editor().is_empty()
  hub.warn(1, "d", 1, span(4, 7), "pet")
  expect hub.take_summaries() == ["d v1 pet@4-7"]
}

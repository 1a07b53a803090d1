import ./messages { Hello }
import ./samples { span }
import ./warnings { Warning }

fn Hub.editor_says(edit self, message: FromEditor) { @hear_editor(json.encode(message)) }

fn Hub.helper_says(edit self, helper: Size, message: FromHelper) {
  @hear_helper(helper, json.encode(message))
}

fn Hub.type_in(edit self, version: Size, start: Size, end: Size, text: Str) {
  @editor_says(:change(Change { doc: "d", version, span: span(start, end), text }))
}

fn Hub.warn(edit self, helper: Size, version: Size, start: Size, end: Size, message: Str) {
  found: List<Warning> = [Warning { span: span(start, end), message }]
  @helper_says(helper, :warnings(Findings { doc: "d", version, warnings: found }))
}

fn Hub.discard_output(edit self) {
  _ = @take_for_editor()
  for helper in 0..@helpers.size { _ = @take_for_helper(helper) }
}

// Two ready helpers, and the document "d" at the editor's version 10, which is revision 1.
fn ready_hub() -> Hub {
  var hub = Hub.new(["a", "b"])
  hub.helper_says(0, :hello(Hello { topics: ["fix", "hover"] }))
  hub.helper_says(1, :hello(Hello { topics: ["fix"] }))
  hub.editor_says(:open(Open { doc: "d", version: 10, text: "teh cat" }))
  hub.discard_output()
  hub
}

fn Hub.take_warnings(edit self) -> Text {
  [:warnings(all)] = @take_for_editor() else panic("expected just warnings")
  "v{all.version}" + all.warnings.map(w => " {w.message}@{w.span.start}-{w.span.end}").join("")
}

test "every helper hears of every change" {
  var hub = ready_hub()
  hub.type_in(11, 0, 0, "x")
  hub.editor_says(:close(Close { doc: "d" }))
  expect hub.take_for_helper(each(0, 1)) == [
    :change(Change { doc: "d", version: 2, span: span(0, 0), text: "x" }),
    :close(Close { doc: "d" }),
  ]
  expect hub.take_for_editor().is_empty()
}

test "late warnings are moved, merged and sent once, with the editor's version" {
  var hub = ready_hub()
  hub.warn(0, 1, 0, 3, "typo")
  hub.type_in(11, 0, 0, "so ")
  hub.type_in(12, 7, 7, "big ")
  hub.warn(1, 1, 4, 7, "animal")
  expect hub.take_warnings() == "v12 typo@3-6 animal@11-14"
}

test "warnings from before a document was opened again are ignored" {
  var hub = ready_hub()
  hub.type_in(11, 0, 0, "x")
  hub.editor_says(:open(Open { doc: "d", version: 10, text: "the dog" }))
  hub.warn(0, each(1, 2), 0, 3, "typo")
  expect hub.take_warnings() == "v10"
}

test "a restarted helper gets the current text, and its warnings last until it sends new ones" {
  var hub = ready_hub()
  hub.warn(0, 1, 0, 3, "typo")
  hub.type_in(11, 7, 7, "s")
  hub.helper_ended(0, "crashed")
  hub.type_in(12, 0, 0, "o ")
  hub.helper_started(0)
  _ = hub.take_for_editor()
  hub.type_in(13, 0, 0, "s")
  expect hub.take_warnings() == "v13 typo@3-6"
  hub.helper_says(0, :hello(Hello {}))
  expect hub.take_for_helper(0) == [:open(Open { doc: "d", version: 4, text: "so teh cats" })]
}

test "a change that can't be applied closes its document" {
  var hub = ready_hub()
  match each(0..3) {
    0 => hub.type_in(12, 0, 0, "a version was skipped")
    1 => hub.type_in(11, 7, 8, "past the end")
    else => hub.hear_editor(`{"type":"change","doc":"d"}`)
  }

  expect hub.take_for_editor() is [:error(Complaint { doc: some("d"), .. })]
  expect hub.take_for_helper(0) == [:close(Close { doc: "d" })]
}

test "a helper's nonsense is reported once in each run" {
  var hub = ready_hub()
  for line in ["", "Segmentation fault", `{"type":"hello"}`] { hub.hear_helper(0, line) }
  expect hub.take_for_editor() is [:helper(HelperNews { name: "a", event: :garbled, .. })]
  expect hub.take_for_helper(0).is_empty()
}

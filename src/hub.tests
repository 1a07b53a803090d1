// What the hub's tests share. The tests are in hub/, each beside the part whose rule it checks.
import json
import ./coverage { Pattern }
import ./messages { FromHelper, Hello, Rename, Reply, Results, WarningList }
import ./samples { put, span }
import ./spans { Span }
import ./suggestions { Suggestion }
import ./warnings { Warning }

// Two ready helpers, and the document "d" at the editor's version 10, which has the stamp 1.
fn ready_hub() -> Hub {
  var hub = Hub.new(["a", "b"], 1s)
  hub.helper_says(0, :hello(Hello { topics: ["fix", "hover"] }))
  hub.helper_says(1, :hello(Hello { topics: ["fix"] }))
  hub.editor_opens("d", 10, "teh cat")
  hub.discard_output()
  hub
}

// A ready hub in which each helper has a warning on "d".
fn warned_hub() -> Hub {
  var hub = ready_hub()
  hub.warn(0, "d", 1, span(0, 3), "typo")
  hub.warn(1, "d", 1, span(4, 7), "pet")
  hub.discard_output()
  hub
}

// Helper a has `--docs a=e` and is starting, and b is ready. "d" has the stamp 1, and "e" has 2.
fn divided_hub() -> Hub {
  var hub = Hub.new(["a", "b"], 5s, Map.of_pairs([("a", Coverage.new(["e"]))]))
  hub.say_hello(1)
  for doc in ["d", "e"] { hub.editor_opens(doc, 1, "teh cat") }

  hub.discard_output()
  hub
}

fn Hub.editor_says(edit self, message: FromEditor) { @hear_editor(json.encode(message)) }

fn Hub.editor_opens(edit self, doc: Str, version: Size, text: Str) {
  @editor_says(:open(Open { doc, version, text }))
}

fn Hub.type_in(edit self, doc: Str, version: Size, change: Edit) {
  @editor_says(:change(Change { doc, version, span: change.span, text: change.text }))
}

fn Hub.request(edit self, id: Int, topic: Str) {
  @editor_says(:ask(Ask { id, doc: "d", topic, combine: true }))
}

fn Hub.editor_renames(edit self, doc: Str, to: Str) { @editor_says(:rename(Rename { doc, to })) }

fn Hub.assign_a(edit self, docs: [Pattern]) { @editor_says(:assign(Assign { name: "a", docs })) }

fn Hub.helper_says(edit self, helper: Size, message: FromHelper) {
  @hear_helper(helper, json.encode(message))
}

fn Hub.say_hello(edit self, helper: Size) {
  @helper_says(helper, :hello(Hello { topics: ["fix"] }))
}

fn Hub.warn_of_all(edit self, helper: Size, doc: Str, stamp: Stamp, take found: List<Warning>) {
  posted = HelperWarnings { doc, version: stamp, warnings: WarningList(found) }
  @helper_says(helper, :warnings(posted))
}

fn Hub.warn(edit self, helper: Size, doc: Str, stamp: Stamp, place: Span, message: Str) {
  @warn_of_all(helper, doc, stamp, [Warning { span: place, message }])
}

fn Hub.suggest(edit self, helper: Size, ticket: Int, change: Edit) {
  fix = Suggestion { title: change.text, edits: [change] }
  @helper_says(helper, :answer(HelperAnswer { id: ticket, suggestions: [fix] }))
}

// No helper may be taken for hung.
fn Hub.wait(edit self, time: Duration) {
  @note_wait(time)
  expect @expire().is_empty()
}

fn Hub.discard_output(edit self) {
  _ = @take_for_editor()
  for helper in 0..@helpers.size { _ = @take_for_helper(helper) }
}

// What the editor gets, in short.
fn Hub.take_summaries(edit self) -> List<Text> {
  @take_for_editor().map(message => match message {
    :warnings(all) => "{all.doc} v{all.version}"
      + all.warnings.map(w => " {w.message}@{w.span.start}-{w.span.end}").join("")
    :reply(reply) => "{json.encode(reply.id)} {reply.status}"
    :helper(_) | :error(_) => json.encode(message)
  })
}

fn Hub.take_replies(edit self) -> List<Reply> {
  @take_for_editor().filter_map(message => if message is :reply(reply) { reply } else { none })
}

fn Hub.take_results(edit self) -> Results {
  [reply] = @take_replies() else panic("expected one reply")
  reply.result else panic("expected a result")
}

import exec { FakeExec, FakeStreams, Script, ScriptStep, Scripts }
import json
import ./messages { FromEditor, Open }

with Exec, Scripts = FakeExec.new(), Net = FakeStreams.new()

const hello: Text = `{"type":"hello"}` + "\n"

type Rig { advisers: Hub, supervisor: Supervisor }

fn Rig.new(script: Script) -> Rig {
  Exec.register("lint", script)
  command = HelperCommand { name: "a", program: "lint", arguments: ["-q"] }
  Rig { advisers: Hub.new(["a"], 1s), supervisor: Supervisor.new([command]) }
}

// Returns what the editor was told of the helper.
fn Rig.run_for(edit self, time: Duration) -> List<Text> {
  end = Clock.monotonic() + time
  while Clock.monotonic() < end {
    @supervisor.start_due(edit @advisers)
    @supervisor.send_all(edit @advisers)
    start = Clock.monotonic()
    longest = min(@supervisor.time_until_start(), end - start)
    limit = min(longest, @supervisor.time_left() else forever)
    tasks.limit_waits(limit, () => @supervisor.wait())
    @supervisor.count_down(Clock.monotonic() - start)
    @supervisor.deliver(edit @advisers)
  }

  @advisers.take_for_editor().filter_map(message => {
    if message is :helper(news) { news.reason else "{news.event}" } else { none }
  })
}

fn Rig.open_large(edit self, doc: Str) {
  open = FromEditor.open(Open { doc, version: 0, text: "x".repeat(max_unread_bytes) })
  @advisers.hear_editor(json.encode(open))
  @supervisor.send_all(edit @advisers)
}

test "a helper that keeps crashing is restarted more and more slowly, but never given up on" {
  var rig = Rig.new(Script { code: 3 })
  expect rig.run_for(1s) == List.filled(4, "it exited with code 3")  // At 0, 0.1, 0.3 and 0.7 s.
  expect Exec.calls[0] == ["lint", "-q"]
  _ = rig.run_for(1m)
  expect rig.run_for(1m).size == 6
}

test "a helper that ran steadily is restarted promptly" {
  for _ in 0..6 { Exec.register_once("lint", Script { code: 1 }) }
  var rig = Rig.new(Script { steps: [:stdout(hello), :sleep(20s)] })
  _ = rig.run_for(26s)  // Its seventh run began at 6.3 s.
  expect rig.run_for(500ms) == ["it exited with code 0", "ready"]
}

test "a program that can't be run is reported" {
  var rig = Rig.new(Script { runnable: false })
  expect rig.run_for(50ms) == ["its program can't be run"]
}

test "half a line from one run isn't joined to the next run's" {
  Exec.register_once("lint", Script { steps: [:stdout(`{"type":"he`)] })
  var rig = Rig.new(Script { steps: [:stdout(hello), :read_to_end] })
  expect rig.run_for(1s) is [_, "it exited with code 0", "ready"]
}

test "a helper that stops reading is restarted" {
  var rig = Rig.new(Script { steps: [:stdout(hello), :sleep(1h)] })
  _ = rig.run_for(1s)
  for doc in ["one", "two", "three"] { rig.open_large(doc) }
  expect rig.run_for(29s).is_empty()
  expect rig.run_for(3s) == ["it stopped reading its input", "ready"]
}

test "a helper that catches up gets every line, in order" {
  var rig = Rig.new(Script { steps: [:stdout(hello), :sleep(20s), :read_to_end] })
  _ = rig.run_for(1s)
  for doc in ["one", "two", "three"] { rig.open_large(doc) }
  expect rig.run_for(2m).is_empty()
  rig.supervisor.shut_down()
  docs = Exec.stdin_of(0).lines().map(line => json.parse(line).at("doc").text())
  expect docs == ["one", "two", "three"]
}

fn Rig.open_small(edit self, doc: Str) {
  @advisers.hear_editor(json.encode(FromEditor.open(Open { doc, version: 0, text: "" })))
}

test "a helper that takes a while over the open documents isn't restarted for one more message" {
  var rig = Rig.new(Script { steps: [:stdout(hello), :sleep(40s), :read_to_end] })
  for doc in ["one", "two"] { rig.open_large(doc) }
  expect rig.run_for(1s) == ["ready"]
  rig.open_small("three")
  expect rig.run_for(2m) == []
}

// A restart sends every document again, so one that they caused would never be the last.
test "however much is open and however slow a helper is, it gets to read it all" {
  (large_count, pause) = (each(1, 3), each(5s, 20s, 90s))
  is_open_before_hello = each(true, false)
  var steps: List<ScriptStep> = [:stdout(hello)]
  for _ in 0..large_count { steps.extend([:sleep(pause), :read_until("\n")]) }
  var rig = Rig.new(Script { steps: steps + [:read_to_end] })
  if not is_open_before_hello { _ = rig.run_for(1s) }
  var opened = List<Text>()
  for at in 0..large_count {
    opened.push("large {at}")
    rig.open_large("large {at}")
  }

  // If that much comes while it's running, the first run may fall too far behind.
  _ = rig.run_for(if is_open_before_hello { 1s } else { 35s })
  for at in 0..15 {
    opened.push("small {at}")
    rig.open_small("small {at}")
    expect rig.run_for(20s) == []
  }

  rig.supervisor.shut_down()
  read = Exec.stdin_of(Exec.calls.size - 1)
  expect read.lines().map(line => json.parse(line).at("doc").text()) == opened
}

test "the time to catch up starts once the backlog is over its limit, and is never put off" {
  var rig = Rig.new(Script { steps: [:stdout(hello), :sleep(1h)] })
  rig.open_large("one")
  _ = rig.run_for(1s)
  rig.supervisor.send(0, "x".repeat(max_backlog_bytes))
  expect rig.run_for(1m) == []
  for _ in 0..29 {
    rig.supervisor.send(0, "x")
    expect rig.run_for(1s) == []
  }

  expect rig.run_for(3s) == ["it stopped reading its input", "ready"]
}

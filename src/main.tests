// These tests run the real main on a simulated machine.
import exec { Script, ScriptStep }
import json
import sim
import unix { SignalKind }
import server/scenarios { HostProcess, run_command, start_command, wait }
import ./wordcheck/main as wordcheck

with scenarios

const hello_line = `{"type":"hello","topics":["fix"]}`

fn open_line(doc: Str = "d", version: Int = 1, text: Str = "teh cat") -> Text {
  json.object()
    .put("type", "open")
    .put("doc", doc)
    .put("version", version)
    .put("text", text)
    .finish()
}

// An id is given as JSON, so that a test can send one that isn't valid.
fn ask_line(id: Str = "7") -> Text { `{"type":"ask","id":` + id + `,"doc":"d","topic":"fix"}` }

fn cancel_line(id: Str) -> Text { `{"type":"cancel","id":` + id + "}" }

fn says(line: Str) -> ScriptStep { :stdout("{line}\n") }

fn send(editor: HostProcess, line: Str) { editor.type_text("{line}\n") }

fn replies(editor: HostProcess) -> List<Text> {
  editor.stdout().lines().filter(line => line.starts_with(`{"type":"reply"`)).map(line => copy line)
}

// "quick" answers one question, and "mute" answers none.
fn with_scripted_helpers(scene: fn()) {
  scenarios.run(main, autostart: false, () => {
    hello = says(hello_line)
    answer = says(`{"type":"answer","id":1,"suggestions":[{"title":"relax"}]}`)
    Exec.register("quick", Script { steps: [hello, :read_until(`"ask"`), answer, :read_to_end] })
    Exec.register("mute", Script { steps: [hello, :sleep(forever)], ignores_signals: true })
    scene()
  })
}

test "a request that's waiting when the input ends gets its reply at the deadline" {
  with_scripted_helpers(() => {
    editor = start_command("--deadline 5s --helper a=quick --helper b=mute")
    editor.type_text("{open_line()}\n{ask_line()}")
    editor.close_input()
    wait(4900ms)
    expect replies(editor).is_empty()
    wait(200ms)
    expect replies(editor).size == 1
    expect editor.wait_for_exit(3s) == 0
    expect replies(editor) == [
      `{"type":"reply","id":7,"status":"done","result":{"version":1,"answered":["a"],`
        + `"missing":["b"],"suggestions":[{"title":"relax","edits":[],"from":["a"]}]}}`,
    ]
  })
}

test "each request gets its reply at its own deadline, with nothing else to wake the program" {
  ends_input = each(false, true)
  with_scripted_helpers(() => {
    editor = start_command("--deadline 5s --helper b=mute")
    send(editor, open_line())
    for id in 0..3 {
      send(editor, ask_line("{id}"))
      wait(1s)
    }

    if ends_input { editor.close_input() }
    wait(1900ms)
    for count in 0..3 {
      expect replies(editor).size == count
      wait(200ms)
      expect replies(editor).size == count + 1
      wait(800ms)
    }
  })
}

test "a crashed helper comes back with the current text while the editor is silent" {
  scenarios.run(main, autostart: false, () => {
    hello = says(`{"type":"hello"}`)
    Exec.register_once("lint", Script { steps: [hello, :read_until(`"change"`)], code: 1 })
    Exec.register("lint", Script { steps: [hello, :read_to_end] })
    editor = start_command("--helper a=lint")
    send(editor, open_line())
    wait(1s)
    send(editor, `{"type":"change","doc":"d","version":2,"span":{"start":0,"end":3},"text":"a"}`)
    wait(200ms)
    expect Exec.stdin_of(1) == `{"type":"open","doc":"d","version":2,"text":"a cat"}` + "\n"
  })
}

test "every request gets one reply, however the editor's and the helpers' work interleave" {
  scenarios.run(main, autostart: false, other_programs: _ => wordcheck.main(), () => {
    editor = start_command(
      `--helper "a=wordcheck --replace teh=the" --helper "b=wordcheck --delay 150ms --replace c=r"`
    )
    simulate(only: [], () => {
      send(editor, open_line())
      for id in 0..8 {
        send(editor, ask_line("{id}"))
        if Sim.below(3) == 0 { send(editor, cancel_line("{Sim.below(id + 1)}")) }

        wait(50ms * Sim.below(4))
      }

      editor.close_input()
      expect editor.wait_for_exit(1m) == 0
    })

    ids = replies(editor).map(line => json.parse(line).at("id").int())
    expect ids.sorted() == [0, 1, 2, 3, 4, 5, 6, 7]
  })
}

test "a signal cancels the requests that are waiting" {
  (signal, exit_code) = each((SignalKind.term, 143), (:int, 130), (:hup, 129))
  with_scripted_helpers(() => {
    editor = start_command("--deadline 1h --helper b=mute")
    for line in [open_line(), ask_line()] { send(editor, line) }
    expect editor.wait_for_exit(1s) is none
    editor.signal(signal)
    expect editor.wait_for_exit(3s) == exit_code
    expect replies(editor)
      == [`{"type":"reply","id":7,"status":"canceled","reason":"the go-between is stopping"}`]
  })
}

test "an editor that closes its end of the output ends the session" {
  with_scripted_helpers(() => {
    editor = start_command("--helper b=mute")
    editor.close_output()
    send(editor, open_line())
    expect editor.wait_for_exit(3s) == 1
    expect editor.stderr().contains("can't write to the editor")
  })
}

test "a wrong command line is refused" {
  (arguments, message) = each(
    ("", "at least one"),
    ("--helper a=quick --helper a=mute", "a name of its own"),
    ("--helper a=", "is empty"),
    (`--helper "a=lint 'x"`, "unfinished quote"),
    ("--helper a=quick --deadline 0s", "more than 0s"),
    ("--helper a=quick --docs 'c=*'", "isn't a helper"),
    ("--helper a=quick --docs a=", "can't be empty"),
    ("--helper a=quick --docs 'a=!'", "a lone !"),
  )
  with_scripted_helpers(() => {
    run = run_command(arguments)
    expect run.exit_code == 2 and run.stderr.contains(message)
  })
}

test "two real helpers' late fixes are moved, merged and combined" {
  scenarios.run(main, autostart: false, other_programs: _ => wordcheck.main(), () => {
    arguments = `--helper "a=wordcheck --replace teh=the"`
      + ` --helper "b=wordcheck --delay 200ms --replace teh=the --replace h=H --replace cat=dog"`
    editor = start_command(arguments)
    wait(1s)
    send(editor, open_line())
    send(editor, `{"type":"ask","id":7,"doc":"d","topic":"fix","combine":true}`)
    wait(100ms)
    send(editor, `{"type":"change","doc":"d","version":2,"span":{"start":5,"end":6},"text":"o"}`)
    send(editor, `{"type":"change","doc":"d","version":3,"span":{"start":0,"end":0},"text":"so "}`)
    wait(400ms)
    the = `{"span":{"start":3,"end":6},"text":"the"}`
    expect replies(editor) == [
      `{"type":"reply","id":7,"status":"done","result":{"version":3,"answered":["a","b"],`
        + `"missing":[],"suggestions":[{"title":"write the","edits":[`
        + the
        + `],"from":["a","b"]},`
        + `{"title":"write H","edits":[{"span":{"start":5,"end":6},"text":"H"}],"from":["b"]}],`
        + `"combined":{"used":[0],"edits":[`
        + the
        + `]}}}`,
    ]
  })
}

fn helper_news(editor: HostProcess) -> List<Text> {
  editor.stdout()
    .lines()
    .filter(line => line.starts_with(`{"type":"helper","name":"a"`))
    .map(line => {
      news = json.parse(line)
      news.at("reason").opt_text() else news.at("event").text()
    })
}

const hung = "it stopped answering"

// Helper a runs "lint", and b answers at once.
type Timeline { editor: HostProcess, start: MonotonicTime }

fn with_timeline(first_run: Script, later_runs: Script, scene: fn(Timeline)) {
  scenarios.run(main, autostart: false, other_programs: _ => wordcheck.main(), () => {
    Exec.register_once("lint", first_run)
    Exec.register("lint", later_runs)
    editor = start_command("--helper a=lint --helper b=wordcheck")
    send(editor, open_line())
    scene(Timeline { editor, start: Clock.monotonic() })
  })
}

fn Timeline.wait_until(self, time: Duration) { wait(@start + time - Clock.monotonic()) }

// Asks at each of those times, and expects one reply a second later, with helper a missing.
fn Timeline.ask_in_vain(self, times: [Duration]) {
  for time in times {
    @wait_until(time)
    count = replies(@editor).size
    send(@editor, ask_line())
    wait(950ms)
    expect replies(@editor).size == count
    wait(100ms)
    expect replies(@editor)[count..] is [reply] and reply.contains(`["b"],"missing":["a"]`)
  }
}

fn Timeline.hangs(self) -> Int { helper_news(@editor).count(news => news == hung) }

fn silent() -> Script { Script { steps: [says(hello_line), :read_to_end] } }

test "a helper that says nothing is restarted with the text, after three misses over 30 s" {
  says_hello = each(true, false)
  first_run = if says_hello { silent() } else { Script { steps: [:read_to_end] } }
  with_timeline(Script { ..first_run, ignores_signals: each(false, true) }, silent(), timeline => {
    timeline.ask_in_vain([0s, 10s, 20s])
    expect timeline.hangs() == 0
    timeline.ask_in_vain([35s])
    expect timeline.hangs() == 1
    wait(2s)
    expect helper_news(timeline.editor).join(", ")
      == if says_hello { "ready, {hung}, ready" } else { "{hung}, ready" }
    expect Exec.stdin_of(2) == "{open_line()}\n"
  })
}

test "a helper that hung gets twice as long, until it answers in time" {
  answers = each(false, true)
  answer = says(`{"type":"answer","id":5}`)
  answers_once = Script { steps: [says(hello_line), :read_until(`"ask"`), answer, :read_to_end] }
  with_timeline(silent(), if answers { answers_once } else { silent() }, timeline => {
    timeline.ask_in_vain([0s, 10s, 20s, 35s])
    timeline.wait_until(90s)
    if answers { send(timeline.editor, ask_line()) }
    timeline.ask_in_vain([100s, 110s, 135s])
    expect timeline.hangs() == if answers { 2 } else { 1 }
    timeline.ask_in_vain([165s])
    expect timeline.hangs() == 2
  })
}

test "a helper that writes between its misses is left running" {
  var steps: List<ScriptStep> = [says(hello_line)]
  if each(true, false) {
    for id in 1..=4 {
      steps.extend([:read_until(`"ask"`), :sleep(3s), says(`{"type":"answer","id":` + "{id}}")])
    }
  } else {
    steps.extend([:sleep(15s), says(`{"type":"warnings","doc":"d","version":1,"warnings":[]}`)])
  }

  with_timeline(Script { steps: steps + [:read_to_end] }, silent(), timeline => {
    timeline.ask_in_vain([0s, 10s, 20s, 35s])
    wait(1m)
    expect helper_news(timeline.editor) == ["ready"]
  })
}

test "a silent helper is left running if its requests are canceled, or there are only two" {
  with_timeline(silent(), silent(), timeline => {
    if each(true, false) {
      for time in [0s, 10s, 20s, 35s] {
        timeline.wait_until(time)
        send(timeline.editor, ask_line())
        wait(500ms)
        send(timeline.editor, cancel_line("7"))
      }
    } else {
      timeline.ask_in_vain([0s, 100s])
    }

    wait(1m)
    expect helper_news(timeline.editor) == ["ready"]
  })
}

test "an ask whose id isn't valid is refused with that id, and disturbs no other request" {
  with_scripted_helpers(() => {
    editor = start_command("--helper a=mute")
    for line in [open_line(), ask_line()] { send(editor, line) }
    ids = [`"7"`, "9223372036854775808", "1.5"]
    for id in ids { send(editor, ask_line(id)) }
    wait(100ms)
    expect replies(editor).size == 3 and editor.stdout().count(`"type":"error"`) == 0
    for at, id in ids {
      expect replies(editor)[at].starts_with(`{"type":"reply","id":` + id + `,"status":"refused"`)
    }

    send(editor, ask_line("null"))
    send(editor, cancel_line(`"7"`))
    wait(2s)
    expect editor.stdout().count(`"type":"error"`) == 2
    expect replies(editor)[3..] is [reply] and reply.contains(`"id":7,"status":"done"`)
  })
}

fn last_warnings(editor: HostProcess) -> Text {
  editor.stdout().lines().last_where(line => line.starts_with(`{"type":"warnings"`))
    else panic("expected warnings")
}

test "each client's helper advises on just that client's documents" {
  scenarios.run(main, autostart: false, other_programs: _ => wordcheck.main(), () => {
    arguments = `--deadline 5s --docs 'acme=acme/**'`
      + ` --helper 'acme=wordcheck --delay 900ms --replace colour=color'`
      + ` --helper 'globex=wordcheck --replace color=colour' --docs 'globex=globex/**'`
    editor = start_command(arguments)
    send(editor, `{"type":"open","doc":"globex/a.txt","version":1,"text":"colour and color"}`)
    send(editor, `{"type":"ask","id":1,"doc":"globex/a.txt","topic":"fix","combine":true}`)
    wait(500ms)
    edits = `"edits":[{"span":{"start":11,"end":16},"text":"colour"}]`
    expect replies(editor) == [
      `{"type":"reply","id":1,"status":"done","result":{"version":1,"answered":["globex"],`
        + `"missing":[],"suggestions":[{"title":"write colour",`
        + edits
        + `,"from":["globex"]}],"combined":{"used":[0],`
        + edits
        + "}}}",
    ]
    wait(5s)
    expect last_warnings(editor)
      == `{"type":"warnings","doc":"globex/a.txt","version":1,"warnings":[{"span":{"start":11,`
        + `"end":16},"message":"prefer colour","severity":"warning","from":["globex"]}]}`

    send(editor, `{"type":"open","doc":"notes.txt","version":1,"text":"colour and color"}`)
    send(editor, `{"type":"ask","id":2,"doc":"notes.txt","topic":"fix"}`)
    wait(10ms)
    expect replies(editor)[1..] == [
      `{"type":"reply","id":2,"status":"done","result":{"version":1,"answered":[],"missing":[],`
        + `"suggestions":[]}}`,
    ]
    wait(5s)
    expect last_warnings(editor)
      == `{"type":"warnings","doc":"notes.txt","version":1,"warnings":[]}`
  })
}

test "a helper's patterns count in the order that they're given" {
  scenarios.run(main, autostart: false, () => {
    Exec.register("lint", silent())
    editor = start_command("--docs 'a=*' --helper a=lint --docs 'a=!*.env' --docs a=x=y.env")
    for doc in ["a.py", "a.env", "x=y.env", "x/a.py"] { send(editor, open_line(doc)) }
    wait(1s)
    (first, third) = (open_line("a.py"), open_line("x=y.env", version: 3))
    expect Exec.stdin_of(0) == "{first}\n{third}\n"
  })
}

test "a pattern leaves a document out only if it matches the whole name" {
  (pattern, is_covered) = each(
    ("!acme/secret/", true),
    ("!acme/secret", true),
    ("!*.env", true),
    ("!acme/secret/**", false),
  )
  scenarios.run(main, autostart: false, () => {
    Exec.register("lint", silent())
    editor = start_command("--helper a=lint --docs 'a=**' --docs 'a={pattern}'")
    line = open_line("acme/secret/k.env")
    send(editor, line)
    wait(1s)
    expect Exec.stdin_of(0) == if is_covered { "{line}\n" } else { "" }
  })
}

test "every request gets all of its answers, however its document's renames interleave with them" {
  scenarios.run(main, autostart: false, other_programs: _ => wordcheck.main(), () => {
    arguments = `--deadline 30s --helper "a=wordcheck --replace teh=the"`
      + ` --helper "b=wordcheck --delay 150ms --replace cat=dog"`
    editor = start_command(arguments)
    simulate(only: [], () => {
      send(editor, open_line())
      for id in 0..4 {
        send(editor, ask_line("{id}"))
        for names in [`"doc":"d","to":"e"}`, `"doc":"e","to":"d"}`] {
          wait(50ms * Sim.below(4))
          send(editor, `{"type":"rename",` + names)
        }
      }

      editor.close_input()
      expect editor.wait_for_exit(1m) == 0
    })

    expect replies(editor).map(line => json.parse(line).at("id").int()).sorted() == [0, 1, 2, 3]
    expect replies(editor).all(line => line.contains("write the") and line.contains("write dog"))
  })
}

// What a helper can be blamed for, and how long that takes.
table Fault   | limit: Duration {
  no_answer   | 1s
  silence     | 30s
  not_reading | 30s
}

table Length | time: Duration {
  brief      | 100ms
  long       | 33s
  overnight  | 10h
}

// Each comes after that many tenths of the helper's time.
type Tenths = Int where 0 <= it <= 8
type Pauses = List<(Tenths, Length)> where it.size <= 3

fn Fault.begin(self, editor: HostProcess) {
  match self {
    :no_answer => send(editor, ask_line())
    :silence => {
      for id in 0..2 { send(editor, ask_line("{id}")) }
      wait(1s)
    }
    :not_reading => for _ in 0..2 {
      send(editor, open_line(text: "x".repeat(1_100_000)))
      wait(10ms)
    }
  }
}

fn Fault.is_blamed(self, editor: HostProcess) -> Bool {
  if self is :no_answer { return replies(editor).size > 0 }
  if self is :silence {
    send(editor, ask_line())
    wait(1050ms)
  }

  helper_news(editor).size > 1
}

test "a helper has its whole time and no more, however the go-between is paused" (
  fault: Fault,
  pauses: Pauses,
) {
  with_scripted_helpers(() => {
    editor = start_command("--helper a=mute")
    send(editor, open_line())
    wait(1s)
    fault.begin(editor)
    tenth = fault.limit / 10
    for done in 0..9 {
      wait(tenth / 2)
      for (when, length) in pauses {
        if when != done { continue }
        editor.signal(:stop)
        wait(length.time)
        editor.signal(:cont)
        wait(1ms)
      }

      wait(tenth / 2)
    }

    expect not fault.is_blamed(editor)
    wait(2 * tenth)
    expect fault.is_blamed(editor)
  })
}

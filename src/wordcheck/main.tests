import json
import server/scenarios { run_command, start_command, wait }
import /src/messages { Change, Open }
import /src/samples { span }

test "it warns after a change, and offers the fixes that touch a span" with scenarios {
  input = [
    `{"type":"open","doc":"d","version":1,"text":"teh"}`,
    `{"type":"change","doc":"d","version":2,"span":{"start":0,"end":0},"text":"é "}`,
    `{"type":"ask","id":1,"doc":"d","topic":"fix","span":{"start":0,"end":2}}`,
    `{"type":"cancel","id":1}`,
    `{"type":"close","doc":"d"}`,
    `{"type":"ask","id":2,"doc":"d","topic":"fix"}`,
  ]
  scenarios.run(main, autostart: false, () => {
    run = run_command("--replace teh=the", input: input.join("\n"))
    lines = run.stdout.lines()
    expect lines.size == 3
    expect lines[1].contains(`"version":2,"warnings":[{"span":{"start":3,"end":6}`)
    expect lines[2] == `{"type":"answer","id":1,"suggestions":[]}`
    expect run.exit_code == 1 and run.stderr == "wordcheck: that document isn't open\n"
  })
}

type Doc = d | e
type Step = open(Doc) | add_typo(Doc) | ask(Doc)
type Steps = List<Step> where it.size <= 12

fn summary(line: Str) -> Text {
  match json.decode<FromHelper>(line) {
    :hello(_) => "hello"
    :warnings(found) => "{found.doc} v{found.version}: {found.warnings.value.size}"
    :answer(advice) => "answer {advice.id}: {advice.suggestions.size}"
  }
}

test "of all that's waiting, it answers each question but warns only of the latest texts" (
  later: Steps,
) with scenarios {
  steps = [Step.open(:d), :open(:e)] + later
  var input = List<ToHelper>(), expected: List<Text> = ["hello"], typos = Map<Doc, Int>()
  for at, step in steps {
    :open(doc) | :add_typo(doc) | :ask(doc) = step
    match step {
      :open(_) => {
        typos[doc] = 0
        input.push(:open(Open { doc: doc.name, version: at, text: "" }))
      }
      :add_typo(_) => {
        typos[doc] += 1
        input.push(:change(Change { doc: doc.name, version: at, span: span(0, 0), text: "teh" }))
      }
      :ask(_) => input.push(:ask(Question { id: at, doc: doc.name, topic: "fix" }))
    }

    if step is :ask(_) {
      expected.push("answer {at}: {typos[doc]}")
    } else if not steps[at + 1..].any(next => next == :open(doc) or next == :add_typo(doc)) {
      expected.push("{doc} v{at}: {typos[doc]}")
    }
  }

  scenarios.run(main, autostart: false, () => {
    run = run_command("--replace teh=the", input: messages.to_lines(input))
    expect run.exit_code == 0 and run.stdout.lines().map(line => summary(line)) == expected
  })
}

test "it warns of each version at once if no later one is waiting" with scenarios {
  scenarios.run(main, autostart: false, () => {
    helper = start_command("--replace teh=the")
    helper.type_text(`{"type":"open","doc":"d","version":0,"text":""}` + "\n")
    for version in 0..3 {
      // Half of a line doesn't make it wait for the rest.
      helper.type_text(`{"type":"change","doc":"d","version":` + "{version + 1}")
      wait(10ms)
      expect summary(helper.stdout().lines()[version + 1]) == "d v{version}: {version}"
      helper.type_text(`,"span":{"start":0,"end":0},"text":"teh"}` + "\n")
    }
  })
}

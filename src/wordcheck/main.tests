import server/scenarios { run_command }

test "it warns after each change, and offers the fixes that touch a span" with scenarios {
  input = [
    `{"type":"open","doc":"d","version":1,"text":"teh"}`,
    `{"type":"change","doc":"d","version":2,"span":{"start":0,"end":0},"text":"é "}`,
    `{"type":"ask","id":1,"doc":"d","topic":"fix","span":{"start":0,"end":2}}`,
    `{"type":"cancel","id":1}`,
    `{"type":"close","doc":"d"}`,
    `{"type":"ask","id":2,"doc":"d","topic":"fix"}`,
  ]
  scenarios.run(main, autostart: false, () => {
    run = run_command("--replace teh=the", input: input.join("\n"))
    lines = run.stdout.lines()
    expect lines.size == 4
    expect lines[2].contains(`"version":2,"warnings":[{"span":{"start":3,"end":6}`)
    expect lines[3] == `{"type":"answer","id":1,"suggestions":[]}`
    expect run.exit_code == 1 and run.stderr == "wordcheck: that document isn't open\n"
  })
}

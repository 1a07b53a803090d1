import ./samples { put, span }

fn poll_of(progress: [Progress]) -> Poll {
  Poll {
    ask: Ask { id: 7, doc: "d", topic: "fix", span: span(4, 7), combine: true },
    ticket: 1,
    version: 0,
    deadline: 1s,
    work_limit: 10s,
    participants: List.filled_by(progress.size, i => Participant {
      helper: "h{i}",
      progress: progress[i],
    }),
  }
}

test "a question that was held back follows its text" {
  var document = Document.new("teh cat", 0)
  document.apply(put(0, 4, ""))
  expect poll_of([:held]).question(document)
    == Question { id: 1, doc: "d", topic: "fix", span: span(0, 3) }
  document.apply(put(0, 3, "dog"))
  expect poll_of([:held]).question(document) is none
}

test "results go by the helpers' order, whichever answered first" {
  var poll = poll_of([:asked(0), :asked(0), :not_needed, :failed, :held])
  poll.record(1, [Suggestion { title: "ten", edits: [put(2, 3, "n")] }])
  poll.record(0, [Suggestion { title: "the", edits: [put(0, 3, "the")] }])
  for helper in 0..5 { poll.record(helper, [Suggestion { title: "unasked for" }]) }
  results = poll.results(Document.new("teh cat", 0))
  expect not poll.is_complete()
  expect results.answered == ["h0", "h1"] and results.missing == ["h3", "h4"]
  expect results.suggestions.map(offer => offer.title) == ["the", "ten"]
  expect results.combined?.edits == [put(0, 3, "the")]
}

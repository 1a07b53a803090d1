import ./samples { put, span }

fn warning(start: Size, end: Size, message: Str) -> Warning {
  Warning { span: span(start, end), message }
}

fn Board.summary(self) -> Text {
  @merged()
    .map(w => "{w.span.start}-{w.span.end} {w.severity} {w.message} {w.from.join("+")}")
    .join(", ")
}

test "a helper's new warnings replace only its own" {
  document = Document.new("one two", 0)
  var board = Board.new(["a", "b"])
  board.post(0, [warning(4, 7, "old")], 0, document)
  board.post(1, [warning(0, 3, "theirs")], 0, document)
  board.post(0, [warning(4, 7, "new")], 0, document)
  expect board.summary() == "0-3 warning theirs b, 4-7 warning new a"
  board.post(0, [], 0, document)
  expect board.summary() == "0-3 warning theirs b"
}

test "a duplicate is shown once, and stays when one helper withdraws it" {
  document = Document.new("teh", 0)
  typo = warning(0, 3, "typo")
  var board = Board.new(["a", "b"])
  board.post(1, [Warning { ..typo, severity: :error }], 0, document)
  board.post(0, [typo, typo], 0, document)
  expect board.summary() == "0-3 error typo a+b"
  board.post(1, [], 0, document)
  expect board.summary() == "0-3 warning typo a"
}

test "a late warning lands on the same text as a prompt one" {
  var document = Document.new("one teh", 0), board = Board.new(["a", "b"])
  found = [warning(0, 3, "gone"), warning(4, 7, "typo")]
  board.post(0, found, 0, document)
  board.follow(document.apply(put(0, 3, "seven")))
  board.post(1, found, 0, document)
  expect board.summary() == "6-9 warning typo a+b"
}

test "a report on an older or unknown revision is ignored" {
  var document = Document.new("teh", 5), board = Board.new(["a"])
  _ = document.apply(put(3, 3, "!"))
  board.post(0, [warning(0, 3, "typo")], 6, document)
  board.post(0, [], each(4, 5, 7), document)
  expect board.summary() == "0-3 warning typo a"
}

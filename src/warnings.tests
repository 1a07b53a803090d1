import ./samples { put, span }

fn warning(start: Size, end: Size, message: Str) -> Warning {
  Warning { span: span(start, end), message }
}

fn Board.summary(edit self, document: Document) -> Text {
  @follow(document)
  @merged(document)
    .map(w => "{w.span.start}-{w.span.end} {w.severity} {w.message} {w.from.join("+")}")
    .join(", ")
}

test "a helper's new warnings replace only its own" {
  document = Document.new("one two", 0)
  var board = Board.new(["a", "b"], document)
  board.post(0, [warning(4, 7, "old")], 0, document)
  board.post(1, [warning(0, 3, "theirs")], 0, document)
  board.post(0, [warning(4, 7, "new")], 0, document)
  expect board.summary(document) == "0-3 warning theirs b, 4-7 warning new a"
  board.post(0, [], 0, document)
  expect board.summary(document) == "0-3 warning theirs b"
}

test "a duplicate is shown once, and stays when one helper withdraws it" {
  document = Document.new("teh", 0)
  typo = warning(0, 3, "typo")
  var board = Board.new(["a", "b"], document)
  board.post(1, [Warning { ..typo, severity: :error }], 0, document)
  board.post(0, [typo, typo], 0, document)
  expect board.summary(document) == "0-3 error typo a+b"
  board.post(1, [], 0, document)
  expect board.summary(document) == "0-3 warning typo a"
}

test "a late warning lands on the same text as a prompt one" {
  var document = Document.new("one teh", 0)
  var board = Board.new(["a", "b"], document)
  found = [warning(0, 3, "gone"), warning(4, 7, "typo")]
  board.post(0, found, 0, document)
  document.apply(put(0, 3, "seven"))
  board.post(1, found, 0, document)
  expect board.summary(document) == "6-9 warning typo a+b"
}

test "a report on an older or unknown version is ignored" {
  var document = Document.new("teh", 5)
  var board = Board.new(["a"], document)
  document.apply(put(3, 3, "!"))
  board.post(0, [warning(0, 3, "typo")], 6, document)
  board.post(0, [], each(4, 5, 7), document)
  expect board.summary(document) == "0-3 warning typo a"
}

test "a warning doesn't pass to text that was typed inside it, whether it's prompt or late" {
  var document = Document.new("so teh", 0)
  var board = Board.new(["a", "b"], document)
  board.post(0, [warning(3, 6, "typo")], 0, document)
  document.apply(put(4, 4, "ok"))
  expect board.summary(document) == "3-8 warning typo a"
  document.apply(put(3, 4, ""))
  board.post(1, [warning(3, 6, "typo")], 0, document)
  expect board.summary(document) == "5-7 warning typo a+b"
  document.apply(put(5, 7, ""))
  expect document.text == "so ok" and board.summary(document) == ""
}

test "a warning that cuts a character in two stays away once that character has gone" {
  var document = Document.new("née", 0)
  var board = Board.new(["a"], document)
  board.post(0, [warning(0, 2, "half"), warning(0, 5, "too long")], 0, document)
  expect board.summary(document) == ""
  document.apply(put(1, 3, "and more"))
  expect board.summary(document) == ""
}

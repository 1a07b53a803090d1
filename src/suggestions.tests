import ./samples { put }

fn answer(helper: Str, title: Str, take edits: List<Edit>) -> Answer {
  Answer { helper, version: 0, suggestions: [Suggestion { title, edits }] }
}

test "the same edits are one fix, whatever their title and order" {
  answers = [
    answer("a", "quote", [put(0, 0, "'"), put(3, 3, "'")]),
    answer("b", "add quotes", [put(3, 3, "'"), put(0, 0, "'")]),
    answer("c", "quote", [put(0, 3, "`teh`")]),
  ]
  expect merge(answers, Document.new("teh", 0)) == [
    Offer { title: "quote", edits: [put(0, 0, "'"), put(3, 3, "'")], from: ["a", "b"] },
    Offer { title: "quote", edits: [put(0, 3, "`teh`")], from: ["c"] },
  ]
}

test "plain advice is told apart by its title" {
  answers = [answer("a", "a noun", []), answer("b", "rare", []), answer("c", "a noun", [])]
  expect merge(answers, Document.new("", 0)).map(offer => offer.from.join("+")) == ["a+c", "b"]
}

test "answers for different versions are compared after they've been moved" {
  var document = Document.new("teh", 0)
  document.apply(put(0, 0, "so "))
  later = Answer { ..answer("b", "the", [put(3, 6, "the")]), version: 1 }
  expect merge([answer("a", "the", [put(0, 3, "the")]), later], document)
    == [Offer { title: "the", edits: [put(3, 6, "the")], from: ["a", "b"] }]
}

test "a fix is dropped whole if the text under one of its edits has changed" {
  var document = Document.new("x + x + y", 0)
  document.apply(put(4, 5, "z"))
  answers = [
    answer("a", "rename x", [put(0, 1, "n"), put(4, 5, "n")]),
    answer("b", "rename y", [put(8, 9, "m")]),
    answer("c", "past the end", [put(8, 10, "m")]),
  ]
  expect merge(answers, document).map(offer => offer.title) == ["rename y"]
}

test "a fix that overlaps itself is dropped" {
  answers = [answer("a", "muddle", [put(0, 2, "x"), put(1, 3, "y")])]
  expect merge(answers, Document.new("teh", 0)).is_empty()
}

test "fixes that end up side by side are still offered, unless one only inserts there" {
  var document = Document.new("a - b", 0)
  document.apply(put(1, 4, ""))
  answers = [
    answer("a", "rename", [put(4, 5, "y"), put(0, 1, "x")]),
    answer("b", "bracket all", [put(0, 0, "("), put(5, 5, ")")]),
    answer("c", "bracket one", [put(0, 0, "("), put(1, 1, ")")]),
  ]
  expect merge(answers, document).map(offer => offer.edits)
    == [[put(1, 2, "y"), put(0, 1, "x")], [put(0, 0, "("), put(2, 2, ")")]]
}

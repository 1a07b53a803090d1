import ./samples { Near, between, put, span }

test "a span moves through every change since its version" {
  var document = Document.new("one teh two", 10)
  document.apply(put(0, 0, "zero "))
  document.apply(put(5, 9, ""))
  expect document.text == "zero teh two" and document.version() == 12
  expect document.carry(span(4, 7), 10) == span(5, 8)
  expect document.carry(span(9, 12), 11) == span(5, 8)
  expect document.carry(span(0, 7), 10) is none
  expect document.follow(span(0, 7), 10) == span(5, 8)
  expect document.follow(span(0, 3), 10) is none
}

test "a span stays on its own copy of a word, and an empty one between its own two bytes" {
  var document = Document.new("teh teh", 0)
  document.apply(put(0, 0, "teh "))
  expect document.carry(span(0, 3), 0) == span(4, 7)
  expect document.carry(span(4, 7), 0) == span(8, 11)
  expect document.carry(span(3, 3), 0) == span(7, 7)
  expect document.carry(span(7, 7), 0) == span(11, 11)
}

test "text that was changed and then changed back counts as changed" {
  var document = Document.new("teh", 0)
  document.apply(put(1, 2, ""))
  document.apply(put(1, 1, "e"))
  expect document.carry(span(0, 3), 0) is none
}

test "a span that was never in the document goes nowhere" {
  var document = Document.new("née", 10)
  document.apply(put(0, 0, "a much longer text "))
  (place, version) = each(
    (span(0, 1), 9),
    (span(0, 1), 12),
    (span(0, 5), 10),
    (span(0, 2), 10),
    (span(0, 1 << 56), 10),
  )
  expect document.carry(place, version) is none
  expect document.follow(place, version) is none
}

test "a change past the end or inside a character is refused" {
  var document = Document.new("née", 0)
  expect document.apply(each(put(4, 5, ""), put(2, 2, "x"), put(0, 2, ""))) fails OutsideText {}
  expect document.text == "née" and document.version() == 0
}

type Typed = Int where 0 <= it <= 2
type Changes = List<(Near, Near, Typed)> where it.size <= 6

test "a span is carried along a trail just as it is through each change" (changes: Changes) {
  var document = Document.new("née à 日本", 0)
  size = document.text.size
  for (from, to, typed) in changes {
    place = between(from % (document.text.size + 1), to % (document.text.size + 1))
    if not place.fits(document.text) { continue }
    document.apply(Edit { span: place, text: ["", "x", "é"][typed] })
  }

  trail = document.shortcut(0, spans_worth_a_trail) else panic("that many are worth it")
  for start in 0..=size + 1 {
    for end in start..=size + 1 {
      expect document.carry_along(trail, span(start, end)) == document.carry(span(start, end), 0)
    }
  }
}

import ./samples { Near, between, span, splice }

type Few = Int where 0 <= it <= 2

fn after(splices: [Splice], size: Size) -> Survivors {
  if splices.is_empty() { return Survivors.all(size) }
  if splices.size == 1 { return Survivors.of(splices[0], size) }
  earlier = after(splices[..splices.size / 2], size)
  earlier.then(after(splices[splices.size / 2..], earlier.new_size))
}

test "what's typed inside a span never stands in for its own text" {
  edits = [splice(5, 5, 2), splice(4, 5, 0), splice(6, 8, 0)]
  expect after(edits[..1], 9).follow(span(4, 7)) == span(4, 9)
  expect after(edits[..2], 9).follow(span(4, 7)) == span(6, 8)
  expect after(edits, 9).follow(span(4, 7)) is none
}

test "an empty span is followed until the text on both sides of it goes" {
  expect after([splice(4, 4, 1)], 9).follow(span(4, 4)) == span(5, 5)
  expect after([splice(2, 4, 0)], 9).follow(span(4, 4)) == span(2, 2)
  expect after([splice(4, 6, 0)], 9).follow(span(4, 4)) == span(4, 4)
  expect after([splice(3, 5, 0)], 9).follow(span(4, 4)) is none
  expect after([splice(3, 4, 0), splice(3, 4, 0)], 9).follow(span(4, 4)) is none
}

test "an empty span at the top or the end of the text outlasts all of it" {
  expect after([splice(0, 9, 2)], 9).follow(span(0, 0)) == span(0, 0)
  expect after([splice(0, 9, 2)], 9).follow(span(9, 9)) == span(2, 2)
}

test "it agrees with numbering the bytes and looking for them afterward" (
  changes: List<(Near, Few, Few)>,
) {
  var numbers = List.filled_by(12, i => i), splices = List<Splice>()
  for (at, removed_size, added_size) in changes {
    start = at % (numbers.size + 1)
    end = min(start + removed_size, numbers.size)
    numbers.replace_range(start, end, List.filled(added_size, -1))
    splices.push(splice(start, end, added_size))
  }

  survivors = after(splices, 12)
  for start in 0..12 {
    for end in start + 1..=12 {
      var rest: Span? = none
      if numbers.find_where(n => start <= n < end) is some(first)
          and numbers.find_last_where(n => start <= n < end) is some(last) {
        rest = between(first, last + 1)
      }

      expect survivors.follow(span(start, end)) == rest
    }
  }
}

test "a span that was broken up isn't carried, even once it's whole again" {
  expect after([splice(5, 5, 2), splice(5, 7, 0)], 9).carry(each(span(4, 7), span(5, 5))) is none
  expect after([splice(5, 5, 0), splice(0, 1, 0)], 9).carry(span(4, 7)) == span(3, 6)
}

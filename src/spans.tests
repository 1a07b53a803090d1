import ./samples { between, span, splice }
import ./survivors { Survivors }

test "typing beside a span doesn't change its text, and typing inside it does" {
  expect splice(4, 4, 2).carry(span(4, 7)) == span(6, 9)
  expect splice(7, 7, 2).carry(span(4, 7)) == span(4, 7)
  expect splice(5, 5, 2).carry(span(4, 7)) is none
}

test "an empty span is carried only past splices that don't touch it" {
  expect splice(0, 3, 0).carry(span(4, 4)) == span(1, 1)
  expect splice(5, 6, 0).carry(span(4, 4)) == span(4, 4)
  expect each(splice(4, 4, 1), splice(2, 4, 0), splice(4, 6, 0)).carry(span(4, 4)) is none
}

test "a change that removes nothing and adds nothing costs no span" {
  place = each(span(4, 4), span(3, 5))
  expect splice(4, 4, 0).carry(place) == place
}

test "every small splice agrees with numbering the bytes and looking for them afterward" {
  for a in 0..=5 {
    for b in a..=5 {
      for added in 0..=2 { check_against_numbered_bytes(splice(a, b, added)) }
    }
  }
}

fn check_against_numbered_bytes(change: Splice) {
  var numbers = List.filled_by(5, i => i)
  numbers.replace_range(
    change.removed.start,
    change.removed.end,
    List.filled(change.added_size, -1),
  )
  for start in 0..5 {
    for end in start + 1..=5 {
      var remains: Span? = none, intact: Span? = none
      if numbers.find_where(n => start <= n < end) is some(first)
          and numbers.find_last_where(n => start <= n < end) is some(last) {
        remains = between(first, last + 1)
        if numbers[first..last + 1] == List.filled_by(end - start, i => start + i) {
          intact = remains
        }
      }

      expect Survivors.of(change, 5).follow(span(start, end)) == remains
      expect change.carry(span(start, end)) == intact
    }
  }
}

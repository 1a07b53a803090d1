import ./samples { Near, between, put }

test "the earlier of two overlapping fixes wins, and the other is left out whole" {
  expect combine([[put(4, 8, "a")], [put(0, 1, "b"), put(7, 9, "b")], [], [put(0, 2, "c")]])
    == Combined { used: [0, 3], edits: [put(0, 2, "c"), put(4, 8, "a")] }
}

test "fixes that only touch are combined" {
  expect combine([[put(2, 4, "c")], [put(0, 2, "a")], [put(2, 2, "b")]]).edits
    == [put(0, 2, "a"), put(2, 2, "b"), put(2, 4, "c")]
}

test "an insertion overlaps another at its place, and a replacement around it" {
  expect combine([[put(2, 2, "a")], [each(put(2, 2, "b"), put(1, 3, "b"))]]).used == [0]
}

// The bytes that a span covers, as odd numbers, and the places between them, as even ones.
fn cells(span: Span) -> List<Int> {
  if span.is_empty() { return [2 * span.start] }
  List.filled_by(2 * (span.end - span.start) - 1, i => 2 * span.start + 1 + i)
}

test "it agrees with marking off each fix's cells in turn" (places: List<List<(Near, Near)>>) {
  fixes = places.map(fix => fix.map(((a, b)) => Edit { span: between(a, b), text: "{a}" }))
  var expected = Combined {}
  for index, fix in fixes {
    wanted = (expected.edits + fix).flat_map(each => cells(each.span))
    if fix.is_empty() or Set.of(wanted).size < wanted.size { continue }
    expected.used.push(index)
    expected.edits.extend(fix)
  }

  expected.edits.sort_by(each => cells(each.span)[0])
  expect combine(fixes) == expected
}

import ./samples { put }

test "the earlier of two overlapping fixes wins, and the other is left out whole" {
  expect combine([[put(4, 8, "a")], [put(0, 1, "b"), put(7, 9, "b")], [], [put(0, 2, "c")]])
    == Combined { used: [0, 3], edits: [put(0, 2, "c"), put(4, 8, "a")] }
}

test "fixes that only touch are combined" {
  expect combine([[put(2, 4, "c")], [put(0, 2, "a")], [put(2, 2, "b")]]).edits
    == [put(0, 2, "a"), put(2, 2, "b"), put(2, 4, "c")]
}

test "an insertion overlaps another at its place, and a replacement around it" {
  expect combine([[put(2, 2, "a")], [each(put(2, 2, "b"), put(1, 3, "b"))]]).used == [0]
}

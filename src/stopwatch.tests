test "work leaves the helpers' clock alone, and no stretch of it is taken for more than 5 s" {
  (work, expected) = each((0s, 0s), (3s, 3s), (1h, 5s))
  var watch = Stopwatch.new()
  for _ in 0..2 {
    _ = tasks.sleep(work)
    expect watch.end_lap(wait(25ms)) == Lap { worked: expected, waited: 25ms }
  }
}

test "a wait that's cut short counts for as long as it lasted, if anything is being timed" {
  expect tasks.race(() => wait(1s), () => tasks.sleep(35ms)).0.counted == 35ms
  expect tasks.race(() => wait(none), () => tasks.sleep(35ms)).0.counted == 0s
}

// Tells the time that the go-between spends waiting from the time when it's busy or paused. Only
// the first counts against a helper.
import tasks

// A pause shows only as a sleep that takes too long, so waits are made of short sleeps.
const tick = 10ms

// A pause in the middle of some work looks like more work, and mustn't use up a request's limit.
const longest_stretch_of_work = 5s

// `now` is the time on the helpers' clock, which stands still except during a wait.
pub type Stopwatch { pub readonly now: MonotonicTime, last_woke: MonotonicTime }

// `start` and `end` are on the real clock, and `counted` leaves out any pause between them.
pub type Wait { start: MonotonicTime, end: MonotonicTime, pub readonly counted: Duration }

pub fn Stopwatch.new() -> Stopwatch {
  now = Clock.monotonic()
  Stopwatch { now, last_woke: now }
}

// Waits until that much time has counted, or the task is canceled. If there's no limit then nothing
// is being timed, so it counts nothing, and an idle go-between isn't woken.
pub fn wait(limit: Duration?) -> Wait {
  start = Clock.monotonic()
  time = limit else {
    _ = tasks.sleep(forever)
    return Wait { start, end: Clock.monotonic(), counted: 0s }
  }

  var end = start, counted = 0s
  loop {
    outcome = tasks.sleep((time - counted).clamp(0s, tick))
    before = replace(edit end, Clock.monotonic())
    counted += min(end - before, 2 * tick)
    if outcome is not :woke or counted >= time { return Wait { start, end, counted } }
  }
}

// Moves the helpers' clock on by a wait. Returns how long the go-between worked before it.
pub fn Stopwatch.record(edit self, waited: Wait) -> Duration {
  worked = min(waited.start - @last_woke, longest_stretch_of_work)
  @now += waited.counted
  @last_woke = waited.end
  worked
}

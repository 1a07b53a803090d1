// Tells the time that the go-between spends waiting from the time when it's busy or paused. Only
// the first counts against a helper.
import tasks

// A pause shows only as a sleep that takes too long, so waits are made of short sleeps.
const tick = 10ms

// A pause in the middle of some work looks like more work, and mustn't use up a request's limit.
const longest_stretch_of_work = 5s

// A time on the helpers' clock, which starts at 0s and runs only while the go-between is waiting.
// A time on the real clock is a MonotonicTime, so neither can be passed for the other.
pub type HelperTime = Duration

pub type Stopwatch { last_woke: MonotonicTime }

// One stretch of work, and the wait that followed it.
pub data Lap { worked: Duration, waited: Duration }

// `start` and `end` are on the real clock, and `counted` leaves out any pause between them.
pub type Wait { start: MonotonicTime, end: MonotonicTime, counted: Duration }

pub fn Stopwatch.new() -> Stopwatch { Stopwatch { last_woke: Clock.monotonic() } }

// Waits until that much time has counted, or the task is canceled. If there's no limit then nothing
// is being timed, so it counts nothing, and an idle go-between isn't woken.
pub fn wait(limit: Duration?) -> Wait {
  start = Clock.monotonic()
  time = limit else {
    _ = tasks.sleep(forever)
    return Wait { start, end: Clock.monotonic(), counted: 0s }
  }

  var end = start, counted = 0s
  loop {
    outcome = tasks.sleep((time - counted).clamp(0s, tick))
    before = replace(edit end, Clock.monotonic())
    counted += min(end - before, 2 * tick)
    if outcome is not :woke or counted >= time { return Wait { start, end, counted } }
  }
}

// Call this after every wait, since all the time between two of them is taken for work.
pub fn Stopwatch.end_lap(edit self, last: Wait) -> Lap {
  worked = min(last.start - @last_woke, longest_stretch_of_work)
  @last_woke = last.end
  Lap { worked, waited: last.counted }
}

// Runs the helpers as child processes, carries lines between them and the hub, and restarts those
// that end. Restarts and graces go by the real clock, and the time to catch up by the helpers'.
import children
import exec
import streams
import tasks
import ./hub { Hub }
import ./messages

pub data HelperCommand { name: Text, program: Text, arguments: List<Text> }

const first_restart_delay = 100ms
const longest_restart_delay = 10s

// A helper that ran this long isn't in a crash loop, so its restart delay starts over.
const steady_run = 10s

// How long a helper has to exit after its input ends, and again between SIGTERM and SIGKILL.
const grace = 1s

// These keep a broken helper from using up the memory that the others' work needs.
const max_line_bytes = 64 << 20
const max_unread_bytes = 1 << 20
const max_backlog_bytes = 1 << 20
const time_to_catch_up = 30s

type Phase = due(MonotonicTime) | running(since: MonotonicTime)

// `backlog` has the lines that the helper's input queue had no room for, and `time_left` is how
// long it has to catch up, if it's that far behind.
type Slot {
  command: HelperCommand,
  phase: Phase,
  restart_delay: Duration = first_restart_delay,
  lines: streams.LineReader = streams.LineReader.new(max_line_bytes),
  backlog: Text = "",
  time_left: Duration? = none,
}

// A helper has the same index in `slots`, in `running` and in the hub.
pub type Supervisor { slots: List<Slot>, running: children.Children<Size> }

pub fn Supervisor.new(commands: [HelperCommand]) -> Supervisor {
  Supervisor {
    slots: commands.map(command => Slot { command, phase: :due(Clock.monotonic()) }),
    running: children.Children<Size>.new(max_unread_bytes),
  }
}

pub fn Supervisor.time_until_start(self) -> Duration {
  starts = @slots.filter_map(slot => if slot.phase is :due(time) { time } else { none })
  if starts.min() is some(next) { max(next - Clock.monotonic(), 0s) } else { forever }
}

pub fn Supervisor.start_due(edit self, edit advisers: Hub) {
  for helper, edit slot in @slots {
    if not (slot.phase is :due(time) and time <= Clock.monotonic()) { continue }
    options = exec.Start {
      input: :pipe,
      output: :pipe,
      error: :inherit,
      // A helper may be a script, and nothing that it started should outlive it.
      group: :tree(0s),
    }

    started = exec.start(exec.any_program(slot.command.program, slot.command.arguments), options)
    if not @running.add(helper, started, stop: exec.StopOptions { grace }) {
      panic("a helper is due only once its last run has ended")
    }

    slot.phase = :running(Clock.monotonic())
    advisers.helper_started(helper)
  }
}

// Doesn't wait for the helper to end. Once it has, it's restarted as after a crash.
pub fn Supervisor.stop(edit self, helper: Size) { @running.stop(helper) }

// How long the caller may wait before a helper's time to catch up is over, if any is behind.
pub fn Supervisor.time_left(self) -> Duration? { @slots.filter_map(slot => slot.time_left).min() }

// Takes a wait off the time that helpers have to catch up. The next `wait` stops any that has none.
pub fn Supervisor.count_down(edit self, waited: Duration) {
  for helper, edit slot in @slots {
    left = slot.time_left else continue
    slot.time_left = if left > waited { left - waited } else { none }
    if slot.time_left is none { @running.set_time_limit(helper, 0s) }
  }
}

// Moves bytes until there's something for `deliver`. Canceling it loses nothing.
pub fn Supervisor.wait(edit self) { @running.wait() }

// Tells the hub what the helpers have done.
pub fn Supervisor.deliver(edit self, edit advisers: Hub) {
  while @running.next() is some(event) {
    match event {
      :output(helper, bytes) => @read_lines(helper, bytes, false, edit advisers)
      :error(_, _) => panic("a helper's standard error isn't piped")
      :writable(helper) => {
        @running.set_time_limit(helper, forever)
        @slots[helper].time_left = none
        backlog = replace(edit @slots[helper].backlog, "")
        @send(helper, backlog)
      }
      :exited(helper, run) => {
        @read_lines(helper, [], true, edit advisers)
        advisers.helper_ended(helper, describe(run.status))
        @slots[helper].schedule_restart(Clock.monotonic())
      }
    }
  }
}

fn Supervisor.read_lines(
  edit self,
  helper: Size,
  take bytes: List<u8>,
  has_ended: Bool,
  edit advisers: Hub,
) {
  edit lines = @slots[helper].lines
  loop {
    has_line = lines.next_from_buffer(edit bytes, has_ended) catch _ {
      advisers.helper_garbled(helper, "a line is longer than {max_line_bytes >> 20} MiB")
      continue
    }

    if not has_line { return }
    advisers.hear_helper(helper, lines.line())
  }
}

fn Slot.schedule_restart(edit self, ended_at: MonotonicTime) {
  if @phase is :running(since) and ended_at - since >= steady_run {
    @restart_delay = first_restart_delay
  }

  self = Slot {
    command: @command,
    phase: :due(ended_at + @restart_delay),
    restart_delay: min(@restart_delay * 2, longest_restart_delay),
  }
}

fn describe(status: exec.ExitStatus) -> Text {
  match status {
    :exited(code) => "it exited with code {code}"
    :killed(signal) => "it was killed by signal {signal}"
    :not_runnable => "its program can't be run"
    :failed(cause) => "it couldn't be started: {cause}"
    :needs_terminal => "it tried to use the terminal"
    :too_large => "it wrote too much"
    // Only `count_down` sets a time limit, and only `send` stops a helper that isn't down already.
    :timed_out => "it stopped reading its input"
    :canceled => "it closed its input"
  }
}

// Queues the hub's messages for the helpers, without waiting for any of them.
pub fn Supervisor.send_all(edit self, edit advisers: Hub) {
  for helper in 0..@slots.size {
    @send(helper, messages.to_lines(advisers.take_for_helper(helper)))
  }
}

fn Supervisor.send(edit self, helper: Size, lines: Str) {
  if lines.is_empty() { return }
  if not @slots[helper].backlog.is_empty() { return @hold_back(helper, lines) }
  match @running.send(helper, lines) {
    :queued => {}
    :full => @hold_back(helper, lines)
    :closed => @running.stop(helper)
  }
}

// Only the backlog counts against a helper. Its queue may hold all of the open documents, which a
// restart would just send again.
fn Supervisor.hold_back(edit self, helper: Size, lines: Str) {
  edit slot = @slots[helper]
  if slot.backlog.size <= max_backlog_bytes < slot.backlog.size + lines.size {
    slot.time_left = time_to_catch_up
  }

  slot.backlog.add(lines)
}

// Ends the helpers' input, which asks them to exit, and stops those that don't.
pub fn Supervisor.shut_down(edit self) {
  for helper in 0..@slots.size { @running.close(helper) }
  tasks.limit_waits(grace, () => {
    while not @running.is_empty() and not tasks.is_canceled() {
      @running.wait()
      while @running.next() is not none {}
    }
  })

  @running.stop_all()
}

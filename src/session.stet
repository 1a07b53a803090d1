// The event loop. It waits for the editor, the helpers and the next deadline together.
import io
import queue
import streams
import system
import tasks
import ./coverage { Coverage }
import ./hub { Hub }
import ./messages
import ./stopwatch { Stopwatch, Wait }
import ./supervisor { HelperCommand, Supervisor }

// A second task writes to the editor, so that one that isn't reading holds nothing else up. It
// takes lines from `batches`, and puts a receipt in `receipts` for each batch that it has written.
shared port Batches = queue.Queue<Text> { handle }
shared port Receipts = queue.Queue<Receipt> { handle }

data Receipt {}

fn batches(take request: queue.Request<Text>) -> queue.Response<Text> { Batches.handle(request) }

fn receipts(take request: queue.Request<Receipt>) -> queue.Response<Receipt> {
  Receipts.handle(request)
}

// The editor's lines are handled for this long at a time, since one read can hold many seconds of
// work, and the helpers and the limit on lateness would have to wait for all of it.
const editors_turn = 500ms

type Input = open | ended | failed(system.FsError)

type Session {
  advisers: Hub,
  supervisor: Supervisor,
  watch: Stopwatch,
  lines: streams.LineReader = streams.LineReader.new(system.no_limit),
  unheard: List<u8>? = none,  // the last read, until all of its lines have been handled
  input: Input = :open,
  is_writing: Bool = false,
}

// Serves the editor until its input ends and every request has had its reply, or until the task is
// canceled.
pub fn run(commands: [HelperCommand], time_to_answer: Duration, assigned: Map<Text, Coverage>) {
  var session = Session {
    advisers: Hub.new(commands.map(command => command.name), time_to_answer, assigned),
    supervisor: Supervisor.new(commands),
    watch: Stopwatch.new(),
  }

  // There's room for the batch that's being written, and for the last.
  with Batches = queue.Queue<Text>.new(2), Receipts = queue.Queue<Receipt>.new(2) {
    _ = tasks.all(() => session.serve(), () => tasks.uncanceled(forever, write_batches))
  }

  if session.input is :failed(cause) { fail cause }
}

fn write_batches() {
  while queue.pop(batches) is :ok(lines) {
    io.write_stdout(lines)
    if not queue.try_put(receipts, Receipt {}) { panic("at most two batches are outstanding") }
  }
}

fn Session.serve(edit self) {
  while not tasks.is_canceled() and (@input is :open or @advisers.has_waiting_requests()) {
    @supervisor.start_due(edit @advisers)
    @supervisor.send_all(edit @advisers)
    if not @is_writing { @send_to_editor() }
    waited = @wait()
    @count_time(waited)

    // The editor's changes come first, so that this round's replies are for its latest text.
    @hear_editor()
    @supervisor.deliver(edit @advisers)
    for hung in @advisers.expire() { @supervisor.stop(hung) }
  }

  @advisers.cancel_all("the go-between is stopping")
  @send_to_editor()
  queue.close(batches)
  @supervisor.shut_down()
}

fn Session.send_to_editor(edit self) {
  lines = messages.to_lines(@advisers.take_for_editor())
  if lines.is_empty() { return }
  if not queue.try_put(batches, lines) { panic("at most two batches are outstanding") }
  @is_writing = true
}

// Waits until there's something to do, and notes what has come from the editor.
fn Session.wait(edit self) -> Wait {
  may_read = @input is :open and @unheard is none

  // If the editor has lines left over, this sleep just lets the other tasks run.
  longest = if @unheard is none { @supervisor.time_until_start() } else { 0s }
  limit = [@advisers.time_left(), @supervisor.time_left()].filter_map(time => time).min()
  edit children = @supervisor
  (_, _, input, receipt, waited) = tasks.race(
    () => children.wait(),
    () => tasks.sleep(longest),
    () => read_input(may_read),
    () => queue.pop(receipts),
    () => stopwatch.wait(limit),
  )

  if receipt is :ok(_) { @is_writing = false }
  @note_input(input)
  waited
}

// If it may not read, it waits to be canceled, since it would otherwise win every race.
fn read_input(may_read: Bool) -> Stdin.read {
  if may_read { return Stdin.read(64 << 10) }
  _ = tasks.sleep(forever)
  :canceled
}

fn Session.note_input(edit self, take input: Stdin.read) {
  match take input {
    :ok(bytes) => @unheard = bytes
    :closed => {
      @input = :ended
      @unheard = []  // The last line may have had no line break.
    }
    :failed(cause) => @input = :failed(cause)
    :malformed => @input = :failed(:other)
    :timed_out | :canceled => {}
  }
}

// Work is counted only after the next wait, so the helpers are read again before it ends a request.
fn Session.count_time(edit self, waited: Wait) {
  lap = @watch.end_lap(waited)
  @advisers.note_work(lap.worked)
  @advisers.note_wait(lap.waited)
  @supervisor.count_down(lap.waited)
}

// Handles the editor's lines until there are none left, or its turn is over.
fn Session.hear_editor(edit self) {
  var bytes = @unheard.take() else return
  end = Clock.monotonic() + editors_turn
  loop {
    has_line = @lines.next_from_buffer(edit bytes, @input is :ended) catch _ {
      panic("the editor's lines have no limit")
    }

    if not has_line { return }
    @advisers.hear_editor(@lines.line())
    if Clock.monotonic() >= end { break }
  }

  @unheard = bytes
}

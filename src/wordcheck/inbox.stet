// The messages on standard input, read far enough ahead to tell which texts are outdated.
import error
import json
import streams
import system
import tasks
import /src/messages { ToHelper }

// `new_texts` counts each document's opens and changes in `waiting`, if it has any.
pub type Inbox {
  lines: streams.LineReader = streams.LineReader.new(system.no_limit),
  has_ended: Bool = false,
  waiting: Deque<ToHelper> = Deque(),
  new_texts: Map<Text, Int> = Map(),
}

pub fn Inbox.new() -> Inbox { Inbox {} }

// Waits for the next message. Returns none once the input has ended.
pub fn Inbox.next(edit self) -> ToHelper? {
  while @waiting.is_empty() and not @has_ended { _ = @read(forever) }
  message = try @waiting.pop_front()
  if doc_changed_by(message) is some(doc) {
    @new_texts[doc] -= 1
    if @new_texts[doc] == 0 { @new_texts.swap_remove(doc) }
  }

  message
}

// Whether an open or a change for that document has already arrived. It doesn't wait for one.
pub fn Inbox.has_new_text(edit self, doc: Text) -> Bool {
  while not @new_texts.has(doc) {
    if @has_ended or not @read(0s) { return false }
  }

  true
}

// Returns false if nothing comes in that time.
fn Inbox.read(edit self, patience: Duration) -> Bool {
  (input, _) = tasks.race(() => Stdin.read(64 << 10), () => tasks.sleep(patience))
  var bytes = List<u8>()
  match take input {
    :ok(more) => bytes = more
    :closed => @has_ended = true
    :failed(cause) => fail error.other("can't read its input: {cause}")
    :malformed => fail error.other("can't read its input")
    :timed_out | :canceled => return false
  }

  while @lines.next_from_buffer(edit bytes, @has_ended) {
    message = json.decode<ToHelper>(@lines.line())
    if doc_changed_by(message) is some(doc) { @new_texts.increment(doc) }
    @waiting.push_back(message)
  }

  true
}

fn doc_changed_by(message: ToHelper) -> Text? {
  match message {
    :open(open) => open.doc
    :change(change) => change.doc
    :close(_) | :ask(_) | :cancel(_) => none
  }
}

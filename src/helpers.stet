// What's known of one helper, and what's waiting to be sent to it.
import ./coverage { Coverage }
import ./messages { ToHelper }
import ./stopwatch { HelperTime }

// A helper is `starting` from when it's run until it says hello.
pub type State = starting | ready | down

// A helper is hung once it has missed this many deadlines, with its patience or more between the
// first and the last.
const misses_to_hang = 3
const first_patience = 30s

// The deadlines that a helper has missed in this run, since its last line.
pub data Misses { count: Size, first: HelperTime }

pub type Helper {
  pub readonly name: Text,
  pub readonly coverage: Coverage,
  pub readonly state: State = :starting,
  topics: List<Text>? = none,  // from its last hello, if it has ever said one
  has_garbled: Bool = false,
  pub readonly misses: Misses? = none,
  pub readonly patience: Duration = first_patience,
  pub readonly outbox: List<ToHelper> = [],
}
  claim @patience >= 30s
  claim every method except [send] { @outbox.is_empty() or @outbox == old @outbox }

pub fn Helper.new(name: Str, take coverage: Coverage) -> Helper { Helper { name, coverage } }

pub fn Helper.assign(edit self, take coverage: Coverage) { @coverage = coverage }

pub fn Helper.start(edit self) {
  @state = :starting
  @has_garbled = false
  @misses = none
}

pub fn Helper.greet(edit self, topics: [Text]) {
  @state = :ready
  @topics = topics
}

pub fn Helper.stop(edit self) {
  @state = :down
  @outbox.clear()
}

// Until a helper has said hello, any topic might be one of its own.
pub fn Helper.may_know(self, topic: Text) -> Bool {
  if @topics is some(known) { known.has(topic) } else { true }
}

// Returns true only the first time in each run, so that a helper can't flood the editor.
pub fn Helper.note_garbled_line(edit self) -> Bool { not replace(edit @has_garbled, true) }

pub fn Helper.note_line(edit self) { @misses = none }

pub fn Helper.note_answer_in_time(edit self) { @patience = first_patience }

// How long it is until enough misses make it hung. Returns none if it has had no miss, or if that
// time has come.
pub fn Helper.patience_left(self, now: HelperTime) -> Duration? {
  left = (try @misses).first + @patience - now
  if left > 0s { left } else { none }
}

// Returns whether these misses make it hung. If so, it gets twice as long in its next run, so that
// one that's only slow gets through in the end.
pub fn Helper.note_misses(edit self, count: Size, now: HelperTime) -> Bool {
  if count == 0 { return false }
  misses = Misses { count: (@misses?.count else 0) + count, first: @misses?.first else now }
  @misses = misses
  is_hung = misses.count >= misses_to_hang and now - misses.first >= @patience
  if is_hung { @patience *= 2 }
  is_hung
}

pub spec fn Helper.may_read(self, message: ToHelper) -> Bool {
  match message {
    :open(open) => @coverage.covers(open.doc)
    :change(change) => @coverage.covers(change.doc)
    :ask(question) => @coverage.covers(question.doc)
    :close(_) | :cancel(_) => true
  }
}

// A helper that isn't ready needs no news of the text, since it gets all of that after its hello.
pub fn Helper.send(edit self, message: ToHelper) {
  proved require @may_read(message)

  if @state is :ready { @outbox.push(message) }
}

pub fn Helper.take_messages(edit self) -> List<ToHelper> { @outbox.take() }

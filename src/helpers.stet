// What's known of one helper, and what's waiting to be sent to it.
import ./messages { ToHelper }

// A helper is `starting` from when it's run until it says hello.
pub type State = starting | ready | down

pub type Helper {
  pub readonly name: Text,
  pub readonly state: State = :starting,
  topics: List<Text>? = none,  // from its last hello, if it has ever said one
  has_garbled: Bool = false,
  pub readonly outbox: List<ToHelper> = [],
}

pub fn Helper.new(name: Str) -> Helper { Helper { name } }

pub fn Helper.start(edit self) {
  @state = :starting
  @has_garbled = false
}

pub fn Helper.greet(edit self, topics: [Text]) {
  @state = :ready
  @topics = topics
}

pub fn Helper.stop(edit self) {
  @state = :down
  @outbox.clear()
}

// Until a helper has said hello, any topic might be one of its own.
pub fn Helper.may_know(self, topic: Text) -> Bool {
  if @topics is some(known) { known.has(topic) } else { true }
}

// Returns true only the first time in each run, so that a helper can't flood the editor.
pub fn Helper.note_garbled_line(edit self) -> Bool { not replace(edit @has_garbled, true) }

// A helper that isn't ready needs no news of the text, since it gets all of that after its hello.
pub fn Helper.send(edit self, message: ToHelper) {
  if @state is :ready { @outbox.push(message) }
}

pub fn Helper.take_messages(edit self) -> List<ToHelper> { @outbox.take() }

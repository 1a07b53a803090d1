// Plays generated sessions with helpers that are mostly silent. A plain model works out from
// NOTES.md when each is hung, and when each request gets its reply.
import json
import ./hub { Hub }
import ./messages { Ask, Assign, Cancel, FromEditor, FromHelper, Hello, HelperAnswer, Open }

const names: List<Text> = ["a", "b"]
const topics: List<List<Text>> = [["fix", "hover"], ["fix"]]
const time_to_answer = 2s

type Who = Int where 0 <= it <= 1
type Work = Int where 0 <= it <= 14  // seconds
type Times = Int where 1 <= it <= 7
type Topic = fix | hover

// Two of the longest make just 30 s, and the next one falls a second short.
table Pause | seconds: Int {
  no_time   | 0
  brief     | 1
  long      | 14
  longest   | 15
}

table Chatter | line: Str {
  blank       | " "
  nonsense    | "Loading..."
  warnings    | `{"type":"warnings","doc":"other","version":1,"warnings":[]}`
}

type Step =
  | ask(Topic, Pause)
  | keep_asking(Topic, Times, Pause)
  | ask_while_busy(Topic, Work)
  | cancel_last
  | answer_last(Who)
  | chatter(Who, Chatter)
  | overlong_line(Who)
  | assign(Who, covers: Bool)
  | crash(Who)
  | come_up(Who)
  | all_come_up

type Steps = List<Step> where it.size <= 40
type State = starting | ready | down

// `hangs` counts those since it last answered in time.
type FakeHelper {
  state: State = :starting,
  has_ever_greeted: Bool = false,
  covers: Bool = true,
  misses: List<Duration> = [],
  hangs: Int = 0,
}

// Ids count up from 1, so each is its request's ticket too. `age` includes the go-between's work,
// and `deadline` doesn't.
type Request { id: Int, topic: Topic, deadline: Duration, awaited: List<Int>, age: Duration = 0s }

fn Request.is_too_old(self) -> Bool { @age >= time_to_answer + 10s }

// `owed` has what the editor should get next.
type World {
  advisers: Hub,
  now: Duration = 0s,
  helpers: List<FakeHelper> = [FakeHelper {}, FakeHelper {}],
  last_id: Int = 0,
  waiting: List<Request> = [],
  owed: List<Text> = [],
}

fn World.editor_says(edit self, message: FromEditor) { @advisers.hear_editor(json.encode(message)) }

fn World.helper_writes(edit self, who: Who, line: Str) {
  @helpers[who].misses.clear()
  @advisers.hear_helper(who, line)
}

fn World.play(edit self, step: Step) {
  match step {
    :ask(topic, pause) => @ask(topic, pause)
    :keep_asking(topic, times, pause) => for _ in 0..times { @ask(topic, pause) }
    :ask_while_busy(topic, seconds) => {
      @ask(topic, :no_time)
      for _ in 0..seconds { @pass_a_second(is_busy: true) }
    }
    :cancel_last => {
      if @waiting.last()?.id == @last_id {
        _ = @waiting.pop()
        @owed.push("{@last_id} canceled")
      }

      @editor_says(:cancel(Cancel { id: @last_id }))
    }
    :answer_last(who) => @answer_last(who)
    :chatter(who, chatter) => @helper_writes(who, chatter.line)
    :overlong_line(who) => {
      @helpers[who].misses.clear()
      @advisers.helper_garbled(who, "too long")
    }
    :assign(who, covers) => @assign(who, covers)
    :crash(who) => if @helpers[who].state is not :down {
      @go_down(who, "crashed")
      @advisers.helper_ended(who, "crashed")
    }
    :come_up(who) => @come_up(who)
    :all_come_up => for who in [0, 0, 1, 1] { @come_up(who) }
  }

  @check_output()
}

fn World.ask(edit self, topic: Topic, pause: Pause) {
  @last_id += 1
  awaited = [0, 1].filter(who => {
    helper = @helpers[who]
    helper.covers
      and helper.state is not :down
      and (not helper.has_ever_greeted or topics[who].has(topic.name))
  })

  @waiting.push(Request { id: @last_id, topic, deadline: @now + time_to_answer, awaited })
  @editor_says(:ask(Ask { id: @last_id, doc: "d", topic: topic.name }))
  for _ in 0..pause.seconds { @pass_a_second() }
}

fn World.pass_a_second(edit self, is_busy: Bool = false) {
  if is_busy { @advisers.note_work(1s) } else { @advisers.note_wait(1s) }
  if not is_busy { @now += 1s }
  for edit request in @waiting { request.age += 1s }
  now = @now
  var hung = List<Size>()
  for who in 0..2 {
    missed = @waiting.count(request => request.deadline == now and request.awaited.has(who))
    edit helper = @helpers[who]
    helper.misses.grow_by(missed, now)
    if missed > 0
        and helper.misses.size >= 3
        and now - helper.misses[0] >= 30s * 2.pow(helper.hangs) {
      helper.hangs += 1
      hung.push(who)
      @go_down(who, "it stopped answering")
    }

    @stop_awaiting(who, request => request.deadline == now or request.is_too_old())
  }

  expect @advisers.expire() == hung
  @check_output()
}

fn World.answer_last(edit self, who: Who) {
  id = @last_id
  if @helpers[who].state is :ready
      and @waiting.any(each => each.id == id and each.awaited.has(who)) {
    @helpers[who].hangs = 0
    @stop_awaiting(who, request => request.id == id)
  }

  @helper_writes(who, json.encode(FromHelper.answer(HelperAnswer { id })))
}

fn World.assign(edit self, who: Who, covers: Bool) {
  @helpers[who].covers = covers
  if not covers { @stop_awaiting(who, _ => true) }
  @editor_says(:assign(Assign { name: names[who], docs: if covers { ["d"] } else { [] } }))
}

fn World.go_down(edit self, who: Who, reason: Str) {
  @helpers[who].state = :down
  @owed.push("{names[who]}: {reason}")
  @stop_awaiting(who, _ => true)
}

fn World.come_up(edit self, who: Who) {
  match @helpers[who].state {
    :down => {
      @helpers[who] = FakeHelper { ..@helpers[who], state: :starting, misses: [] }
      @advisers.helper_started(who)
    }
    :starting => {
      @helpers[who] = FakeHelper { ..@helpers[who], state: :ready, has_ever_greeted: true }
      @stop_awaiting(who, request => not topics[who].has(request.topic.name))
      @helper_writes(who, json.encode(FromHelper.hello(Hello { topics: topics[who] })))
    }
    :ready => {}
  }
}

fn World.stop_awaiting(edit self, who: Who, test: fn(Request) -> Bool) {
  for edit request in @waiting {
    if test(request) { request.awaited.retain(other => other != who) }
  }
}

fn World.check_output(edit self) {
  for request in @waiting.take() {
    if request.awaited.is_empty() {
      @owed.push("{request.id} done")
    } else {
      @waiting.push(request)
    }
  }

  var got = List<Text>()
  for message in @advisers.take_for_editor() {
    if message is :reply(reply) { got.push("{json.encode(reply.id)} {reply.status}") }
    if message is :helper(news) and news.event is :down and news.reason is some(reason) {
      got.push("{news.name}: {reason}")
    }
  }

  expect got.sorted() == @owed.take().sorted()

  // The go-between has to wake in time for each reply.
  for request in @waiting {
    expect @advisers.time_left() is some(left)
      and left <= min(request.deadline - @now, time_to_answer + 10s - request.age)
  }
}

test "a helper is taken for hung just when the rule says, and every request has one reply" (
  steps: Steps,
) {
  var world = World { advisers: Hub.new(names, time_to_answer) }
  world.editor_says(:open(Open { doc: "d", version: 1, text: "" }))
  for step in steps { world.play(step) }
  for who in 0..2 { world.play(:assign(who, true)) }

  // Whatever came before, silence ends in a restart, and the next one takes twice as long.
  for _ in 0..2 {
    while world.helpers.any(helper => helper.state is not :down) { world.ask(:fix, :longest) }
    world.play(:all_come_up)
  }

  expect not world.advisers.has_waiting_requests()
}

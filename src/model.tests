// Plays generated sessions against the hub, in which the editor and two slow helpers act in any
// order. No character is typed twice, so a character's identity says where a result belongs.
import json
import ./hub { Hub }
import ./messages {
  Advice, AllWarnings, Ask, Cancel, Change, Findings, FromEditor, FromHelper, Hello, Open, Reply,
  ToHelper,
}
import ./samples { Near, between, put, span }
import ./suggestions { Suggestion }
import ./warnings { Warning }

const names: List<Text> = ["a", "b"]

type Who = Int where 0 <= it <= 1
type Few = Int where 0 <= it <= 2

type Step =
  | replace(from: Near, to: Near, added: Few)
  | reopen
  | ask(id: Few)
  | cancel(id: Few)
  | work(Who, extra_messages: Few)
  | crash(Who)
  | half_deadline_passes

type Steps = List<Step> where it.size <= 40

// `reported` is the text that it last sent warnings on.
type FakeHelper {
  is_up: Bool = false,
  inbox: List<ToHelper> = [],
  text: Text = "",
  reported: Text = "",
}

type World {
  advisers: Hub,
  now: MonotonicTime,
  helpers: List<FakeHelper> = [FakeHelper {}, FakeHelper {}],
  text: Text = "",
  version: Size = 0,
  next_char: u8 = '!',
  shown: AllWarnings? = none,
  owed: List<Int> = [],
}

fn World.fresh_text(edit self, size: Int) -> Text {
  var text = ""
  for _ in 0..size {
    text.push(@next_char)
    @next_char += 1
  }

  text
}

fn World.editor_says(edit self, message: FromEditor) {
  @advisers.hear_editor(json.encode(message), @now)
}

fn World.helper_says(edit self, who: Who, message: FromHelper) {
  @advisers.hear_helper(who, json.encode(message))
}

fn World.play(edit self, step: Step) {
  match step {
    :replace(from, to, added) => {
      place = between(from % (@text.size + 1), to % (@text.size + 1))
      text = @fresh_text(added)
      @text.replace_range(place.start, place.end, text)
      @version += 1
      @editor_says(:change(Change { doc: "d", version: @version, span: place, text }))
    }
    :reopen => {
      @text = @fresh_text(if @next_char == '!' { 8 } else { 2 })
      @version = 0
      @editor_says(:open(Open { doc: "d", version: 0, text: @text }))
    }
    :ask(id) => {
      @owed.push(id)
      @editor_says(:ask(Ask { id, doc: "d", topic: "fix", combine: true }))
    }
    :cancel(id) => @editor_says(:cancel(Cancel { id }))
    :work(who, extra_messages) => for _ in 0..=extra_messages { @work(who) }
    :crash(who) => {
      @helpers[who] = FakeHelper { reported: @helpers[who].reported }
      @advisers.helper_ended(who, "crashed")
    }
    :half_deadline_passes => {
      @now += 1s
      @advisers.expire(@now)
    }
  }

  for who in 0..2 { @helpers[who].inbox.append(@advisers.take_for_helper(who)) }
  @check_output()
}

// A helper warns of every character, and offers to bracket every pair.
fn World.work(edit self, who: Who) {
  edit helper = @helpers[who]
  if not replace(edit helper.is_up, true) {
    @advisers.helper_started(who)
    return @helper_says(who, :hello(Hello { topics: ["fix"] }))
  }

  if helper.inbox.is_empty() { return }
  match helper.inbox.remove(0) {
    :open(open) => {
      helper.text = open.text
      @report(who, open.version)
    }
    :change(change) => {
      helper.text.replace_range(change.span.start, change.span.end, change.text)
      @report(who, change.version)
    }
    :ask(question) => {
      fixes = List.filled_by(max(helper.text.size - 1, 0), at => {
        Suggestion { title: "bracket", edits: [put(at, at + 2, "[{helper.text[at..at + 2]}]")] }
      })

      @helper_says(who, :answer(Advice { id: question.id, suggestions: fixes }))
    }
    :close(_) | :cancel(_) => {}
  }
}

fn World.report(edit self, who: Who, version: Size) {
  text = @helpers[who].text
  found =
    List.filled_by(text.size, at => Warning { span: span(at, at + 1), message: text[at..at + 1] })
  @helpers[who].reported = text
  @helper_says(who, :warnings(Findings { doc: "d", version, warnings: found }))
}

fn World.check_output(edit self) {
  for message in @advisers.take_for_editor() {
    match message {
      :reply(reply) => @check_reply(reply)
      :warnings(all) => @shown = all
      :helper(news) => if news.event is :garbled { panic("no helper garbles a line") }
      :error(_) => panic("the editor makes no mistakes")
    }
  }

  shown = @shown else panic("an open document has warnings")
  var expected = List<Text>()
  for at, char in @text.bytes {
    from = [0, 1].filter(who => @helpers[who].reported.has(char)).map(who => names[who])
    if not from.is_empty() { expected.push("{at}-{at + 1} {Char(char)} {from}") }
  }

  expect shown.version == @version
  expect shown.warnings.map(w => "{w.span.start}-{w.span.end} {w.message} {w.from}") == expected
}

fn World.check_reply(edit self, reply: Reply) {
  @owed.remove(@owed.find(reply.id) else panic("a reply that wasn't owed"))
  results = reply.result else return
  combined = results.combined else panic("every request asks to combine")
  expect results.version == @version
  edits = results.suggestions.flat_map(offer => offer.edits)
  expect Set.of(edits).size == edits.size
  for each in edits + combined.edits {
    expect each.text == "[{@text[each.span.start..each.span.end]}]"
  }

  for at in 0..@text.size {
    expect combined.edits.count(each => each.span.start <= at < each.span.end) <= 1
  }
}

test "the rules hold in whatever order things happen" (steps: Steps) {
  var world = World { advisers: Hub.new(names, 2s), now: Clock.monotonic() }
  for step in [Step.reopen, :work(0, 0), :ask(0)] { world.play(step) }
  for step in steps { world.play(step) }
  for _ in 0..2 { world.play(:half_deadline_passes) }
  expect world.owed.is_empty()

  for who in 0..2 {
    while not world.helpers[who].is_up or world.helpers[who].inbox.size > 0 {
      world.play(:work(who, 0))
    }

    expect world.helpers[who].text == world.text
  }
}

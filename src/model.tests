// Plays generated sessions against the hub, in which the editor and two slow helpers act in any
// order. A plain model works out from NOTES.md what the editor should get.
import json
import ./hub { Hub }
import ./marks { Mark }
import ./messages {
  Advice, AllWarnings, Ask, Cancel, Change, Close, Findings, FromEditor, FromHelper, Hello, Open,
  Reply, ToHelper,
}
import ./samples { Near, between, put }
import ./spans { Span }
import ./suggestions { Suggestion }
import ./warnings { MergedWarning, Severity, Warning }

const names: List<Text> = ["a", "b"]
const severities: List<Severity> = [:error, :hint]

type Who = Int where 0 <= it <= 1
type Few = Int where 0 <= it <= 2
type Doc = d | e

// Places are counted in characters.
type Step =
  | replace(Doc, from: Near, to: Near, added: Few)
  | type_at(Doc, at: Near, removed: Few, added: Few)
  | open(Doc)
  | close(Doc)
  | ask(Doc, id: Few)
  | cancel(id: Few)
  | work(Who, extra_messages: Few)
  | crash(Who)
  | half_deadline_passes

type Steps = List<Step> where it.size <= 40

// `history` has every text that the name has had, and `opened_at` is an index in it. `reported` has
// the places that each helper last warned of.
type Buffer {
  is_open: Bool = false,
  version: Size = 0,
  history: List<Text> = [""],
  opened_at: Size = 0,
  reported: List<List<Mark>> = [[], []],
  shown: AllWarnings? = none,
}

fn Buffer.latest(self) -> Size { @history.size - 1 }
fn Buffer.text(self) -> Str { @history[@latest()] }

// `sent_at` is the index in its document's history of the text that the editor had then.
type Mail { message: ToHelper, doc: Doc, sent_at: Size }

type FakeHelper { is_up: Bool = false, inbox: List<Mail> = [], texts: Map<Doc, Text> = Map() }

type World {
  advisers: Hub,
  now: MonotonicTime,
  helpers: List<FakeHelper> = [FakeHelper {}, FakeHelper {}],
  buffers: Map<Doc, Buffer> = Map.of(Doc.all, doc => (doc, Buffer {})),
  chars_typed: Size = 0,
  owed: List<(Int, Doc)> = [],
}

fn doc_named(name: Str) -> Doc { Doc.from_name(name) else panic("there's no such document") }

fn World.fresh_text(edit self, char_count: Size) -> Text {
  var text = ""
  for _ in 0..char_count {
    text.push_char(marks.nth_char(@chars_typed))
    @chars_typed += 1
  }

  text
}

fn World.editor_says(edit self, message: FromEditor) {
  @advisers.hear_editor(json.encode(message), @now)
}

fn World.helper_says(edit self, who: Who, message: FromHelper) {
  @advisers.hear_helper(who, json.encode(message))
  @collect_mail()
}

fn World.play(edit self, step: Step) {
  match step {
    :replace(doc, from, to, added) => @change(doc, @place(doc, from, to), added)
    :type_at(doc, at, removed, added) => @change(doc, @place(doc, at, at + removed), added)
    :open(doc) => @open(doc)
    :close(doc) => {
      @buffers[doc] = Buffer { history: @buffers[doc].history }
      @editor_says(:close(Close { doc: doc.name }))
    }
    :ask(doc, id) => {
      @owed.push((id, doc))
      @editor_says(:ask(Ask { id, doc: doc.name, topic: "fix", combine: true }))
    }
    :cancel(id) => @editor_says(:cancel(Cancel { id }))
    :work(who, extra_messages) => for _ in 0..=extra_messages { @work(who) }
    :crash(who) => {
      @helpers[who] = FakeHelper {}
      @advisers.helper_ended(who, "crashed")
    }
    :half_deadline_passes => {
      @now += 1s
      @advisers.expire(@now)
    }
  }

  @collect_mail()
  @check_output()
}

fn World.place(self, doc: Doc, from: Size, to: Size) -> Span {
  places = marks.boundaries(@buffers[doc].text())
  between(places[from % places.size], places[to % places.size])
}

fn World.open(edit self, doc: Doc) {
  text = @fresh_text(if @buffers[doc].latest() == 0 { 8 } else { 3 })
  history = @buffers[doc].history + [text]
  @buffers[doc] = Buffer { is_open: true, opened_at: history.size - 1, history }
  @editor_says(:open(Open { doc: doc.name, version: 0, text }))
}

// Typing in a document that's closed opens it instead, so that most of a session has text.
fn World.change(edit self, doc: Doc, place: Span, added: Few) {
  if not @buffers[doc].is_open { return @open(doc) }
  text = @fresh_text(added)
  edit buffer = @buffers[doc]
  buffer.history.push("{buffer.text()[..place.start]}{text}{buffer.text()[place.end..]}")
  buffer.version += 1
  @editor_says(:change(Change { doc: doc.name, version: buffer.version, span: place, text }))
}

fn World.collect_mail(edit self) {
  for who in 0..2 {
    for message in @advisers.take_for_helper(who) {
      doc = doc_named(match message {
        :open(open) => open.doc
        :change(change) => change.doc
        :close(close) => close.doc
        :ask(question) => question.doc
        :cancel(_) => continue
      })

      @helpers[who].inbox.push(Mail { message, doc, sent_at: @buffers[doc].latest() })
    }
  }
}

fn World.work(edit self, who: Who) {
  edit helper = @helpers[who]
  if not replace(edit helper.is_up, true) {
    @advisers.helper_started(who)
    return @helper_says(who, :hello(Hello { topics: ["fix"] }))
  }

  if helper.inbox.is_empty() { return }
  mail = helper.inbox.remove(0)
  match mail.message {
    :open(open) => {
      helper.texts[mail.doc] = open.text
      @report(who, mail, open.version)
    }
    :change(change) => {
      helper.texts[mail.doc].replace_range(change.span.start, change.span.end, change.text)
      @report(who, mail, change.version)
    }
    :ask(question) => {
      text = helper.texts[mail.doc]
      fixes = marks.spans_of(text, 2).map(pair => Suggestion {
        title: "bracket",
        edits: [put(pair.start, pair.end, "[{text[pair.start..pair.end]}]")],
      })

      @helper_says(who, :answer(Advice { id: question.id, suggestions: fixes }))
    }
    :close(_) => { helper.texts.swap_remove(mail.doc) }
    :cancel(_) => {}
  }
}

// A helper warns of every span of none, one or three characters.
fn World.report(edit self, who: Who, mail: Mail, version: Size) {
  text = @helpers[who].texts[mail.doc]
  edit buffer = @buffers[mail.doc]
  expect text == buffer.history[mail.sent_at]
  places = [0, 1, 3].flat_map(char_count => marks.spans_of(text, char_count))
  if buffer.is_open and mail.sent_at >= buffer.opened_at {
    buffer.reported[who] = places.map(place => Mark.of(place, text))
  }

  found = places.map(place => {
    Warning { span: place, message: "{Mark.of(place, text)}", severity: severities[who] }
  })

  @helper_says(who, :warnings(Findings { doc: mail.doc.name, version, warnings: found }))
}

fn World.check_output(edit self) {
  for message in @advisers.take_for_editor() {
    match message {
      :reply(reply) => @check_reply(reply)
      :warnings(all) => @buffers[doc_named(all.doc)].shown = all
      :helper(news) => if news.event is :garbled { panic("no helper garbles a line") }
      :error(_) => panic("the editor makes no mistakes")
    }
  }

  for _, buffer in @buffers { buffer.check_warnings() }
}

fn Buffer.check_warnings(self) {
  expect (@shown is not none) == @is_open
  shown = @shown else return
  expected = Set.of(@reported[0] + @reported[1]).keys().filter_map(mark => {
    from = [0, 1].filter(who => @reported[who].has(mark))
    MergedWarning {
      span: try mark.find_rest(@text()),
      message: "{mark}",
      severity: severities[from[0]],
      from: from.map(who => names[who]),
    }
  })

  expect shown.version == @version
  expect shown.warnings.map(each => (each.span.start, each.span.end)).is_sorted()
  expect shown.warnings.sorted_by(each => each.message[..])
    == expected.sorted_by(each => each.message[..])
}

fn World.check_reply(edit self, reply: Reply) {
  // A refusal is for the latest request with its id, and any other reply for the first.
  owed = if reply.status is :refused {
    @owed.find_last_where(((id, _)) => id == reply.id)
  } else {
    @owed.find_where(((id, _)) => id == reply.id)
  }

  (_, doc) = @owed.remove(owed else panic("a reply that wasn't owed"))
  buffer = @buffers[doc]
  results = reply.result else return
  combined = results.combined else panic("every request asks to combine")
  expect results.version == buffer.version
  edits = results.suggestions.flat_map(offer => offer.edits)
  expect Set.of(edits).size == edits.size
  for each in edits + combined.edits {
    expect each.text == "[{buffer.text()[each.span.start..each.span.end]}]"
  }

  for at in 0..buffer.text().size {
    expect combined.edits.count(each => each.span.start <= at < each.span.end) <= 1
  }
}

test "the rules hold in whatever order things happen" (steps: Steps) {
  var world = World { advisers: Hub.new(names, 2s), now: Clock.monotonic() }
  for step in [Step.open(:d), :open(:e), :work(0, 0), :ask(:d, 0)] { world.play(step) }
  for step in steps { world.play(step) }
  for _ in 0..2 { world.play(:half_deadline_passes) }
  expect world.owed.is_empty()

  for who in 0..2 {
    while not world.helpers[who].is_up or world.helpers[who].inbox.size > 0 {
      world.play(:work(who, 0))
    }

    for doc, buffer in world.buffers {
      expect world.helpers[who].texts.get(doc) == if buffer.is_open { buffer.text() } else { none }
    }
  }
}

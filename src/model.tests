// Plays generated sessions against the hub, in which the editor and two slow helpers act in any
// order. A plain model works out from NOTES.md what the editor should get.
import json
import ./combining
import ./coverage { Coverage, Pattern }
import ./hub { Hub }
import ./marks { Mark }
import ./messages {
  AllWarnings, Ask, Assign, Cancel, Change, Close, FromEditor, FromHelper, Hello, HelperAnswer,
  HelperWarnings, Open, Question, Rename, Reply, Results, ToHelper, WarningList,
}
import ./samples { Near, between, put }
import ./spans { Edit, Span }
import ./suggestions { Offer, Suggestion }
import ./warnings { MergedWarning, Severity, Warning }

const names: List<Text> = ["a", "b"]
const topics: List<List<Text>> = [["fix", "hover"], ["fix"]]
const severities: List<Severity> = [:error, :hint]

type Who = Int where 0 <= it <= 1
type Few = Int where 0 <= it <= 2
type Doc = d | e
type Topic = fix | hover | weather

table Assignment | patterns: List<Pattern> | docs: List<Doc> {
  both           | ["**"]                  | [:d, :e]
  just_d         | ["d"]                   | [:d]
  just_e         | ["*", "!d"]             | [:e]
  neither        | []                      | []
}

// A rename is to the other name.
type Mistake = bad_change | bad_rename | rename_after_bad_change

// Places are counted in characters.
type Step =
  | replace(Doc, from: Near, to: Near, added: Few)
  | type_at(Doc, at: Near, removed: Few, added: Few)
  | open(Doc)
  | close(Doc)
  | rename(Doc)  // to the other name
  | mistake(Doc, Mistake)
  | ask(Doc, id: Few, combine: Bool)
  | ask_about(Doc, id: Few, Topic, place: (Near, Near)?)
  | cancel(id: Few)
  | work(Who, extra_messages: Few)
  | catch_up(Who)
  | crash(Who)
  | assign(Who, Assignment)
  | half_deadline_passes
  | editor_stops_or_resumes_reading

type Steps = List<Step> where it.size <= 40

// `history` has every text that the name has had, and `opened_at` is an index in it. `reported` has
// the places that each helper last warned of, and `gained_at` the index when it gained the
// document. A list is owed for each of the editor's messages that's meant to bring a fresh one.
type Buffer {
  is_open: Bool = false,
  version: Size = 0,
  history: List<Text> = [""],
  opened_at: Size = 0,
  reported: List<List<Mark>> = [[], []],
  gained_at: List<Size> = [0, 0],
  shown: AllWarnings? = none,
  is_list_owed: Bool = true,
}

fn Buffer.latest(self) -> Size { @history.size - 1 }
fn Buffer.text(self) -> Str { @history[@latest()] }

// `sent_at` is the index in its document's history of the text that the editor had then.
type Mail { message: ToHelper, doc: Doc, sent_at: Size }

type State = starting | ready | down

// `given` and `unanswered` are as they will be once it has read all of its mail.
type FakeHelper {
  state: State = :starting,
  has_ever_greeted: Bool = false,
  inbox: List<Mail> = [],
  texts: Map<Doc, Text> = Map(),
  given: Set<Text> = Set(),
  unanswered: List<Question> = [],
}

fn FakeHelper.has_work(self) -> Bool { @state is not :ready or @inbox.size > 0 }

fn FakeHelper.check_in(edit self, message: ToHelper, covered: [Doc]) {
  match message {
    :open(Open { doc, .. }) => {
      expect covered.has(doc_named(doc)) and not @given.has(doc)
      @given.add(doc)
    }
    :change(Change { doc, .. }) => expect covered.has(doc_named(doc)) and @given.has(doc)
    :ask(question) => {
      expect covered.has(doc_named(question.doc)) and @given.has(question.doc)
      @unanswered.push(question)
    }
    :cancel(Cancel { id }) => {
      expect @unanswered.any(question => question.id == id)
      @unanswered.retain(question => question.id != id)
    }
    :close(Close { doc }) => {
      expect @given.has(doc) and not @unanswered.any(question => question.doc == doc)
      @given.swap_remove(doc)
    }
  }
}

// One helper's share of a request. It's `due` to be asked before the step ends.
type Share =
  | not_needed
  | held
  | due
  | asked(ticket: Int, sent_at: Size)
  | answered(List<Suggestion>, sent_at: Size)
  | missing

// `texts` has each text that its document has had while it waited, under any name. A share's
// `sent_at` is an index in it.
type Request { ask: Ask, about: Mark?, deadline: Duration, shares: List<Share>, texts: List<Text> }

// `owed` has the replies that the editor should get when it next reads, without their reasons, and
// `owed_errors` the document that each error should name.
type World {
  advisers: Hub,
  now: Duration = 0s,
  assignments: List<Assignment> = [:both, :both],
  helpers: List<FakeHelper> = [FakeHelper {}, FakeHelper {}],
  buffers: Map<Doc, Buffer> = Map.of(Doc.all, doc => (doc, Buffer {})),
  chars_typed: Size = 0,
  waiting: List<Request> = [],
  owed: List<Reply> = [],
  owed_errors: List<Text?> = [],
  is_reading: Bool = true,
}

fn doc_named(name: Str) -> Doc { Doc.from_name(name) else panic("there's no such document") }

fn Doc.other(self) -> Doc {
  if self is :d { :e } else { :d }
}

fn World.fresh_text(edit self, char_count: Size) -> Text {
  var text = ""
  for _ in 0..char_count {
    text.push_char(marks.nth_char(@chars_typed))
    @chars_typed += 1
  }

  text
}

fn World.editor_says(edit self, message: FromEditor) { @advisers.hear_editor(json.encode(message)) }

fn World.helper_says(edit self, who: Who, message: FromHelper) {
  @advisers.hear_helper(who, json.encode(message))
  @settle()
}

fn World.play(edit self, step: Step) {
  match step {
    :replace(doc, from, to, added) => @change(doc, @place(doc, from, to), added)
    :type_at(doc, at, removed, added) => @change(doc, @place(doc, at, at + removed), added)
    :open(doc) => @open(doc)
    :close(doc) => {
      @forget(doc)
      @editor_says(:close(Close { doc: doc.name }))
    }
    :rename(doc) => @rename(doc, doc.other())
    :mistake(doc, mistake) => @make_mistake(doc, mistake)
    :ask(doc, id, combine) => @ask(Ask { id, doc: doc.name, topic: "fix", combine })
    :ask_about(doc, id, topic, place) => {
      about = place.map(((from, to)) => @place(doc, from, to))
      @ask(Ask { id, doc: doc.name, topic: topic.name, span: about, combine: true })
    }
    :cancel(id) => {
      @cancel_where(ask => ask.id == id)
      @editor_says(:cancel(Cancel { id }))
    }
    :work(who, extra_messages) => for _ in 0..=extra_messages { @work(who) }
    :catch_up(who) => while @helpers[who].has_work() { @work(who) }
    :crash(who) => @crash(who)
    :assign(who, assignment) => @assign(who, assignment)
    :half_deadline_passes => {
      @now += 1s
      @advisers.note_wait(1s)
      for hung in @advisers.expire() { @crash(hung) }  // hangs.tests checks which are hung.
    }
    :editor_stops_or_resumes_reading => @is_reading = not @is_reading
  }

  @settle()
  if @is_reading { @check_output() }
}

fn World.forget(edit self, doc: Doc) {
  @cancel_where(ask => ask.doc == doc.name)
  @buffers[doc] = Buffer { history: @buffers[doc].history }
}

// The editor takes each of these to have worked. So the name that it meant to give a new text can't
// keep the old one, and the error has to say so.
fn World.make_mistake(edit self, doc: Doc, mistake: Mistake) {
  if mistake is not :bad_rename {
    @owed_errors.push(doc.name)
    @forget(doc)
    @advisers.hear_editor(json.object().text("type", "change").text("doc", doc.name).finish())
    if mistake is :bad_change { return }
  }

  to = doc.other()
  @owed_errors.push(if @buffers[to].is_open { to.name } else { none })
  @forget(to)
  if mistake is :bad_rename {
    @advisers.hear_editor(json.object().text("type", "rename").text("to", to.name).finish())
  } else {
    @editor_says(:rename(Rename { doc: doc.name, to: to.name }))
  }
}

fn World.crash(edit self, who: Who) {
  @helpers[who] = FakeHelper { state: :down, has_ever_greeted: @helpers[who].has_ever_greeted }
  for edit request in @waiting {
    if request.shares[who] is :held | :asked(_, _) { request.shares[who] = :missing }
  }

  @advisers.helper_ended(who, "crashed")
}

fn World.covers(self, who: Who, doc: Doc) -> Bool { @assignments[who].docs.has(doc) }

fn World.assign(edit self, who: Who, assignment: Assignment) {
  for doc in Doc.all {
    if not assignment.docs.has(doc) {
      if @covers(who, doc) { @buffers[doc].is_list_owed = true }
      @lose(who, doc)
    } else if not @covers(who, doc) {
      @buffers[doc].gained_at[who] = @buffers[doc].latest()
    }
  }

  @assignments[who] = assignment
  @editor_says(:assign(Assign { name: names[who], docs: assignment.patterns }))
}

fn World.lose(edit self, who: Who, doc: Doc) {
  @buffers[doc].reported[who] = []
  for edit request in @waiting {
    if request.ask.doc == doc.name { request.shares[who] = :not_needed }
  }
}

fn World.place(self, doc: Doc, from: Size, to: Size) -> Span {
  places = marks.boundaries(@buffers[doc].text())
  between(places[from % places.size], places[to % places.size])
}

fn World.open(edit self, doc: Doc) {
  @cancel_where(ask => ask.doc == doc.name)
  text = @fresh_text(if @buffers[doc].latest() == 0 { 8 } else { 3 })
  history = @buffers[doc].history + [text]
  @buffers[doc] = Buffer { is_open: true, opened_at: history.size - 1, history }
  @editor_says(:open(Open { doc: doc.name, version: 0, text }))
}

fn World.rename(edit self, doc: Doc, to: Doc) {
  was = @buffers[doc]
  if not was.is_open { return @open(doc) }
  @cancel_where(ask => ask.doc == to.name)
  history = @buffers[to].history + [was.text()]
  @buffers[doc] = Buffer { history: was.history }
  @buffers[to] = Buffer {
    is_open: true,
    version: was.version,
    opened_at: history.size - 1,
    history,
  }

  for edit request in @waiting {
    if request.ask.doc == doc.name { request.ask.doc = to.name }
  }

  // The questions that outlast the close are set aside, so that canceling one fails the test.
  var carried: List<List<Question>> = [[], []]
  for who in 0..2 {
    if @covers(who, to) {
      @buffers[to].reported[who] = was.reported[who]
      carried[who] = @helpers[who].unanswered.filter(question => question.doc == doc.name)
      @helpers[who].unanswered.retain(question => question.doc != doc.name)
    } else {
      @lose(who, to)
    }
  }

  @editor_says(:rename(Rename { doc: doc.name, to: to.name }))
  for who in 0..2 {
    @collect_mail(who)
    @helpers[who].unanswered.append(carried[who].map(each => Question { ..each, doc: to.name }))
  }
}

// Typing in a document that's closed opens it instead, so that most of a session has text.
fn World.change(edit self, doc: Doc, place: Span, added: Few) {
  if not @buffers[doc].is_open { return @open(doc) }
  text = @fresh_text(added)
  edit buffer = @buffers[doc]
  buffer.history.push("{buffer.text()[..place.start]}{text}{buffer.text()[place.end..]}")
  buffer.version += 1
  buffer.is_list_owed = true
  for edit request in @waiting {
    if request.ask.doc == doc.name { request.texts.push(buffer.text()) }
  }

  @editor_says(:change(Change { doc: doc.name, version: buffer.version, span: place, text }))
}

fn World.ask(edit self, ask: Ask) {
  buffer = @buffers[doc_named(ask.doc)]
  if buffer.is_open and not @waiting.any(request => request.ask.id == ask.id) {
    about = ask.span.map(place => Mark.of(place, buffer.text()))
    shares = [0, 1].map(who => @share(who, ask, about))
    @waiting.push(Request { ask, about, deadline: @now + 2s, shares, texts: [buffer.text()] })
  } else {
    @owed.push(Reply { id: :valid(ask.id), status: :refused })
  }

  @editor_says(:ask(ask))
}

fn World.share(self, who: Who, ask: Ask, about: Mark?) -> Share {
  if not @covers(who, doc_named(ask.doc)) { return :not_needed }
  helper = @helpers[who]
  if helper.has_ever_greeted and not topics[who].has(ask.topic) { return :not_needed }
  is_gone = about is some(mark) and mark.find_rest(@buffers[doc_named(ask.doc)].text()) is none
  match helper.state {
    :starting => :held
    :ready => if is_gone { :missing } else { :due }
    :down => :missing
  }
}

fn World.cancel_where(edit self, test: fn(Ask) -> Bool) {
  for request in @waiting {
    if test(request.ask) {
      @owed.push(Reply { id: :valid(request.ask.id), status: :canceled })
    }
  }

  @waiting.retain(request => not test(request.ask))
}

// Delivers the helpers' mail, and works out the replies that should have been made by now.
fn World.settle(edit self) {
  for who in 0..2 { @collect_mail(who) }
  for request in @waiting.take() {
    expect not request.shares.has(:due)
    if @now < request.deadline and request.shares.any(share => share is :held | :asked(_, _)) {
      @waiting.push(request)
    } else {
      @owed.push(Reply { id: :valid(request.ask.id), status: :done, result: @results(request) })
    }
  }

  expect @advisers.time_until_due() == @waiting.first().map(request => request.deadline - @now)
}

fn World.collect_mail(edit self, who: Who) {
  var questions = List<Question>()
  for message in @advisers.take_for_helper(who) {
    @helpers[who].check_in(message, @assignments[who].docs)
    if message is :ask(question) { questions.push(question) }
    doc = doc_named(match message {
      :open(open) => open.doc
      :change(change) => change.doc
      :close(close) => close.doc
      :ask(question) => question.doc
      :cancel(_) => continue
    })

    @helpers[who].inbox.push(Mail { message, doc, sent_at: @buffers[doc].latest() })
  }

  for doc, buffer in @buffers {
    is_due = @helpers[who].state is :ready and buffer.is_open and @covers(who, doc)
    expect @helpers[who].given.has(doc.name) == is_due
  }

  // An earlier request has a lower ticket.
  for question in questions.sorted_by(each => each.id) {
    edit request = @waiting.first_where(each => each.shares[who] is :due)
      else panic("a question that wasn't due")
    Ask { doc, topic, .. } = request.ask
    text = @buffers[doc_named(doc)].text()
    place = if request.about is some(mark) { mark.find_rest(text) } else { none }
    expect question == Question { id: question.id, doc, topic, span: place }
    request.shares[who] = :asked(question.id, request.texts.size - 1)
  }
}

fn World.work(edit self, who: Who) {
  match @helpers[who].state {
    :down => {
      @helpers[who].state = :starting
      @advisers.helper_started(who)
    }
    :starting => @greet(who)
    :ready => if not @helpers[who].inbox.is_empty() { @read(who, @helpers[who].inbox.remove(0)) }
  }
}

fn World.greet(edit self, who: Who) {
  @helpers[who] = FakeHelper { state: :ready, has_ever_greeted: true }
  for at in 0..@waiting.size {
    Request { ask, about, shares, .. } = @waiting[at]
    if shares[who] is :held { @waiting[at].shares[who] = @share(who, ask, about) }
  }

  @helper_says(who, :hello(Hello { topics: topics[who] }))
}

fn World.read(edit self, who: Who, mail: Mail) {
  edit texts = @helpers[who].texts
  match mail.message {
    :open(open) => {
      texts[mail.doc] = open.text
      @report(who, mail, open.version)
    }
    :change(change) => {
      texts[mail.doc].replace_range(change.span.start, change.span.end, change.text)
      @report(who, mail, change.version)
    }
    :ask(question) => @answer(who, mail, question.id)
    :close(_) => { texts.swap_remove(mail.doc) }
    :cancel(_) => {}
  }
}

fn World.answer(edit self, who: Who, mail: Mail, ticket: Int) {
  text = @helpers[who].texts[mail.doc]
  expect text == @buffers[mail.doc].history[mail.sent_at]
  @helpers[who].unanswered.retain(question => question.id != ticket)
  good = good_suggestions(who, text)
  for edit request in @waiting {
    if request.shares[who] is :asked(asked, sent_at) and asked == ticket {
      request.shares[who] = :answered(good, sent_at)
    }
  }

  @helper_says(who, :answer(HelperAnswer { id: ticket, suggestions: bad_suggestions(text) + good }))
}

// Both helpers make the same ones, but with other titles, and in the opposite order.
fn good_suggestions(who: Who, text: Str) -> List<Suggestion> {
  var fixes: List<List<Edit>> = [[]]
  for three in marks.spans_of(text, 3) {
    last = marks.spans_of(text[..three.end], 1).last() else panic("there are three")
    fixes.push([put(three.start, three.start, "("), Edit { span: last, text: ")" }])
  }

  for pair in marks.spans_of(text, 2) { fixes.push([Edit { span: pair, text: "[]" }]) }
  for place in marks.spans_of(text, 0) { fixes.push([Edit { span: place, text: "+" }]) }
  if who == 0 { return fixes.map(edits => Suggestion { title: "a", edits }) }
  fixes.reversed().map(edits => Suggestion { title: "b", edits: edits.reversed() })
}

fn bad_suggestions(text: Str) -> List<Suggestion> {
  var bad: List<Suggestion> = [
    Suggestion { title: "past the end", edits: [put(0, text.size + 1, "")] },
    Suggestion { title: "overlaps itself", edits: [put(0, 0, "x"), put(0, 0, "y")] },
  ]

  for at in 0..text.size {
    if text.is_boundary(at) { continue }
    bad.push(Suggestion { title: "half a character", edits: [put(at, at, "x")] })
  }

  bad
}

fn World.results(self, request: Request) -> Results {
  buffer = @buffers[doc_named(request.ask.doc)]
  var results = Results { version: buffer.version, answered: [], missing: [], suggestions: [] }
  for who, share in request.shares {
    if share is :held | :asked(_, _) | :missing { results.missing.push(names[who]) }
    :answered(suggested, sent_at) = share else continue
    results.answered.push(names[who])
    for suggestion in suggested {
      edits = request.moved(suggestion.edits, sent_at) else continue
      same = results.suggestions.find_where(offer => {
        Set.of(offer.edits) == Set.of(edits) and (edits.size > 0 or offer.title == suggestion.title)
      })

      if same is some(at) {
        results.suggestions[at].from.push(names[who])
      } else {
        results.suggestions.push(Offer { title: suggestion.title, edits, from: [names[who]] })
      }
    }
  }

  // combining.tests compares this with a plain version.
  if request.ask.combine {
    results.combined = combining.combine(results.suggestions.map(offer => offer.edits))
  }

  results
}

// Returns none unless each edit's place has been whole in every text since.
fn Request.moved(self, edits: [Edit], sent_at: Size) -> List<Edit>? {
  var moved = List<Edit>()
  for each in edits {
    mark = Mark.of(each.span, @texts[sent_at])
    if @texts[sent_at..].any(text => mark.find_whole(text) is none) { return none }
    moved.push(Edit { ..each, span: try mark.find_whole(@texts[@texts.size - 1]) })
  }

  moved
}

// A helper warns of every span of none, one or three characters. If its text is the editor's, it
// also sends broken warnings, which must never be shown.
fn World.report(edit self, who: Who, mail: Mail, version: Size) {
  text = @helpers[who].texts[mail.doc]
  is_covered = @covers(who, mail.doc)
  edit buffer = @buffers[mail.doc]
  expect text == buffer.history[mail.sent_at]
  places = [0, 1, 3].flat_map(char_count => marks.spans_of(text, char_count))
  if buffer.is_open
      and is_covered
      and mail.sent_at >= max(buffer.opened_at, buffer.gained_at[who]) {
    buffer.reported[who] = places.map(place => Mark.of(place, text))
  }

  var found = places.map(place => {
    Warning { span: place, message: "{Mark.of(place, text)}", severity: severities[who] }
  })

  if mail.sent_at == buffer.latest() { found.append(broken_warnings(text)) }
  @helper_says(who, :warnings(HelperWarnings {
    doc: mail.doc.name,
    version,
    warnings: WarningList(found),
  }))
}

fn broken_warnings(text: Str) -> List<Warning> {
  var places: List<Span> = [between(0, text.size + 1)]
  for at in 0..text.size {
    if not text.is_boundary(at) {
      places.extend([0, at, text.size].map(end => between(at, end)))
    }
  }

  places.map(place => Warning { span: place, message: "broken" })
}

fn World.check_output(edit self) {
  var replies = List<Reply>(), errors = List<Text?>()
  for message in @advisers.take_for_editor() {
    match message {
      :reply(reply) => replies.push(Reply { ..reply, reason: none })
      :warnings(all) => @buffers[doc_named(all.doc)].show(all)
      :helper(news) => if news.event is :garbled { panic("no helper garbles a line") }
      :error(complaint) => errors.push(complaint.doc)
    }
  }

  expect errors == @owed_errors.take()
  expect replies.sorted_by(reply => json.encode(reply.id))
    == @owed.take().sorted_by(reply => json.encode(reply.id))
  for reply in replies {
    check_no_byte_is_edited_twice(reply.result?.combined?.edits else [])
  }

  for _, buffer in @buffers { buffer.check_warnings() }
}

fn Buffer.show(edit self, all: AllWarnings) {
  expect @is_list_owed or @shown != all
  @shown = all
  @is_list_owed = false
}

fn Buffer.check_warnings(self) {
  expect (@shown is not none) == @is_open
  shown = @shown else return
  expected = Set.of(@reported[0] + @reported[1]).keys().filter_map(mark => {
    from = [0, 1].filter(who => @reported[who].has(mark))
    MergedWarning {
      span: try mark.find_rest(@text()),
      message: "{mark}",
      severity: severities[from[0]],
      from: from.map(who => names[who]),
    }
  })

  expect shown.version == @version and not @is_list_owed
  expect shown.warnings.map(each => (each.span.start, each.span.end)).is_sorted()
  expect shown.warnings.sorted_by(each => each.message[..])
    == expected.sorted_by(each => each.message[..])
}

fn check_no_byte_is_edited_twice(edits: [Edit]) {
  for at in 0..(edits.map(each => each.span.end).max() else 0) {
    expect edits.count(each => each.span.start <= at < each.span.end) <= 1
  }
}

test "the rules hold in whatever order things happen" (steps: Steps) {
  var world = World { advisers: Hub.new(names, 2s) }
  for step in [Step.open(:d), :open(:e), :work(0, 0), :ask(:d, 0, true)] { world.play(step) }
  for step in steps { world.play(step) }
  world.is_reading = true
  for _ in 0..2 { world.play(:half_deadline_passes) }
  expect world.waiting.is_empty() and world.owed.is_empty()

  for who in 0..2 {
    world.play(:catch_up(who))
    for doc, buffer in world.buffers {
      has_it = buffer.is_open and world.covers(who, doc)
      expect world.helpers[who].texts.get(doc) == if has_it { buffer.text() } else { none }
    }
  }
}

type Typing = List<(Near, Few, Few)> where it.size <= 8

fn World.type_all(edit self, typing: Typing) {
  for (at, removed, added) in typing { @play(:type_at(:d, at, removed, added)) }
}

// Steps in any order seldom let a request last through this many changes.
test "results are right however much is typed while they're on their way" (
  before: Typing,
  after: Typing,
  place: (Near, Near)?,
) {
  var world = World { advisers: Hub.new(names, 2s) }
  for step in [Step.open(:d), :work(0, 0), :ask_about(:d, 0, :fix, place)] { world.play(step) }
  world.type_all(before)
  for step in [Step.work(0, 1), :work(1, 0)] { world.play(step) }
  world.type_all(after)
  world.play(:catch_up(1))
  expect world.waiting.is_empty()
}

test "results are right however much is typed while the editor isn't reading" (typing: Typing) {
  var world = World { advisers: Hub.new(names, 2s) }
  for step in [Step.open(:d), :editor_stops_or_resumes_reading, :catch_up(0)] { world.play(step) }
  world.type_all(typing)
  world.play(:editor_stops_or_resumes_reading)
}

// Steps in any order seldom reassign one helper twice during a request.
test "results are right whatever a helper does before and between two reassignments" {
  first = each(Assignment.both, :just_e)
  advisers = Hub.new(names, 2s, Map.of_pairs([("a", Coverage.new(first.patterns))]))
  var world = World { advisers, assignments: [first, :both] }
  for step in [Step.open(:d), :open(:e), :ask(:d, 0, true), :ask(:e, 1, true)] { world.play(step) }
  for assignment in [each(Assignment.just_d, :just_e, :neither), :both] {
    world.play(each(Step.type_at(:d, 1, 0, 1), :work(0, 0), :catch_up(0), :catch_up(1), :crash(0)))
    world.play(:assign(0, assignment))
  }

  for who in 0..2 { world.play(:catch_up(who)) }
  expect world.waiting.is_empty()
}

// Steps in any order seldom rename a document twice during a request.
test "results are right whatever happens before and between two renames" {
  var world = World { advisers: Hub.new(names, 2s) }
  world.play(:assign(0, each(Assignment.both, :just_d, :just_e)))
  world.play(:assign(1, each(Assignment.both, :just_d)))
  for step in [Step.open(:d), :open(:e), :work(0, 0), :ask(:d, 0, true), :ask(:e, 1, true)] {
    world.play(step)
  }

  for doc in Doc.all {
    world.play(each(Step.work(1, 0), :catch_up(0), :catch_up(1), :crash(0)))
    for _ in 0..3 { world.play(:type_at(doc, 1, 0, 1)) }
    world.play(:rename(doc))
  }

  // They read one message at a time, or a late list would be replaced before the editor saw it.
  for who in 0..2 {
    while world.helpers[who].has_work() { world.play(:work(who, 0)) }
  }

  expect world.waiting.is_empty()
}

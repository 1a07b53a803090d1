// The go-between's whole state, and what each event does to it. It uses no ports: the caller hands
// it lines and events, and takes the messages that result. Each `now` is on the helpers' clock,
// which stands still while the go-between is busy or paused.
part assigning, renaming, routing

import ./coverage { Coverage }
import ./document { Document }
import ./helpers { Helper }
import ./messages {
  Advice, Ask, Assign, Cancel, Change, Close, Complaint, Findings, FromEditor, HelperEvent,
  HelperNews, Open, Reply, ToEditor, ToHelper,
}
import ./open_doc { OpenDoc, Stamp }
import ./polls { Part, Poll, Progress }
import ./publishing { Publisher }
import ./requests { Requests }
import ./spans { Edit }
import ./warnings

pub type Hub {
  helpers: List<Helper>,
  time_to_answer: Duration,
  time_worked: Duration = 0s,
  docs: Map<Text, OpenDoc> = Map(),
  last_stamp: Stamp = 0,
  requests: Requests = Requests.new(),
  last_ticket: Int = 0,
  notices: List<ToEditor> = [],
  publisher: Publisher = Publisher.new(),
}
  // Requests come in by one method and replies leave by one, so nothing gets around their ledger.
  claim every notice in @notices { notice is :helper(_) | :error(_) }
  claim every pub method except [hear_editor] { @requests.received == old @requests.received }
  claim every pub method except [take_for_editor] { @requests.taken == old @requests.taken }

  // A list counts as the editor's last only once it has been taken.
  claim every method except [take_for_editor] {
    every doc, last in @publisher.last_lists { (old @publisher.last_lists).get(doc) == last }
  }

  // Nothing can put a deadline off.
  claim every method except [hear_editor, ask] { @requests.keeps_deadlines_of(old @requests) }
  claim every method { @time_worked >= old @time_worked }

  // Only a deadline gives a helper a miss.
  claim every method except [expire, note_misses] {
    every i, helper in @helpers {
      helper.misses is none or helper.misses == (old @helpers).get(i)?.misses
    }
  }

  // No stamp is above the last, so a document that's opened or renamed gets a new one.
  claim every _, open in @docs { open.stamp() <= @last_stamp }
  claim every method { @last_stamp >= old @last_stamp }

  claim every doc, open in @docs {
    open.covered_by.size == @helpers.size
      and every i, helper in @helpers { open.covered_by[i] == helper.coverage.covers(doc) }
  }

  // A request is on an open document, and only helpers that cover that have a part in it.
  claim every _, poll in @requests.waiting { @docs.has(poll.ask.doc) }
  claim every _, poll in @requests.waiting {
    every i, part in poll.parts { part.progress is :not_needed or @covers(i, poll.ask.doc) }
  }

  // Only the editor changes what a helper covers.
  claim every method except [hear_editor, assign, hand_over] { @keeps_coverage_of(old self) }

  // No crash, restart or deadline costs anybody a warning.
  claim every pub method except [hear_editor, hear_helper, take_for_editor] {
    identical(@docs, old @docs)
  }

// A helper whose name isn't in `assigned` covers every document.
pub fn Hub.new(
  names: [Text],
  time_to_answer: Duration,
  assigned: Map<Text, Coverage> = Map(),
) -> Hub {
  team = names.map(name => Helper.new(name, assigned.get(name) else Coverage.everything()))
  Hub { helpers: team, time_to_answer }
}

spec fn Hub.covers(self, index: Int, doc: Text) -> Bool {
  @helpers.get(index) is some(helper) and helper.coverage.covers(doc)
}

spec fn Hub.keeps_coverage_of(self, earlier: Hub) -> Bool {
  @helpers.size == earlier.helpers.size
    and every i, was in earlier.helpers { @helpers[i].coverage == was.coverage }
}

pub fn Hub.take_for_helper(edit self, helper: Size) -> List<ToHelper> {
  @helpers[helper].take_messages()
}

pub fn Hub.take_for_editor(edit self) -> List<ToEditor> {
  claim replies_in(result) == old @requests.replies and @requests.replies.is_empty()
  claim @requests.taken == old @requests.taken + replies_in(result)
  claim every doc in old @publisher.due { @publisher.is_last_list_right(doc, @docs) }
  claim every doc, last in @publisher.last_lists {
    (old @publisher.last_lists).get(doc) == last or result.has(:warnings(last))
  }

  claim every message in result {
    if message is :warnings(all) { @publisher.is_new_list(all, old @publisher, @docs) }
  }

  claim publishing.are_kept(@docs, old @docs)

  var taken = @notices.take()
  for reply in @requests.take_replies() { taken.push(:reply(reply)) }
  lists = @publisher.publish(edit @docs)

  // These make the proof quicker.
  prove every message in taken { message is not :warnings(_) }
  prove replies_in(taken) == old @requests.replies
  prove replies_in(lists) == []
  taken.append(lists)
  taken
}

spec fn replies_in(sent: [ToEditor]) -> [Reply] {
  sent.filter_map(message => if message is :reply(reply) { reply } else { none })
}

pub fn Hub.hear_editor(edit self, line: [u8], now: MonotonicTime) {
  // A request is owed a reply whether or not it's valid, and no other line is.
  claim @requests.received == old @requests.received + messages.ids_requested(line)

  // A valid message has its effect.
  claim if not line.trim().is_empty() and messages.read_from_editor(line) returns message {
    match message {
      :ask(ask) => if (old self).can_accept(ask) { @has_accepted(ask, old self) }
      :cancel(cancel) => not @requests.waiting.has(cancel.id)
      :open(open) => @has_opened(open, old self)
      :change(change) => @has_applied_or_closed(change, old self)
      :close(close) => not @docs.has(close.doc)
      :rename(rename) => @has_renamed(rename.doc, rename.to, old self)
      :assign(assign) => @has_assigned(assign, old self)
    }
  }

  // An open, a change or a rename that can't be read leaves no outdated text to give advice on.
  claim if not line.trim().is_empty() and messages.read_from_editor(line) fails :new_text(doc, _) {
    not @docs.has(doc)
  }

  claim if not line.trim().is_empty() and messages.read_from_editor(line) fails :new_name(to, _) {
    @has_refused_rename(to, old self)
  }

  // Every other document keeps its text and its warnings. `has_assigned` says what an assign keeps.
  claim every doc, was in old @docs {
    @docs.get(doc) == was
      or messages.is_about_text_of(line, doc)
      or messages.read_from_editor(line) returns :assign(_)
  }

  claim @keeps_coverage_of(old self) or messages.read_from_editor(line) returns :assign(_)
  claim @keeps_or_sets_deadlines(old self, now)

  if line.trim().is_empty() { return }
  message = messages.read_from_editor(line) catch unreadable {
    match unreadable {
      :new_text(doc, reason) => @lose_track(doc, reason)
      :new_name(to, reason) => @refuse_rename(to, reason)
      :request(id, reason) => @requests.refuse(id, reason)
      :other(reason) => @notices.push(:error(Complaint { reason }))
    }

    return
  }

  match message {
    :open(open) => @open(open)
    :change(change) => @change(change)
    :close(close) => @close(close.doc)
    :rename(rename) => @rename(rename.doc, rename.to)
    :ask(ask) => @ask(ask, now)
    :cancel(cancel) => @cancel(cancel.id, "the editor canceled it")
    :assign(assign) => @assign(assign)
  }
}

spec fn Hub.has_opened(self, open: Open, earlier: Hub) -> Bool {
  @docs.get(open.doc) is some(opened)
    and opened.document.version() == open.version
    and opened.document.text == open.text
    and opened.first_stamp == opened.stamp() > earlier.last_stamp
}

fn Hub.open(edit self, open: Open) {
  claim @has_opened(open, old self)
  claim every other, was in old @docs { other == open.doc or @docs.get(other) == was }

  @close(open.doc)
  @last_stamp += 1
  names = @helpers.map(helper => helper.name)
  covered_by = @helpers.map(helper => helper.coverage.covers(open.doc))
  document = Document.new(open.text, open.version)
  @docs[open.doc] = OpenDoc.new(document, @last_stamp, names, covered_by)
  @publisher.send_fresh(open.doc)
  tell(edit @helpers, covered_by, :open(Open { ..open, version: @last_stamp }))
}

// Whether a change that follows on and fits has been made, and any other has closed its document.
spec fn Hub.has_applied_or_closed(self, change: Change, earlier: Hub) -> Bool {
  if earlier.docs.get(change.doc) is some(was)
      and change.version == was.document.version() + 1
      and change.span.fits(was.document.text) {
    return @publisher.due.has(change.doc)
      and @docs.get(change.doc) is some(open)
      and open.document.version() == change.version
      and open.is_stamped_like(was)
      and open.board == was.board
      and open.document.follows(was.document, Edit { span: change.span, text: change.text })
  }

  not @docs.has(change.doc)
}

fn Hub.change(edit self, change: Change) {
  claim @has_applied_or_closed(change, old self)
  claim every other, was in old @docs { other == change.doc or @docs.get(other) == was }

  edit open = @docs.get(change.doc) else return @lose_track(change.doc, "the document isn't open")
  last = open.document.version()
  if change.version - 1 != last {
    return @lose_track(change.doc, "version {change.version} doesn't follow {last}")
  }

  open.apply(Edit { span: change.span, text: change.text }) catch _ {
    return @lose_track(change.doc, "the span doesn't fit the text")
  }

  stamp = open.stamp()
  @last_stamp = max(@last_stamp, stamp)
  @publisher.send_fresh(change.doc)
  tell(edit @helpers, open.covered_by, :change(Change { ..change, version: stamp }))
}

fn Hub.close(edit self, doc: Str) {
  claim not @docs.has(doc)
  claim every other, was in old @docs { other == doc or @docs.get(other) == was }
  claim every id, poll in old @requests.waiting {
    if poll.ask.doc == doc {
      not @requests.waiting.has(id)
    } else {
      @requests.waiting.get(id) == poll
    }
  }

  covered_by = @docs.get(doc)?.covered_by else return
  orphans = @requests.ids_where(poll => poll.ask.doc == doc)
  for done, id in orphans {
    invariant every other, poll in @requests.waiting {
      poll.ask.doc != doc or orphans[done..].has(other)
    }

    invariant every other: Int {
      @requests.waiting.get(other)
        == if orphans[..done].has(other) { none } else { (old @requests.waiting).get(other) }
    }

    @cancel(id, "the document was closed")
  }

  @docs.swap_remove(doc)
  @publisher.forget(doc)
  tell(edit @helpers, covered_by, :close(Close { doc }))
}

// After a change that can't be applied, this text isn't the editor's, and advice on it would
// mislead.
fn Hub.lose_track(edit self, doc: Str, reason: Str) {
  @close(doc)
  @notices.push(:error(Complaint { doc, reason }))
}

fn tell(edit team: List<Helper>, covered_by: [Bool], message: ToHelper) {
  proved require every i, helper in team {
    if covered_by.get(i) == true { helper.may_read(message) }
  }

  for index, edit helper in team {
    if covered_by[index] { helper.send(message) }
  }
}

pub fn Hub.helper_started(edit self, helper: Size) { @helpers[helper].start() }

pub fn Hub.helper_ended(edit self, helper: Size, reason: Str) {
  if @helpers[helper].state is :down { return }  // One that hung is down before its process ends.
  @helpers[helper].stop()
  @announce(helper, :down, reason)
  @reroute_waiting(helper)
}

pub fn Hub.helper_garbled(edit self, helper: Size, reason: Str) {
  @helpers[helper].note_line()
  if @helpers[helper].note_garbled_line() { @announce(helper, :garbled, reason) }
}

fn Hub.announce(edit self, helper: Size, event: HelperEvent, reason: Str?) {
  @notices.push(:helper(HelperNews { name: @helpers[helper].name, event, reason }))
}

pub fn Hub.hear_helper(edit self, helper: Size, line: [u8]) {
  // Whatever a helper says, it changes no text, and no other helper's warnings.
  claim every doc, was in old @docs {
    @docs.get(doc) is some(open) and open.keeps_text_and_others_warnings(helper, was)
  }

  claim if messages.read_from_helper(line).message is some(:warnings(findings)) {
    if (old self).is_news(helper, findings) { @has_stored(helper, findings) }
  }

  // Warnings on whatever had a document's name before it never land on its text.
  claim if messages.read_from_helper(line).message is some(:warnings(findings))
      and (old @docs).get(findings.doc) is some(was)
      and findings.version < was.first_stamp {
    @docs.get(findings.doc) == was
  }

  // A warning that doesn't fit the current text isn't kept, so no change can bring it to light.
  claim if messages.read_from_helper(line).message is some(:warnings(findings))
      and (old self).is_news(helper, findings)
      and @docs.get(findings.doc) is some(open)
      and findings.version == open.stamp() {
    every warning in open.board.reports[helper].warnings { warning.span.fits(open.document.text) }
  }

  claim if messages.read_from_helper(line).message is some(:hello(_)) {
    if (old @helpers).get(helper)?.state == :starting {
      every doc, open in @docs {
        if open.covered_by[helper] { @helpers[helper].outbox.has(open.opening(doc)) }
      }
    }
  }

  claim @helpers[helper].misses is none

  @helpers[helper].note_line()
  if @helpers[helper].state is :down { return }  // It hung, and is being stopped.
  reading = messages.read_from_helper(line)
  if reading.flaw is some(reason) { @helper_garbled(helper, reason) }
  message = reading.message else return
  if (message is :hello(_)) != (@helpers[helper].state is :starting) {
    return @helper_garbled(helper, "hello has to come first, and only once")
  }

  match message {
    :hello(hello) => @welcome(helper, hello.topics)
    :warnings(findings) => @post(helper, findings)
    :answer(advice) => @record(helper, advice)
  }
}

// Whether a helper that has said hello reports on a text that an open document has had since it got
// its name, covers that, and hasn't yet reported on a later one.
spec fn Hub.is_news(self, helper: Size, findings: Findings) -> Bool {
  @helpers.get(helper)?.state == :ready
    and @docs.get(findings.doc) is some(open)
    and open.covered_by.get(helper) == true
    and open.board.reports.get(helper) is some(last)
    and open.first_stamp <= findings.version <= open.stamp()
    and open.stamp_at(last.trail.from) <= findings.version
}

spec fn Hub.has_stored(self, helper: Size, findings: Findings) -> Bool {
  @publisher.due.has(findings.doc)
    and @docs.get(findings.doc) is some(open)
    and open.board.reports.get(helper) is some(report)
    and report.warnings
      == warnings.worth_keeping(findings.warnings, report.trail.from, open.document)
    and open.stamp_at(report.trail.from) == findings.version
}

fn Hub.welcome(edit self, helper: Size, topics: [Text]) {
  claim every doc, open in @docs {
    if open.covered_by[helper] { @helpers[helper].outbox.has(open.opening(doc)) }
  }

  @helpers[helper].greet(topics)
  @announce(helper, :ready, none)
  edit greeted = @helpers[helper]
  for doc, open in @docs {
    invariant greeted.state == :ready
    invariant every name, each in @docs {
      if each.covered_by[helper] and not _rest.has(name) { greeted.outbox.has(each.opening(name)) }
    }

    if open.covered_by[helper] { greeted.send(open.opening(doc)) }
  }

  @reroute_waiting(helper)
}

fn Hub.post(edit self, helper: Size, findings: Findings) {
  edit open = @docs.get(findings.doc) else return
  if not open.covered_by[helper] { return }
  open.post(helper, findings.warnings, findings.version)
  @publisher.send_if_changed(findings.doc)
}

// The go-between's whole state, and what each event does to it. It uses no ports: the caller hands
// it lines and events, and takes the messages that result.
part routing

import json
import ./document { Document, Revision }
import ./helpers { Helper }
import ./messages {
  Advice, AllWarnings, Ask, Cancel, Change, Close, Complaint, Findings, FromEditor, FromHelper,
  HelperEvent, HelperNews, Open, Reply, ToEditor, ToHelper,
}
import ./polls { Part, Poll, Progress }
import ./requests { Requests }
import ./spans { Edit }
import ./warnings { Board }

// `version` is the editor's number for the current text.
type OpenDoc { document: Document, version: Size, board: Board }
  claim @board.is_about(@document)

pub type Hub {
  helpers: List<Helper>,
  time_to_answer: Duration,
  docs: Map<Text, OpenDoc> = Map(),
  // Helpers get these in place of the editor's versions. A name never gets one twice, so a late
  // result can't be mistaken for one about a document that has since been opened again.
  last_revision: Revision = 0,
  requests: Requests = Requests.new(),
  last_ticket: Int = 0,
  notices: List<ToEditor> = [],
  // The documents whose warnings are due to be sent. They're moved and merged only when they're
  // taken, so an editor that's slow to read gets just the latest.
  unpublished: Set<Text> = Set(),
}
  // Requests come in by one method and replies leave by one, so nothing gets around their ledger.
  claim every notice in @notices { notice is not :reply(_) }
  claim every pub method except [hear_editor] { @requests.received == old @requests.received }
  claim every pub method except [take_for_editor] { @requests.taken == old @requests.taken }

  // Nothing can put a deadline off.
  claim every method except [hear_editor, ask] { @requests.keeps_deadlines_of(old @requests) }

pub fn Hub.new(names: [Text], time_to_answer: Duration) -> Hub {
  Hub { helpers: names.map(name => Helper.new(name)), time_to_answer }
}

pub fn Hub.take_for_helper(edit self, helper: Size) -> List<ToHelper> {
  @helpers[helper].take_messages()
}

pub fn Hub.take_for_editor(edit self) -> List<ToEditor> {
  claim replies_in(result) == old @requests.replies and @requests.replies.is_empty()
  claim @requests.taken == old @requests.taken + replies_in(result)

  var taken = @notices.take()
  for reply in @requests.take_replies() { taken.push(:reply(reply)) }
  for doc in @unpublished {
    edit open = @docs[doc]
    open.board.follow(open.document)
    merged = open.board.merged(open.document)
    taken.push(:warnings(AllWarnings { doc, version: open.version, warnings: merged }))
  }

  @unpublished.clear()
  taken
}

spec fn replies_in(sent: [ToEditor]) -> [Reply] {
  sent.filter_map(message => if message is :reply(reply) { reply } else { none })
}

pub fn Hub.hear_editor(edit self, line: [u8], now: MonotonicTime) {
  claim @requests.received == old @requests.received + messages.ids_requested(line)
  claim if not line.trim().is_empty() and messages.read_from_editor(line) returns message {
    match message {
      :ask(ask) => if (old self).can_accept(ask) { @has_accepted(ask, old self) }
      :cancel(cancel) => not @requests.waiting.has(cancel.id)
      else => true
    }
  }

  claim every id, poll in @requests.waiting {
    poll.deadline == ((old @requests.waiting).get(id)?.deadline else now + @time_to_answer)
  }

  if line.trim().is_empty() { return }
  message = messages.read_from_editor(line) catch unreadable {
    match unreadable {
      :new_text(doc, reason) => @lose_track(doc, reason)
      :request(id, reason) => @requests.refuse(id, reason)
      :other(reason) => @notices.push(:error(Complaint { reason }))
    }

    return
  }

  match message {
    :open(open) => @open(open)
    :change(change) => @change(change)
    :close(close) => @close(close.doc)
    :ask(ask) => @ask(ask, now)
    :cancel(cancel) => @cancel(cancel.id, "the editor canceled it")
  }
}

fn Hub.open(edit self, open: Open) {
  @close(open.doc)
  @last_revision += 1
  document = Document.new(open.text, @last_revision)
  board = Board.new(@helpers.map(helper => helper.name), document)
  @docs[open.doc] = OpenDoc { document, version: open.version, board }
  @unpublished.add(open.doc)
  @tell_helpers(:open(Open { ..open, version: @last_revision }))
}

fn Hub.change(edit self, change: Change) {
  edit open = @docs.get(change.doc) else return @lose_track(change.doc, "the document isn't open")
  if change.version - 1 != open.version {
    return @lose_track(change.doc, "version {change.version} doesn't follow {open.version}")
  }

  open.document.apply(Edit { span: change.span, text: change.text }) catch _ {
    return @lose_track(change.doc, "the span doesn't fit the text")
  }

  open.version = change.version
  revision = open.document.revision()
  @last_revision = max(@last_revision, revision)
  @unpublished.add(change.doc)
  @tell_helpers(:change(Change { ..change, version: revision }))
}

fn Hub.close(edit self, doc: Str) {
  if @docs.swap_remove(doc) is none { return }
  @unpublished.swap_remove(doc)
  for id in @requests.ids_where(poll => poll.ask.doc == doc) {
    @cancel(id, "the document was closed")
  }

  @tell_helpers(:close(Close { doc }))
}

// After a change that can't be applied, this text isn't the editor's, and advice on it would
// mislead.
fn Hub.lose_track(edit self, doc: Str, reason: Str) {
  @close(doc)
  @notices.push(:error(Complaint { doc, reason }))
}

fn Hub.tell_helpers(edit self, message: ToHelper) {
  for edit helper in @helpers { helper.send(message) }
}

pub fn Hub.helper_started(edit self, helper: Size) { @helpers[helper].start() }

pub fn Hub.helper_ended(edit self, helper: Size, reason: Str) {
  @helpers[helper].stop()
  @announce(helper, :down, reason)
  @reroute_waiting(helper)
}

pub fn Hub.helper_garbled(edit self, helper: Size, reason: Str) {
  if @helpers[helper].note_garbled_line() { @announce(helper, :garbled, reason) }
}

fn Hub.announce(edit self, helper: Size, event: HelperEvent, reason: Str?) {
  @notices.push(:helper(HelperNews { name: @helpers[helper].name, event, reason }))
}

pub fn Hub.hear_helper(edit self, helper: Size, line: [u8]) {
  if line.trim().is_empty() { return }
  message = json.decode<FromHelper>(line) catch e { return @helper_garbled(helper, "{e}") }
  if (message is :hello(_)) != (@helpers[helper].state is :starting) {
    return @helper_garbled(helper, "hello has to come first, and only once")
  }

  match message {
    :hello(hello) => @welcome(helper, hello.topics)
    :warnings(findings) => @post(helper, findings)
    :answer(advice) => @record(helper, advice)
  }
}

fn Hub.welcome(edit self, helper: Size, topics: [Text]) {
  @helpers[helper].greet(topics)
  @announce(helper, :ready, none)
  for doc, open in @docs {
    document = open.document
    @helpers[helper].send(:open(Open { doc, version: document.revision(), text: document.text }))
  }

  @reroute_waiting(helper)
}

fn Hub.post(edit self, helper: Size, findings: Findings) {
  edit open = @docs.get(findings.doc) else return
  open.board.post(helper, findings.warnings, findings.version, open.document)
  @unpublished.add(findings.doc)
}

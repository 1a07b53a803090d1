// Opens, changes and closes documents, and passes that on to the helpers that cover them.
part of hub

spec fn Hub.has_opened(self, open: Open, earlier: Hub) -> Bool {
  @docs.get(open.doc) is some(opened)
    and opened.document.version() == open.version
    and opened.document.text == open.text
    and opened.first_stamp == opened.stamp() > earlier.last_stamp
}

fn Hub.open(edit self, open: Open) {
  claim @has_opened(open, old self)
  claim every other, was in old @docs { other == open.doc or @docs.get(other) == was }

  @close(open.doc)
  @last_stamp += 1
  names = @helpers.map(helper => helper.name)
  covered_by = @helpers.map(helper => helper.coverage.covers(open.doc))
  document = Document.new(open.text, open.version)
  @docs[open.doc] = OpenDoc.new(document, @last_stamp, names, covered_by)
  @publisher.send_fresh(open.doc)
  tell(edit @helpers, covered_by, :open(Open { ..open, version: @last_stamp }))
}

// Whether a change that follows on and fits has been made, and any other has closed its document.
spec fn Hub.has_applied_or_closed(self, change: Change, earlier: Hub) -> Bool {
  if earlier.docs.get(change.doc) is some(was)
      and change.version == was.document.version() + 1
      and change.span.fits(was.document.text) {
    return @publisher.due.has(change.doc)
      and @docs.get(change.doc) is some(open)
      and open.document.version() == change.version
      and open.is_stamped_like(was)
      and open.board == was.board
      and open.document.is_edited_from(was.document, Edit { span: change.span, text: change.text })
  }

  not @docs.has(change.doc)
}

fn Hub.change(edit self, change: Change) {
  claim @has_applied_or_closed(change, old self)
  claim every other, was in old @docs { other == change.doc or @docs.get(other) == was }

  edit open = @docs.get(change.doc) else return @lose_track(change.doc, "the document isn't open")
  last = open.document.version()
  if change.version - 1 != last {
    return @lose_track(change.doc, "version {change.version} doesn't follow {last}")
  }

  open.apply(Edit { span: change.span, text: change.text }) catch _ {
    return @lose_track(change.doc, "the span doesn't fit the text")
  }

  stamp = open.stamp()
  @last_stamp = max(@last_stamp, stamp)
  @publisher.send_if_changed(change.doc)  // It has, since a list includes its version.
  tell(edit @helpers, open.covered_by, :change(Change { ..change, version: stamp }))
}

fn Hub.close(edit self, doc: Str) {
  claim not @docs.has(doc)
  claim every other, was in old @docs { other == doc or @docs.get(other) == was }
  claim every id, poll in old @requests.waiting {
    if poll.ask.doc == doc {
      not @requests.waiting.has(id)
    } else {
      @requests.waiting.get(id) == poll
    }
  }

  covered_by = @docs.get(doc)?.covered_by else return
  orphans = @requests.ids_where(poll => poll.ask.doc == doc)
  for done, id in orphans {
    invariant every other, poll in @requests.waiting {
      poll.ask.doc != doc or orphans[done..].has(other)
    }

    invariant every other: Int {
      @requests.waiting.get(other)
        == if orphans[..done].has(other) { none } else { (old @requests.waiting).get(other) }
    }

    @cancel(id, "the document was closed")
  }

  @docs.swap_remove(doc)
  @publisher.forget(doc)
  tell(edit @helpers, covered_by, :close(Close { doc }))
}

// After a change that can't be applied, this text isn't the editor's, and results on it would
// mislead.
fn Hub.lose_track(edit self, doc: Str, reason: Str) {
  @close(doc)
  @notices.push(:error(Complaint { doc, reason }))
}

fn tell(edit team: List<Helper>, covered_by: [Bool], message: ToHelper) {
  proved require every i, helper in team {
    if covered_by.get(i) == true { helper.may_read(message) }
  }

  for index, edit helper in team {
    if covered_by[index] { helper.send(message) }
  }
}

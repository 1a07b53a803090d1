// Gives an open document a new name, which its warnings and waiting requests go along to.
part of hub

// Whether the document has moved with its requests, and only those on the one that it replaced
// have been dropped. If it already has that name, nothing has changed.
spec fn Hub.has_renamed(self, from: Text, to: Text, earlier: Hub) -> Bool {
  if not earlier.docs.has(from) { return @has_refused_rename(to, earlier) }
  if from == to { return identical(self, earlier) }
  @has_moved(from, to, earlier) and every id, poll in earlier.requests.waiting {
    if poll.ask.doc == from {
      @has_carried(id, poll, to)
    } else if poll.ask.doc == to {
      not @requests.waiting.has(id)
    } else {
      @requests.waiting.get(id) == poll
    }
  }
}

// Whether there's one error, and the document that was to be replaced is closed and named in it. If
// there's no such document, nothing else has changed.
spec fn Hub.has_refused_rename(self, to: Text, earlier: Hub) -> Bool {
  [:error(complaint)] = @notices[earlier.notices.size..] else return false
  if not earlier.docs.has(to) {
    return complaint.doc is none and identical(self, Hub { ..earlier, notices: @notices })
  }

  complaint.doc == to
    and not @docs.has(to)
    and (every other, was in earlier.docs { other == to or @docs.get(other) == was })
    and every id, poll in earlier.requests.waiting {
      poll.ask.doc == to or @requests.waiting.get(id) == poll
    }
}

spec fn Hub.has_moved(self, from: Text, to: Text, earlier: Hub) -> Bool {
  not @docs.has(from)
    and @publisher.due.has(to)
    and earlier.docs.get(from) is some(was)
    and @docs.get(to) is some(open)
    and open.carries_on_from(was)
    and open.first_stamp == open.stamp() > earlier.last_stamp
}

// Whether the request waits on under the new name, less the helpers that don't cover that. If
// there's nobody left to wait for, it has a reply from the others' parts instead.
spec fn Hub.has_carried(self, id: Int, was: Poll, to: Text) -> Bool {
  open = @docs.get(to) else return false
  rest = was.without_helpers(helpers_outside(open.covered_by))
  if not rest.is_complete() { return @requests.waiting.get(id) == rest.moved_to(to) }
  @has_finished(id, rest, open)
}

fn Hub.rename(edit self, from: Text, to: Text) {
  claim @has_renamed(from, to, old self)
  claim every other, was in old @docs { other == from or other == to or @docs.get(other) == was }

  if not @docs.has(from) {
    return @refuse_rename(to, "the document to rename isn't open")
  }

  if from == to { return }
  @close(to)
  covered_by = @helpers.map(helper => helper.coverage.covers(to))
  ids = Set.of(@requests.ids_where(poll => poll.ask.doc == from))
  prove every id, poll in @requests.waiting { ids.has(id) == (poll.ask.doc == from) }
  @excuse_all(ids, helpers_outside(covered_by))
  @move_doc(from, to, covered_by, ids)
}

// The editor now has another text under that name, so results on the one that's here would mislead.
fn Hub.refuse_rename(edit self, to: Text, reason: Str) {
  claim @has_refused_rename(to, old self)

  if @docs.has(to) { @lose_track(to, reason) } else { @notices.push(:error(Complaint { reason })) }
}

fn helpers_outside(covered_by: [Bool]) -> List<Size> {
  claim every helper: Size { result.has(helper) == (covered_by.get(helper) == false) }

  List.filled_by(covered_by.size, i => Size(i)).filter(helper => not covered_by[helper])
}

fn Hub.move_doc(edit self, from: Text, to: Text, covered_by: [Bool], ids: Set<Int>) {
  proved require from != to and covered_by == @helpers.map(helper => helper.coverage.covers(to))
  proved require every id, poll in @requests.waiting { ids.has(id) == (poll.ask.doc == from) }
  proved require every id, poll in @requests.waiting {
    every i, participant in poll.participants {
      not ids.has(id) or participant.progress is :not_needed or covered_by.get(i) == true
    }
  }

  claim @has_moved(from, to, old self) and @docs[to].covered_by == covered_by
  claim every other, was in old @docs { other == from or other == to or @docs.get(other) == was }
  claim every id, poll in old @requests.waiting {
    @requests.waiting.get(id) == if poll.ask.doc == from { poll.moved_to(to) } else { poll }
  }

  var open = @docs.swap_remove(from) else panic("only an open document is renamed")
  @publisher.forget(from)
  tell(edit @helpers, open.covered_by, :close(Close { doc: from }))

  @last_stamp += 1
  open.rename(@last_stamp, covered_by)
  tell(edit @helpers, open.covered_by, open.opening(to))
  @docs[to] = open
  @publisher.send_fresh(to)
  @requests.set_doc(ids, to)
}

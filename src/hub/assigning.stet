// Changes which documents a helper covers, while they're open and requests are waiting.
part of hub

// Whether just that helper has the new list, at no cost to the others. If there's no such helper,
// nothing has changed.
spec fn Hub.has_assigned(self, assign: Assign, earlier: Hub) -> Bool {
  helper = earlier.helpers.find_where(each => each.name == assign.name)
    else return identical(self, Hub { ..earlier, notices: @notices })
  @has_new_coverage(helper, Coverage.new(assign.docs), earlier)
    and @has_handed_over(helper, earlier)
    and every id, poll in earlier.requests.waiting {
      if @covers(helper, poll.ask.doc) {
        @requests.waiting.get(id) == poll
      } else {
        @has_excused(id, poll, [helper])
      }
    }
}

spec fn Hub.has_new_coverage(self, helper: Int, wanted: Coverage, earlier: Hub) -> Bool {
  @helpers.size == earlier.helpers.size and every i, was in earlier.helpers {
    @helpers[i].coverage == if i == helper { wanted } else { was.coverage }
  }
}

spec fn Hub.has_handed_over(self, helper: Int, earlier: Hub) -> Bool {
  every doc, was in earlier.docs {
    @docs.get(doc) is some(open) and open.is_reassigned_from(was, helper, @covers(helper, doc))
  }
}

fn Hub.assign(edit self, assign: Assign) {
  claim @has_assigned(assign, old self)

  helper = @helpers.find_where(each => each.name == assign.name)
    else return @notices.push(:error(Complaint { reason: "no helper has that name" }))

  wanted = Coverage.new(assign.docs)
  covered = Set.of(@docs.keys().filter(doc => wanted.covers(doc)))
  lost = Set.of(@requests.ids_where(poll => not covered.has(poll.ask.doc)))
  prove every id, poll in @requests.waiting { lost.has(id) == not wanted.covers(poll.ask.doc) }
  @excuse_all(lost, [helper])
  @hand_over(helper, wanted, covered)
  @announce(helper, :assigned, none)
}

// Whether the request has every other helper's part as it was, or a reply that was made from those.
spec fn Hub.has_excused(self, id: Int, was: Poll, leaving: [Size]) -> Bool {
  rest = was.without_helpers(leaving)
  if not rest.is_complete() { return @requests.waiting.get(id) == rest }
  @docs.get(was.ask.doc) is some(open) and @has_finished(id, rest, open)
}

spec fn Hub.has_finished(self, id: Int, poll: Poll, open: OpenDoc) -> Bool {
  not @requests.waiting.has(id) and any reply in @requests.replies {
    reply.id == :valid(id) and reply.result == poll.results(open.document)
  }
}

fn Hub.excuse_all(edit self, ids: Set<Int>, leaving: [Size]) {
  claim every id, poll in old @requests.waiting {
    if ids.has(id) { @has_excused(id, poll, leaving) } else { @requests.waiting.get(id) == poll }
  }

  claim every id, poll in @requests.waiting {
    (old @requests.waiting).get(id)?.ask == poll.ask and every i, participant in poll.participants {
      if ids.has(id) and leaving.has(i) { participant.progress is :not_needed }
    }
  }

  for id in ids {
    invariant every other, poll in old @requests.waiting {
      if ids.has(other) and not _rest.has(other) {
        @has_excused(other, poll, leaving)
      } else {
        @requests.waiting.get(other) == poll
      }
    }

    @excuse(id, leaving)
  }
}

// Takes helpers out of a request for good, along with any answers that they've given. They all
// leave before it can finish, or its reply could have an answer from the last of them.
fn Hub.excuse(edit self, id: Int, leaving: [Size]) {
  claim @has_excused(id, (old @requests.waiting)[id], leaving)
  claim (old @requests.replies).is_prefix_of(@requests.replies)
  claim every other: Int {
    other == id or @requests.waiting.get(other) == (old @requests.waiting).get(other)
  }

  for done, helper in leaving {
    invariant @requests.waiting.get(id)
      == (old @requests.waiting).get(id).map(was => was.without_helpers(leaving[..done]))
    invariant every other: Int {
      other == id or @requests.waiting.get(other) == (old @requests.waiting).get(other)
    }

    poll = @requests.waiting[id]
    if poll.participants[helper].progress is :asked(_) {
      @helpers[helper].send(:cancel(Cancel { id: poll.ticket }))
    }

    @requests.update(id, (edit same) => same.participants[helper].progress = :not_needed)

    // This makes the proof quicker.
    prove every i: Size {
      leaving[..done + 1].has(i) == (leaving[..done].has(i) or i == helper)
    }
  }

  @finish_if_complete(id)
}

// The helper is told of every document that it loses before any that it gains.
fn Hub.hand_over(edit self, index: Size, wanted: Coverage, covered: Set<Text>) {
  proved require every doc, _ in @docs { covered.has(doc) == wanted.covers(doc) }
  proved require every _, poll in @requests.waiting {
    wanted.covers(poll.ask.doc)
      or poll.participants.get(index)?.progress is none | some(:not_needed)
  }

  claim @has_handed_over(index, old self)
  claim @has_new_coverage(index, wanted, old self)

  edit helper = @helpers[index]
  helper.assign(wanted)
  for doc, edit open in @docs {
    invariant helper.coverage == wanted
    invariant every name, was in old @docs {
      @docs.get(name) is some(now)
        and now.is_reassigned_from(
          was,
          index,
          was.covered_by[index] and (_rest.has(name) or covered.has(name)),
        )
    }

    if open.covered_by[index] and not covered.has(doc) {
      open.set_covered(index, false)
      @publisher.send_fresh(doc)
      helper.send(:close(Close { doc }))
    }
  }

  for doc, edit open in @docs {
    invariant helper.coverage == wanted
    invariant every name, was in old @docs {
      @docs.get(name) is some(now)
        and now.is_reassigned_from(
          was,
          index,
          covered.has(name) and (was.covered_by[index] or not _rest.has(name)),
        )
    }

    if not open.covered_by[index] and covered.has(doc) {
      open.set_covered(index, true)
      helper.send(open.opening(doc))
    }
  }
}

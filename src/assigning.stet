// Changes which documents a helper covers, while they're open and requests are waiting.
part of hub

spec fn Hub.has_assigned(self, assign: Assign, earlier: Hub) -> Bool {
  helper = earlier.helpers.find_where(each => each.name == assign.name)
    else return identical(self, Hub { ..earlier, notices: @notices })
  @keeps_texts_and_others_warnings(helper, earlier)
}

fn Hub.assign(edit self, assign: Assign) {
  claim @has_assigned(assign, old self)

  helper = @helpers.find_where(each => each.name == assign.name)
    else return @notices.push(:error(Complaint { reason: "no helper has that name" }))

  wanted = Coverage.new(assign.docs)
  covered = Set.of(@docs.keys().filter(doc => wanted.covers(doc)))
  for id in @requests.ids_where(poll => not covered.has(poll.ask.doc)) { @excuse(id, helper) }
  @hand_over(helper, wanted, covered)
  @announce(helper, :assigned, none)
}

// Takes a helper out of a request for good, along with any answer that it has given.
fn Hub.excuse(edit self, id: Int, helper: Size) {
  poll = @requests.waiting[id]
  if poll.parts[helper].progress is :asked(_) {
    @helpers[helper].send(:cancel(Cancel { id: poll.ticket }))
  }

  @requests.update(id, (edit same) => same.parts[helper].progress = :not_needed)
  @finish_if_complete(id)
}

// `covered` has the open documents that `wanted` covers.
fn Hub.hand_over(edit self, index: Size, wanted: Coverage, covered: Set<Text>) {
  edit helper = @helpers[index]
  helper.assign(wanted)
  for doc, edit open in @docs {
    if open.covered_by[index] and not covered.has(doc) {
      open.set_covered(index, false)
      @unpublished.add(doc)
      helper.send(:close(Close { doc }))
    }
  }

  for doc, edit open in @docs {
    if not open.covered_by[index] and covered.has(doc) {
      open.set_covered(index, true)
      helper.send(opening(doc, open.document))
    }
  }
}

fn OpenDoc.set_covered(edit self, helper: Size, is_covered: Bool) {
  @covered_by[helper] = is_covered
  @board.reset(helper, @document)
}

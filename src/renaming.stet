// Gives an open document a new name, which its warnings and waiting requests go along to.
part of hub

fn Hub.rename(edit self, from: Text, to: Text) {
  if not @docs.has(from) {
    return @notices.push(:error(Complaint { reason: "the document to rename isn't open" }))
  }

  if from == to { return }
  @close(to)
  covered_by = @helpers.map(helper => helper.coverage.covers(to))
  leaving = List.filled_by(@helpers.size, i => Size(i)).filter(helper => not covered_by[helper])
  ids = Set.of(@requests.ids_where(poll => poll.ask.doc == from))
  @excuse_all(ids, leaving)
  @move_doc(from, to, covered_by, ids)
}

// `covered_by` is for the new name, and `ids` has the document's requests.
fn Hub.move_doc(edit self, from: Text, to: Text, covered_by: [Bool], ids: Set<Int>) {
  var open = @docs.swap_remove(from) else panic("only an open document is renamed")
  @unpublished.swap_remove(from)
  tell(edit @helpers, open.covered_by, :close(Close { doc: from }))

  @last_stamp += 1
  open.restamp(@last_stamp)
  open.set_all_covered(covered_by)
  tell(edit @helpers, open.covered_by, opening(to, open))
  @docs[to] = open
  @unpublished.add(to)
  @requests.set_doc(ids, to)
}

// Gives the current text that stamp, and puts all of the earlier ones out of use.
fn OpenDoc.restamp(edit self, stamp: Stamp) {
  @first_stamp = stamp
  @stamps_skipped = stamp - @document.revision()
}

fn OpenDoc.set_all_covered(edit self, covered_by: [Bool]) {
  for helper, is_covered in covered_by {
    if @covered_by[helper] != is_covered { @set_covered(helper, is_covered) }
  }
}

// Stores a helper's warnings with their document.
part of hub

// Whether a helper that has said hello reports on a text that an open document has had since it got
// its name, covers that, and hasn't yet reported on a later one.
spec fn Hub.is_news(self, helper: Size, posted: HelperWarnings) -> Bool {
  @helpers.get(helper)?.state == :ready
    and @docs.get(posted.doc) is some(open)
    and open.covered_by.get(helper) == true
    and open.board.reports.get(helper) is some(last)
    and open.first_stamp <= posted.version <= open.stamp()
    and open.stamp_at(last.trail.from) <= posted.version
}

spec fn Hub.has_stored(self, helper: Size, posted: HelperWarnings) -> Bool {
  @publisher.due.has(posted.doc)
    and @docs.get(posted.doc) is some(open)
    and open.board.reports.get(helper) is some(report)
    and report.warnings
      == warnings.worth_keeping(posted.warnings.value, report.trail.from, open.document)
    and open.stamp_at(report.trail.from) == posted.version
}

fn Hub.post(edit self, helper: Size, posted: HelperWarnings) {
  claim if (old @docs).get(posted.doc) is some(was) and posted.version < was.first_stamp {
    @docs.get(posted.doc) == was
  }

  edit open = @docs.get(posted.doc) else return
  if not open.covered_by[helper] { return }
  open.post(helper, posted.warnings.value, posted.version)
  @publisher.send_if_changed(posted.doc)
}

// Stores a helper's warnings with their document.
part of hub

// Whether a helper that has said hello reports on a text that an open document has had since it got
// its name, covers that, and hasn't yet reported on a later one.
spec fn Hub.is_news(self, helper: Size, findings: Findings) -> Bool {
  @helpers.get(helper)?.state == :ready
    and @docs.get(findings.doc) is some(open)
    and open.covered_by.get(helper) == true
    and open.board.reports.get(helper) is some(last)
    and open.first_stamp <= findings.version <= open.stamp()
    and open.stamp_at(last.trail.from) <= findings.version
}

spec fn Hub.has_stored(self, helper: Size, findings: Findings) -> Bool {
  @publisher.due.has(findings.doc)
    and @docs.get(findings.doc) is some(open)
    and open.board.reports.get(helper) is some(report)
    and report.warnings
      == warnings.worth_keeping(findings.warnings.value, report.trail.from, open.document)
    and open.stamp_at(report.trail.from) == findings.version
}

fn Hub.post(edit self, helper: Size, findings: Findings) {
  claim if (old @docs).get(findings.doc) is some(was) and findings.version < was.first_stamp {
    @docs.get(findings.doc) == was
  }

  edit open = @docs.get(findings.doc) else return
  if not open.covered_by[helper] { return }
  open.post(helper, findings.warnings.value, findings.version)
  @publisher.send_if_changed(findings.doc)
}

// The warnings on one document. Each helper's are kept apart, and merged only to be shown.
import json { Json }
import ./document { Document, Revision }
import ./spans { Span, Splice }

// From the mildest to the gravest.
pub type Severity = hint | warning | error

pub data Warning { span: Span, message: Text, severity: Severity = :warning }

// A warning as the editor sees it, with the names of all the helpers that gave it.
pub data MergedWarning { span: Span, message: Text, severity: Severity, from: List<Text> }

pub Severity is Json
pub Warning is Json
pub MergedWarning is Json

// `revision` is the one that the helper checked, but the spans are always for the latest.
pub data Report { helper: Text, revision: Revision = 0, warnings: List<Warning> = [] }

// It has a report for each helper, in the helpers' order.
pub type Board { pub readonly reports: List<Report> }

pub fn Board.new(helpers: [Text]) -> Board {
  Board { reports: helpers.map(helper => Report { helper }) }
}

// Replaces one helper's warnings with those it found at that revision, unless it has already
// reported on a later one.
pub fn Board.post(
  edit self,
  helper: Size,
  found: [Warning],
  revision: Revision,
  document: Document,
) {
  require helper < @reports.size
  claim @reports.size == old @reports.size
  claim every other in 0..@reports.size {
    other == helper or @reports[other] == (old @reports)[other]
  }

  edit report = @reports[helper]
  if revision < report.revision or not document.has_had(revision) { return }
  report.revision = revision
  report.warnings = found.filter_map(warning => {
    Warning { ..warning, span: try document.follow(warning.span, revision) }
  })
}

// Moves every warning through a change to the text.
pub fn Board.follow(edit self, splice: Splice) {
  for edit report in @reports {
    for warning in report.warnings.take() {
      span = splice.follow(warning.span) else continue
      report.warnings.push(Warning { ..warning, span })
    }
  }
}

pub spec fn MergedWarning.shows(self, warning: Warning, helper: Text) -> Bool {
  @span == warning.span
    and @message == warning.message
    and Int(@severity) >= Int(warning.severity)
    and @from.has(helper)
}

// Lists the warnings by position. Those with the same span and message become one.
pub fn Board.merged(self) -> List<MergedWarning> {
  claim every report in @reports {
    every warning in report.warnings {
      any shown in result { shown.shows(warning, report.helper) }
    }
  }

  var merged = Map<Finding, Support>()
  for done, report in @reports {
    invariant every earlier in @reports[..done] {
      every warning in earlier.warnings { includes(merged, warning, earlier.helper) }
    }

    merge_report(edit merged, report)
  }

  var listed = merged.map((finding, support) => MergedWarning {
    span: finding.span,
    message: finding.message,
    severity: support.severity,
    from: support.from,
  })

  listed.sort_by(shown => (shown.span.start, shown.span.end))
  listed
}

// The part of a warning that its duplicates share, and the part that they add up.
data Finding { span: Span, message: Text }
data Support { severity: Severity, from: List<Text> = [] }

spec fn includes(merged: Map<Finding, Support>, warning: Warning, helper: Text) -> Bool {
  merged.get(Finding { span: warning.span, message: warning.message }) is some(support)
    and Int(support.severity) >= Int(warning.severity)
    and support.from.has(helper)
}

fn merge_report(edit merged: Map<Finding, Support>, report: Report) {
  claim every warning in report.warnings { includes(merged, warning, report.helper) }
  claim every other: Warning, helper: Text {
    if includes(old merged, other, helper) { includes(merged, other, helper) }
  }

  for done, warning in report.warnings {
    invariant every earlier in report.warnings[..done] { includes(merged, earlier, report.helper) }
    invariant every other: Warning, helper: Text {
      if includes(old merged, other, helper) { includes(merged, other, helper) }
    }

    Warning { span, message, severity } = warning
    edit support = merged.get_or_insert(Finding { span, message }, Support { severity })
    if Int(severity) > Int(support.severity) { support.severity = severity }
    support.from.push_unique(report.helper)
  }
}

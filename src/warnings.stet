// The warnings on one document. Each helper's are kept apart, and merged only to be shown.
import json { Json }
import ./document { Document, Trail, Version }
import ./spans { Span }

// From the mildest to the gravest.
pub type Severity = hint | warning | error

pub data Warning { span: Span, message: Text, severity: Severity = :warning }

// A warning as the editor sees it, with the names of all the helpers that gave it.
pub data MergedWarning { span: Span, message: Text, severity: Severity, from: List<Text> }

// A helper may have severities of its own, such as "info".
pub Severity is StandIn {
  fn stand_in(self) -> Text { @name }
  fn from_stand_in(take name: Text) -> Severity? { Severity.from_name(name) else :warning }
}

pub Warning is Json
pub MergedWarning is Json

// The warnings are as the helper gave them, for the version that the trail is from.
pub data Report { helper: Text, warnings: List<Warning> = [], trail: Trail }

// It has a report for each helper, in the helpers' order.
pub type Board { pub readonly reports: List<Report> }

pub spec fn Board.is_about(self, document: Document) -> Bool {
  every report in @reports { document.owns(report.trail) }
}

pub spec fn Board.has_followed(self, document: Document) -> Bool {
  every report in @reports {
    report.warnings.size == 0 or document.is_end_of(report.trail)
  }
}

pub fn Board.new(helpers: [Text], document: Document) -> Board {
  claim result.is_about(document)

  trail = document.start_trail(document.first_version)
  Board { reports: helpers.map(helper => Report { helper, trail }) }
}

// Only the current text is at hand, so warnings on an older one are checked once they've been
// moved.
pub spec fn worth_keeping(found: [Warning], version: Int, document: Document) -> [Warning] {
  if version != document.version() { return found }
  found.filter(warning => warning.span.fits(document.text))
}

// Replaces one helper's warnings with those it found at that version, unless it has already
// reported on a later one.
pub fn Board.post(edit self, helper: Size, found: [Warning], version: Version, document: Document) {
  require helper < @reports.size
  claim @reports.size == old @reports.size
  claim every other in 0..@reports.size {
    other == helper or @reports[other] == (old @reports)[other]
  }

  spec was = (old @reports)[helper]
  claim if was.trail.from <= version and document.has_had(version) {
    @reports[helper].helper == was.helper
      and @reports[helper].warnings == worth_keeping(found, version, document)
      and @reports[helper].trail.from == version
  } else {
    @reports[helper] == was
  }

  claim if (old self).is_about(document) { @is_about(document) }

  edit report = @reports[helper]
  if version < report.trail.from or not document.has_had(version) { return }
  report.warnings = found
  if version == document.version() {
    report.warnings.retain(warning => warning.span.fits(document.text))
  }

  report.trail = document.start_trail(version)
}

// Drops one helper's warnings, and ignores any that it has yet to post on an earlier version.
pub fn Board.reset(edit self, helper: Size, document: Document) {
  edit report = @reports[helper]
  report.warnings = []
  report.trail = document.start_trail(document.version())
}

// Catches up with the changes to the text, however many there have been, and drops the warnings
// that have no place in it.
pub fn Board.follow(edit self, document: Document) {
  proved require @is_about(document)
  claim @is_about(document) and @has_followed(document)
  claim @is_left_of(old self, document)

  for edit report in @reports { report.follow(document) }
}

pub spec fn Board.is_left_of(self, was: Board, document: Document) -> Bool {
  @reports.size == was.reports.size
    and every i, report in @reports { report.is_left_of(was.reports[i], document) }
}

// Whether this is the same report, with at least the warnings that have some text left.
pub spec fn Report.is_left_of(self, was: Report, document: Document) -> Bool {
  @helper == was.helper
    and @trail.from == was.trail.from
    and @warnings.size <= was.warnings.size
    and (every warning in @warnings { was.warnings.has(warning) })
    and every warning in was.warnings {
      if document.has_some_of(warning.span, was.trail.from) { @warnings.has(warning) }
    }
}

fn Report.follow(edit self, document: Document) {
  proved require document.owns(@trail)
  claim document.owns(@trail) and (@warnings.size == 0 or document.is_end_of(@trail))
  claim @is_left_of(old self, document)

  if @warnings.is_empty() { return }
  document.extend(edit @trail)
  trail = @trail
  @warnings.retain(warning => document.follow_along(trail, warning.span) is not none)
}

// Whether this is that warning of the report, on what's left of the text that it was about.
pub spec fn MergedWarning.shows(
  self,
  warning: Warning,
  report: Report,
  document: Document,
) -> Bool {
  document.has_rest_at(warning.span, report.trail.from, @span)
    and @message == warning.message
    and Int(@severity) >= Int(warning.severity)
    and @from.has(report.helper)
}

// Lists the warnings by position. Those with the same span and message become one.
pub fn Board.merged(self, document: Document) -> List<MergedWarning> {
  proved require @has_followed(document)

  // A warning is shown for as long as any of its text is left.
  claim every report in @reports {
    every warning in report.warnings {
      if document.has_some_of(warning.span, report.trail.from) {
        any shown in result { shown.shows(warning, report, document) }
      }
    }
  }

  // Nothing else is shown, and nothing anywhere else.
  claim every shown in result {
    any report in @reports {
      any warning in report.warnings { shown.shows(warning, report, document) }
    }
  }

  var merged = Map<Gist, Support>()
  for done, report in @reports {
    invariant every earlier in @reports[..done] {
      every warning in earlier.warnings { includes(merged, warning, earlier, document) }
    }

    invariant every gist, support in merged {
      any earlier in @reports {
        any warning in earlier.warnings { gist.stands_for(support, warning, earlier, document) }
      }
    }

    merge_report(edit merged, report, document)
  }

  var listed = merged.map((gist, support) => MergedWarning {
    span: gist.span,
    message: gist.message,
    severity: support.severity,
    from: support.from,
  })

  listed.sort_by(shown => (shown.span.start, shown.span.end))
  listed
}

// The part of a warning that its duplicates share, and the part that they add up.
data Gist { span: Span, message: Text }
data Support { severity: Severity, from: List<Text> = [] }

spec fn Gist.stands_for(
  self,
  support: Support,
  warning: Warning,
  report: Report,
  document: Document,
) -> Bool {
  document.has_rest_at(warning.span, report.trail.from, @span)
    and @message == warning.message
    and Int(support.severity) >= Int(warning.severity)
    and support.from.has(report.helper)
}

spec fn includes(
  merged: Map<Gist, Support>,
  warning: Warning,
  report: Report,
  document: Document,
) -> Bool {
  if document.has_some_of(warning.span, report.trail.from) {
    any gist, support in merged { gist.stands_for(support, warning, report, document) }
  }
}

// Whether `merged` has every warning that `earlier` does, with at least the same support.
spec fn extends(merged: Map<Gist, Support>, earlier: Map<Gist, Support>) -> Bool {
  every gist, was in earlier {
    merged.get(gist) is some(support)
      and Int(support.severity) >= Int(was.severity)
      and every helper in was.from { support.from.has(helper) }
  }
}

fn merge_report(edit merged: Map<Gist, Support>, report: Report, document: Document) {
  proved require report.warnings.size == 0 or document.is_end_of(report.trail)
  claim every warning in report.warnings { includes(merged, warning, report, document) }
  claim extends(merged, old merged)
  claim every gist, support in merged {
    (old merged).has(gist)
      or any warning in report.warnings { gist.stands_for(support, warning, report, document) }
  }

  for done, warning in report.warnings {
    invariant every earlier in report.warnings[..done] {
      includes(merged, earlier, report, document)
    }

    invariant extends(merged, old merged)

    Warning { message, severity, .. } = warning
    span = document.follow_along(report.trail, warning.span) else continue
    edit support = merged.get_or_insert(Gist { span, message }, Support { severity })
    if Int(severity) > Int(support.severity) { support.severity = severity }
    support.from.push_unique(report.helper)
  }
}

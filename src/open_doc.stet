// One open document: its text, its warnings, who covers it and the helpers' numbers for it.
import ./document { Document, Version }
import ./messages { Open, ToHelper }
import ./spans { Edit }
import ./warnings { Board, Warning }

// Helpers get these in place of the editor's versions. A name never gets one twice, so a late
// result can't be mistaken for one about a document that has been given that name since.
pub type Stamp = Size

// `covered_by` says whether each helper covers the document, so that no patterns are matched as the
// editor types.
pub type OpenDoc {
  pub readonly document: Document,
  pub readonly board: Board,
  pub readonly covered_by: List<Bool>,
  // Its version and its stamp when it got its name. Each change since has added one to both.
  named_at: Version,
  pub readonly first_stamp: Stamp,
}
  claim @document.has_had(@named_at)
  claim @board.is_about(@document)
  claim every i, report in @board.reports {
    report.warnings.is_empty() or @covered_by.get(i) == true
  }

pub fn OpenDoc.new(
  take document: Document,
  stamp: Stamp,
  helper_names: [Text],
  covered_by: [Bool],
) -> OpenDoc {
  OpenDoc {
    board: Board.new(helper_names, document),
    covered_by,
    named_at: document.version(),
    first_stamp: stamp,
    document,
  }
}

pub fn OpenDoc.stamp(self) -> Stamp { @first_stamp + (@document.version() - @named_at) }

// Returns none unless the document has had that stamp under its present name.
fn OpenDoc.version_of(self, stamp: Stamp) -> Version? {
  if @first_stamp <= stamp <= @stamp() { @named_at + (stamp - @first_stamp) } else { none }
}

// The stamp that goes with a version, by counting back from the current text.
pub spec fn OpenDoc.stamp_at(self, version: Int) -> Int {
  @stamp() - (@document.version() - version)
}

pub spec fn OpenDoc.is_stamped_like(self, was: OpenDoc) -> Bool {
  @first_stamp == was.first_stamp and @named_at == was.named_at
}

// The message that gives a helper the current text under that name.
pub fn OpenDoc.opening(self, doc: Text) -> ToHelper {
  claim result is :open(sent)
    and sent.doc == doc
    and sent.text == @document.text
    and sent.version == @stamp()

  :open(Open { doc, version: @stamp(), text: @document.text })
}

pub fn OpenDoc.apply(edit self, change: Edit) { @document.apply(change) }

// Ignores warnings on a stamp that isn't this document's.
pub fn OpenDoc.post(edit self, helper: Size, found: [Warning], stamp: Stamp) {
  proved require @covered_by.get(helper) == true

  if @version_of(stamp) is some(version) { @board.post(helper, found, version, @document) }
}

pub fn OpenDoc.move_warnings(edit self) { @board.follow(@document) }

pub spec fn OpenDoc.keeps_text_and_others_warnings(self, helper: Int, was: OpenDoc) -> Bool {
  @document == was.document and @is_stamped_like(was) and every other, report in was.board.reports {
    other == helper or @board.reports.get(other) == report
  }
}

// Whether it's as it was, except that a helper that has lost or gained it starts afresh.
pub spec fn OpenDoc.is_reassigned_from(self, was: OpenDoc, helper: Int, is_covered: Bool) -> Bool {
  was_covered = was.covered_by.get(helper) else return false
  if was_covered == is_covered { return self == was }
  @covered_by == was.covered_by.with_item_at(helper, is_covered)
    and @keeps_text_and_others_warnings(helper, was)
    and @board.reports.get(helper) is some(report)
    and report.warnings.size == 0
    and report.trail.from == @document.version()
}

pub fn OpenDoc.set_covered(edit self, helper: Size, is_covered: Bool) {
  claim (old @covered_by)[helper] == is_covered or @is_reassigned_from(old self, helper, is_covered)

  @covered_by[helper] = is_covered
  @board.reset(helper, @document)
}

// Whether it has the same text and version, and the warnings of each helper that still covers it.
pub spec fn OpenDoc.carries_on_from(self, was: OpenDoc) -> Bool {
  @document == was.document and every i, report in was.board.reports {
    if was.covered_by.get(i) == true and @covered_by.get(i) == true {
      @board.reports.get(i) == report
    }
  }
}

// Gives the current text that stamp, which puts all of the earlier ones out of use, and hands it to
// the helpers that cover its new name.
pub fn OpenDoc.rename(edit self, stamp: Stamp, covered_by: [Bool]) {
  proved require covered_by.size == @covered_by.size
  claim @covered_by == covered_by and @carries_on_from(old self)
  claim @first_stamp == @stamp() == stamp

  @named_at = @document.version()
  @first_stamp = stamp
  for helper, is_covered in covered_by {
    invariant @covered_by == covered_by[..helper] + (old @covered_by)[helper..]

    if @covered_by[helper] != is_covered { @set_covered(helper, is_covered) }
  }
}

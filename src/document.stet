// One open text, with enough of its history to move a span from any earlier revision to the latest.
import ./spans { Edit, Span, Splice, covers_same, is_same_place }

// Names one state of one text.
pub type Revision = Size

pub data OutsideText {}

// `splices[i]` led from revision `first_revision + i` to the next. `texts` has every revision's
// text, but only in proofs.
pub type Document {
  pub readonly text: Text,
  pub readonly first_revision: Revision,
  splices: List<Splice>,
  sizes: List<Size>,
  texts: ProofOnly<List<List<u8>>>,
}
  claim @texts.size == @sizes.size == @splices.size + 1
  claim @texts[@splices.size] == @text.bytes
  claim every i in 0..@sizes.size { @sizes[i] == @texts[i].size }
  claim every i in 0..@splices.size { @splices[i].turns(@texts[i], @texts[i + 1]) }
  claim every i in 0..@splices.size {
    is_boundary(@texts[i], @splices[i].removed.start)
      and is_boundary(@texts[i + 1], @splices[i].removed.start)
  }

pub fn Document.new(take text: Text, first_revision: Revision) -> Document {
  Document {
    first_revision,
    splices: [],
    sizes: [text.size],
    texts: proof_only([text.bytes]),
    text,
  }
}

pub fn Document.revision(self) -> Revision { @first_revision + @splices.size }

pub fn Document.has_had(self, revision: Revision) -> Bool {
  0 <= revision - @first_revision <= @splices.size
}

pub spec fn Document.text_at(self, revision: Int) -> [u8] { @texts[revision - @first_revision] }

pub spec fn Document.splices_since(self, revision: Int) -> [Splice] {
  @splices[revision - @first_revision..]
}

// Whether `now` is today where `then` was at that revision: on equal text, and not on another copy.
pub spec fn Document.still_covers(self, then: Span, revision: Int, now: Span) -> Bool {
  0 <= revision - @first_revision < @texts.size
    and covers_same(then, @text_at(revision), now, @text.bytes)
    and is_same_place(then, @splices_since(revision), now)
}

// Whether the span fitted the text at that revision, and no change has touched it since.
pub spec fn Document.is_untouched(self, span: Span, revision: Int) -> Bool {
  0 <= revision - @first_revision < @texts.size
    and is_boundary(@text_at(revision), span.start)
    and is_boundary(@text_at(revision), span.end)
    and span.is_untouched_by(@splices_since(revision))
}

// In UTF-8, a byte from 0x80 to 0xbf continues a character.
spec fn is_boundary(text: [u8], at: Int) -> Bool {
  at == text.size or (0 <= at < text.size and not 0x80 <= text[at] <= 0xbf)
}

// Makes the next revision.
pub fn Document.apply(edit self, change: Edit) -> Splice {
  claim fails == not change.span.fits(old @text)
  claim if fails { identical(self, old self) }
  claim if succeeds {
    @text.bytes
        == (old @text).bytes[..change.span.start]
          + change.text.bytes
          + (old @text).bytes[change.span.end..]
      and @texts == old @texts + [@text.bytes]
      and result == Splice { removed: change.span, added_size: change.text.size }
      and @splices == old @splices + [result]
  }

  if not change.span.fits(@text) { fail OutsideText {} }
  splice = Splice { removed: change.span, added_size: change.text.size }
  @text.replace_range(change.span.start, change.span.end, change.text)
  @splices.push(splice)
  @sizes.push(@text.size)
  @texts = proof_only(@texts + [@text.bytes])
  splice
}

// Returns where the text that a span covered at that revision is now. Returns none if any of it has
// changed, or if the span was never in this document.
pub fn Document.carry(self, span: Span, revision: Revision) -> Span? {
  claim if result is some(now) { @still_covers(span, revision, now) and now.fits(@text) }
  claim if revision == @first_revision + @splices.size and span.fits(@text) { result == span }
  claim (result is not none) == @is_untouched(span, revision)

  first = try @first_splice_after(span, revision)
  var moved = span
  for at in first..@splices.size {
    invariant covers_same(span, @texts[first], moved, @texts[at])
    invariant is_same_place(span, @splices[first..at], moved)
    invariant span.is_untouched_by(@splices[first..at])
    invariant is_boundary(@texts[first], span.start) == is_boundary(@texts[at], moved.start)
    invariant is_boundary(@texts[first], span.end) == is_boundary(@texts[at], moved.end)

    proof spans.whole_span_is_carried(span, @splices[first..at + 1], moved)
    prove @splices_since(revision)[..at + 1 - first] == @splices[first..at + 1]
    moved = try @splices[at].carry(moved)
  }

  if moved.fits(@text) { moved } else { none }
}

// Like `carry`, but returns what's left of a span that was partly changed.
pub fn Document.follow(self, span: Span, revision: Revision) -> Span? {
  claim if result is some(now) { now.fits(@text) }

  first = try @first_splice_after(span, revision)
  var moved = span
  for splice in @splices[first..] { moved = try splice.follow(moved) }
  if moved.fits(@text) { moved } else { none }
}

// Returns none unless the document has had that revision, and the span was inside it.
fn Document.first_splice_after(self, span: Span, revision: Revision) -> Size? {
  if not @has_had(revision) { return none }
  first = revision - @first_revision
  if span.end <= @sizes[first] { first } else { none }
}

// One open text, with enough of its history to move a span from any earlier version to the latest.
part proofs/document

import ./spans { Edit, Span, Splice, covers_same, is_boundary, is_same_place, traced }
import ./survivors { Survivors }

// The editor's number for one state of a text. Each change adds one.
pub type Version = Size

pub data OutsideText {}

// Making a trail costs about as much as carrying this many spans through the same changes.
const spans_worth_a_trail = 100

// `splices[i]` led from version `first_version + i` to the next. `texts` has every version's
// text, but only in proofs.
pub type Document {
  pub readonly text: Text,
  pub readonly first_version: Version,
  splices: List<Splice>,
  sizes: List<Size>,
  texts: ProofOnly<List<List<u8>>>,
}
  claim @texts.size == @sizes.size == @splices.size + 1
  claim @texts[@splices.size] == @text.bytes
  claim every i in 0..@sizes.size { @sizes[i] == @texts[i].size }
  claim every i in 0..@splices.size { @splices[i].turns(@texts[i], @texts[i + 1]) }
  claim every i in 0..@splices.size {
    is_boundary(@texts[i], @splices[i].removed.start)
      and is_boundary(@texts[i], @splices[i].removed.end)
      and is_boundary(@texts[i + 1], @splices[i].removed.start)
  }

pub fn Document.new(take text: Text, first_version: Version) -> Document {
  Document { first_version, splices: [], sizes: [text.size], texts: proof_only([text.bytes]), text }
}

pub fn Document.version(self) -> Version {
  claim result - @first_version == @texts.size - 1

  @first_version + @splices.size
}

pub fn Document.has_had(self, version: Version) -> Bool {
  claim result == (@first_version <= version < @first_version + @texts.size)

  0 <= version - @first_version <= @splices.size
}

pub spec fn Document.text_at(self, version: Int) -> [u8] { @texts[version - @first_version] }

pub spec fn Document.splices_since(self, version: Int) -> [Splice] {
  @splices[version - @first_version..]
}

// Whether `now` is today where `then` was at that version: on equal text, and not on another copy.
pub spec fn Document.still_covers(self, then: Span, version: Int, now: Span) -> Bool {
  0 <= version - @first_version < @texts.size
    and covers_same(then, @text_at(version), now, @text.bytes)
    and is_same_place(then, @splices_since(version), now)
}

// Whether the span was inside the text at that version, and cut no character in two.
pub spec fn Document.held(self, span: Span, version: Int) -> Bool {
  0 <= version - @first_version < @texts.size
    and is_boundary(@text_at(version), span.start)
    and is_boundary(@text_at(version), span.end)
}

pub spec fn Document.is_untouched(self, span: Span, version: Int) -> Bool {
  @held(span, version) and span.is_untouched_by(@splices_since(version))
}

pub spec fn Document.has_some_of(self, span: Span, version: Int) -> Bool {
  @held(span, version) and not span.is_gone_after(@splices_since(version))
}

// Whether `now` is what's left today of the text that `then` covered at that version.
pub spec fn Document.has_rest_at(self, then: Span, version: Int, now: Span) -> Bool {
  0 <= version - @first_version < @texts.size
    and then.end <= @text_at(version).size
    and spans.is_rest_of(then, @splices_since(version), now)
    and now.fits(@text)
}

// Whether this is the earlier document with one more version, which that change made.
pub spec fn Document.is_edited_from(self, earlier: Document, change: Edit) -> Bool {
  before = earlier.text.bytes
  change.span.end <= before.size
    and @text.bytes == before[..change.span.start] + change.text.bytes + before[change.span.end..]
    and @first_version == earlier.first_version
    and @texts == earlier.texts + [@text.bytes]
    and @splices
      == earlier.splices + [Splice { removed: change.span, added_size: change.text.size }]
}

// Makes the next version.
pub fn Document.apply(edit self, change: Edit) {
  claim fails == not change.span.fits(old @text)
  claim if fails { identical(self, old self) }
  claim if succeeds { @is_edited_from(old self, change) }
  claim every trail: Trail {
    if (old self).owns(trail) { @owns(trail) }
  }

  if not change.span.fits(@text) { fail OutsideText {} }
  splice = Splice { removed: change.span, added_size: change.text.size }
  @text.replace_range(change.span.start, change.span.end, change.text)
  @splices.push(splice)
  @sizes.push(@text.size)
  @texts = proof_only(@texts + [@text.bytes])
}

// Returns where the text that a span covered at that version is now. Returns none if any of it has
// changed, or if the span was never in this document.
pub fn Document.carry(self, span: Span, version: Version) -> Span? {
  claim if result is some(now) { @still_covers(span, version, now) and now.fits(@text) }
  claim if version == @first_version + @splices.size and span.fits(@text) { result == span }
  claim (result is not none) == @is_untouched(span, version)

  first = try @first_splice_after(span, version)
  var moved = span
  for at in first..@splices.size {
    invariant covers_same(span, @texts[first], moved, @texts[at])
    invariant is_same_place(span, @splices[first..at], moved)
    invariant span.is_untouched_by(@splices[first..at])
    invariant is_boundary(@texts[first], span.end) == is_boundary(@texts[at], moved.end)

    proof spans.whole_span_is_carried(span, @splices[first..at + 1], moved)
    prove @splices_since(version)[..at + 1 - first] == @splices[first..at + 1]
    moved = try @splices[at].carry(moved)
  }

  if moved.fits(@text) { moved } else { none }
}

// Returns none unless the document has had that version, and the span was inside it.
fn Document.first_splice_after(self, span: Span, version: Version) -> Size? {
  if not @has_had(version) { return none }
  first = version - @first_version
  if span.end <= @sizes[first] { first } else { none }
}

// What was left of the text at version `from` by the time of version `to`. Keeping one saves
// going through the same changes again.
pub type Trail { pub readonly from: Version, pub readonly to: Version, survivors: Survivors }

pub spec fn Document.owns(self, trail: Trail) -> Bool {
  @first_version <= trail.from <= trail.to <= @first_version + @splices.size
    and @leads_to(trail.survivors, trail.from - @first_version, trail.to - @first_version)
}

pub spec fn Document.is_end_of(self, trail: Trail) -> Bool {
  @owns(trail) and trail.to == @first_version + @splices.size
}

spec fn Document.leads_to(self, survivors: Survivors, first: Int, last: Int) -> Bool {
  survivors.splices == @splices[first..last]
    and survivors.old_size == @sizes[first]
    and survivors.new_size == @sizes[last]
}

pub fn Document.start_trail(self, version: Version) -> Trail {
  require @has_had(version)
  claim @owns(result) and result.from == version

  Trail { from: version, to: version, survivors: Survivors.all(@sizes[version - @first_version]) }
}

// Brings the trail up to the latest version.
pub fn Document.extend(self, edit trail: Trail) {
  proved require @owns(trail)
  claim @is_end_of(trail) and trail.from == old trail.from

  if trail.to == @version() { return }
  since = @survivors_between(trail.to - @first_version, @splices.size)
  trail = Trail { from: trail.from, to: @version(), survivors: trail.survivors.then(since) }
}

// It goes by halves, since adding the splices one by one would take quadratic time.
fn Document.survivors_between(self, first: Size, last: Size) -> Survivors {
  require first < last <= @splices.size
  claim @leads_to(result, first, last)

  if last == first + 1 { return Survivors.of(@splices[first], @sizes[first]) }
  middle = (first + last) / 2
  @survivors_between(first, middle).then(@survivors_between(middle, last))
}

// Like `carry`, but takes one binary search, however many changes there have been.
pub fn Document.carry_along(self, trail: Trail, span: Span) -> Span? {
  proved require @is_end_of(trail)
  claim if result is some(now) { @still_covers(span, trail.from, now) and now.fits(@text) }
  claim (result is not none) == @is_untouched(span, trail.from)

  now = try trail.survivors.carry(span)
  proof same_place_has_same_text(self, span, trail.from - @first_version, now)
  if now.fits(@text) { now } else { none }
}

pub spec fn Document.is_shortcut(self, shortcut: Trail?, version: Int) -> Bool {
  if shortcut is some(trail) { @is_end_of(trail) and trail.from == version }
}

// Returns a trail from that version to the latest, if it's worth making to carry that many spans.
pub fn Document.shortcut(self, version: Version, span_count: Int) -> Trail? {
  claim @is_shortcut(result, version)

  if span_count < spans_worth_a_trail or not @has_had(version) { return none }
  var trail = @start_trail(version)
  @extend(edit trail)
  trail
}

// Like `carry`, but returns what's left of a span that was partly changed.
pub fn Document.follow(self, span: Span, version: Version) -> Span? {
  claim if result is some(now) { @has_rest_at(span, version, now) }
  claim if @has_some_of(span, version) { result is not none }

  if not @has_had(version) { return none }
  var trail = @start_trail(version)
  @extend(edit trail)
  @follow_along(trail, span)
}

pub fn Document.follow_along(self, trail: Trail, span: Span) -> Span? {
  proved require @is_end_of(trail)
  claim if result is some(now) { @has_rest_at(span, trail.from, now) }
  claim if @has_some_of(span, trail.from) { result is not none }

  now = try trail.survivors.follow(span)
  proof rest_cuts_no_character(self, span, trail.from - @first_version, now)
  if now.fits(@text) { now } else { none }
}

// Places in a text, and how a change to the text moves them. Positions count UTF-8 bytes.
import json { Json }

// The bytes from `start` up to, but not including, `end`.
pub data Span { start: Size, end: Size } where start <= end, "can't end before it starts"

// Puts `text` in place of what `span` covers.
pub data Edit { span: Span, text: Text }

// All that has to be remembered of an edit to move positions through it.
pub data Splice { removed: Span, added_size: Size }

pub Span is Json
pub Edit is Json

pub fn Span.is_empty(self) -> Bool { @start == @end }

// Whether the span is inside the text, and cuts no character in two.
pub fn Span.fits(self, text: Str) -> Bool {
  claim result == (is_boundary(text.bytes, @start) and is_boundary(text.bytes, @end))

  @end <= text.size and text.is_boundary(@start) and text.is_boundary(@end)
}

// In UTF-8, a byte from 0x80 to 0xbf continues a character.
pub spec fn is_boundary(text: [u8], at: Int) -> Bool {
  at == text.size or (0 <= at < text.size and not 0x80 <= text[at] <= 0xbf)
}

// Whether `after` is what the splice leaves of `before`, whatever bytes it added.
pub spec fn Splice.turns(self, before: [u8], after: [u8]) -> Bool {
  @removed.end <= before.size
    and after.size == before.size - (@removed.end - @removed.start) + @added_size
    and after[..@removed.start] == before[..@removed.start]
    and after[@removed.start + @added_size..] == before[@removed.end..]
}

pub spec fn covers_same(span: Span, text: [u8], other: Span, other_text: [u8]) -> Bool {
  span.end <= text.size
    and other.end <= other_text.size
    and text[span.start..span.end] == other_text[other.start..other.end]
}

// Where the very same byte is after the splice, or none if it was removed. The top and the end of a
// text count as bytes too, at -1 and at its size, and are never removed.
pub spec fn Splice.moves(self, byte: Int) -> Int? {
  if byte < @removed.start { return byte }
  if byte < @removed.end { return none }
  byte - @removed.end + @removed.start + @added_size
}

pub spec fn traced(byte: Int, splices: [Splice]) -> Int? {
  last = splices.last() else return byte
  last.moves(try traced(byte, splices[..splices.size - 1]))
}

pub proof fn bytes_keep_order(a: Int, b: Int, splices: [Splice]) {
  claim if traced(a, splices) is some(a_now) and traced(b, splices) is some(b_now) {
    (a_now < b_now) == (a < b) and (a_now == b_now) == (a == b)
  }
}

// A span's anchors are the bytes that it covers, or if it's empty, the two that it lies between.
pub spec fn Span.anchors_start(self) -> Int {
  if @start == @end { @start - 1 } else { @start }
}

pub spec fn Span.anchors_end(self) -> Int {
  if @start == @end { @end + 1 } else { @end }
}

// Whether the anchors of `now` are the very bytes that were those of `then` before the splices.
pub spec fn is_same_place(then: Span, splices: [Splice], now: Span) -> Bool {
  now.end - now.start == then.end - then.start
    and every byte in then.anchors_start()..then.anchors_end() {
      traced(byte, splices) == byte + now.start - then.start
    }
}

// Whether the span's anchors are all still there, with nothing between them.
pub spec fn Span.is_whole_after(self, splices: [Splice]) -> Bool {
  traced(@anchors_start(), splices) is some(first)
    and every byte in @anchors_start()..@anchors_end() {
      traced(byte, splices) == first + byte - @anchors_start()
    }
}

// A span that was broken up and then made whole again has still been touched.
pub spec fn Span.is_untouched_by(self, splices: [Splice]) -> Bool {
  every count in 0..=splices.size { @is_whole_after(splices[..count]) }
}

pub spec fn Span.is_gone_after(self, splices: [Splice]) -> Bool {
  every byte in @anchors_start()..@anchors_end() { traced(byte, splices) is none }
}

// Whether `low..high` reaches from the first to the last of the bytes in `start..end` that are
// left.
pub spec fn is_extent(start: Int, end: Int, splices: [Splice], low: Int, high: Int) -> Bool {
  (any byte in start..end { traced(byte, splices) == low })
    and (any byte in start..end { traced(byte, splices) == high - 1 })
    and every byte in start..end {
      if traced(byte, splices) is some(at) { low <= at < high }
    }
}

// Whether `now` is what's left of `then`. An empty span stays with the byte after it, or if that
// has gone, with the one before.
pub spec fn is_rest_of(then: Span, splices: [Splice], now: Span) -> Bool {
  if then.start < then.end {
    return is_extent(then.start, then.end, splices, now.start, now.end)
  }

  if traced(then.start, splices) is some(next) { return now.start == now.end == next }
  now.start == now.end and traced(then.start - 1, splices) == now.start - 1
}

// Moves a position that's at or after the end of what was removed.
fn Splice.shift(self, position: Size) -> Size {
  position - @removed.end + @removed.start + @added_size
}

// Returns where the span's text is after the splice, or none if the splice changed any of it. An
// empty span has no text of its own, so any splice that touches it counts as changing it.
pub fn Splice.carry(self, span: Span) -> Span? {
  claim if result is some(carried) {
    every before: List<u8>, after: List<u8> {
      if @turns(before, after) and span.end <= before.size {
        covers_same(span, before, carried, after)
      }
    }
  }

  // A splice that's somewhere else never costs a span.
  claim if span.end < @removed.start or span.start > @removed.end { result is not none }

  if @removed.is_empty() and @added_size == 0 { return span }
  if span.is_empty() and @removed.start <= span.start <= @removed.end { return none }
  if span.end <= @removed.start { return span }
  if span.start < @removed.end { return none }
  Span { start: @shift(span.start), end: @shift(span.end) }
}

// `moved` is where the span was before the last of the splices.
pub proof fn whole_span_is_carried(span: Span, splices: [Splice], moved: Span) {
  require splices.size > 0 and is_same_place(span, splices[..splices.size - 1], moved)
  claim if span.is_whole_after(splices) and splices[splices.size - 1].carry(moved) returns carried {
    carried is not none
  }

  // If the splice hits any anchor, it removes or shifts this one.
  spec last = splices[splices.size - 1]
  spec hit = max(last.removed.start, moved.anchors_start())
  prove if hit < moved.anchors_end() {
    traced(hit - moved.start + span.start, splices) == last.moves(hit)
  }
}

// Why a span that's been moved has its own text, and never cuts a character in two: no change does.
part of document

proof fn rest_cuts_no_character(document: Document, then: Span, first: Int, now: Span) {
  require 0 <= first < document.texts.size
    and spans.is_rest_of(then, document.splices[first..], now)
  claim if is_boundary(document.texts[first], then.start)
      and is_boundary(document.texts[first], then.end) {
    is_boundary(document.text.bytes, now.start) and is_boundary(document.text.bytes, now.end)
  }

  spec splices = document.splices[first..]
  prove every byte in -1..=document.texts[first].size {
    keeps_its_character(byte, document.texts[first], splices, document.text.bytes)
  } by {
    characters_survive_whole(document, byte, first, document.splices.size)
  }
}

proof fn same_place_has_same_text(document: Document, then: Span, first: Int, now: Span) {
  require 0 <= first < document.texts.size
    and then.end <= document.texts[first].size
    and is_same_place(then, document.splices[first..], now)

  spec before = document.texts[first]
  spec after = document.text.bytes
  claim covers_same(then, before, now, after)
  claim is_boundary(after, now.start) == is_boundary(before, then.start)
  claim is_boundary(after, now.end) == is_boundary(before, then.end)

  prove every byte in -1..=before.size {
    keeps_its_character(byte, before, document.splices[first..], after)
  } by {
    characters_survive_whole(document, byte, first, document.splices.size)
  }
}

// If the byte is left, it has the same value, a boundary on each side just where it had one, and
// elsewhere the same neighbor.
spec fn keeps_its_character(byte: Int, before: [u8], splices: [Splice], after: [u8]) -> Bool {
  if traced(byte, splices) is some(at) {
    (byte < 0 or is_boundary(after, at) == is_boundary(before, byte))
      and (byte < 0 or is_boundary(before, byte) or traced(byte - 1, splices) == at - 1)
      and (byte == before.size or is_boundary(after, at + 1) == is_boundary(before, byte + 1))
      and (byte == before.size
        or is_boundary(before, byte + 1)
        or traced(byte + 1, splices) == at + 1)
      and -1 <= at <= after.size
      and (at == -1) == (byte == -1)
      and (at == after.size) == (byte == before.size)
      and (byte < 0 or byte == before.size or after[at] == before[byte])
  }
}

proof fn characters_survive_whole(document: Document, byte: Int, first: Int, last: Int) {
  require 0 <= first <= last < document.texts.size and -1 <= byte <= document.texts[first].size
  claim keeps_its_character(
    byte,
    document.texts[first],
    document.splices[first..last],
    document.texts[last],
  )

  if first < last { characters_survive_whole(document, byte, first, last - 1) }
}

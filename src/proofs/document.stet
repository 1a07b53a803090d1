// Why what's left of a span never cuts a character in two: no change does.
part of document

proof fn rest_cuts_no_character(document: Document, then: Span, first: Int, now: Span) {
  require 0 <= first < document.texts.size
    and spans.is_rest_of(then, document.splices[first..], now)
  claim if is_boundary(document.texts[first], then.start)
      and is_boundary(document.texts[first], then.end) {
    is_boundary(document.text.bytes, now.start) and is_boundary(document.text.bytes, now.end)
  }

  spec splices = document.splices[first..]
  prove every byte in -1..=document.texts[first].size {
    keeps_its_character(byte, document.texts[first], splices, document.text.bytes)
  } by {
    characters_survive_whole(document, byte, first, document.splices.size)
  }
}

// If the byte is left, it has a boundary on each side just where it had one, and elsewhere the same
// neighbor.
spec fn keeps_its_character(byte: Int, before: [u8], splices: [Splice], after: [u8]) -> Bool {
  if traced(byte, splices) is some(at) {
    (byte < 0 or is_boundary(after, at) == is_boundary(before, byte))
      and (byte < 0 or is_boundary(before, byte) or traced(byte - 1, splices) == at - 1)
      and (byte == before.size or is_boundary(after, at + 1) == is_boundary(before, byte + 1))
      and (byte == before.size
        or is_boundary(before, byte + 1)
        or traced(byte + 1, splices) == at + 1)
      and -1 <= at <= after.size
      and (at == -1) == (byte == -1)
      and (at == after.size) == (byte == before.size)
  }
}

proof fn characters_survive_whole(document: Document, byte: Int, first: Int, last: Int) {
  require 0 <= first <= last < document.texts.size and -1 <= byte <= document.texts[first].size
  claim keeps_its_character(
    byte,
    document.texts[first],
    document.splices[first..last],
    document.texts[last],
  )

  if first < last { characters_survive_whole(document, byte, first, last - 1) }
}

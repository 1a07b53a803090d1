// A plain way to say where a result belongs, for generated sessions. No character is typed twice,
// so a place is known by its characters, and is found again by searching for them.
import ./samples { span }
import ./spans { Span }

// These stand for the top and the end of a text, and are never typed.
const top = ' '
const bottom = '!'

// The characters that a span covers, or for an empty one, the two that it lies between.
pub type Mark = covering(Text) | between(Char, Char)

// Each number has its own character, and they take one to four bytes in turn.
pub fn nth_char(n: Size) -> Char {
  Char.of(u32([0x30, 0x100, 0x4e00, 0x1f300][n % 4] + n / 4)) else panic("it's a character")
}

// Where each character starts, and then the end of the text.
pub fn boundaries(text: Str) -> List<Int> {
  List.filled_by(text.size + 1, at => at).filter(at => text.is_boundary(at))
}

// Every span of that many characters, from the top down.
pub fn spans_of(text: Str, char_count: Size) -> List<Span> {
  places = boundaries(text)
  List.filled_by(max(places.size - char_count, 0), i => span(places[i], places[i + char_count]))
}

pub fn Mark.of(place: Span, text: Str) -> Mark {
  if not place.is_empty() { return :covering(text[place.start..place.end]) }
  before = text[..place.start].char_list().last() else top
  :between(before, text[place.end..].char_list().first() else bottom)
}

fn find_char(char: Char, text: Str) -> Span? {
  if char == top { return span(0, 0) }
  if char == bottom { return span(text.size, text.size) }
  start = try text.find_bytes("{char}")
  span(start, start + char.utf8_size())
}

// Where it is, if all of its characters are there and side by side.
pub fn Mark.find_whole(self, text: Str) -> Span? {
  match self {
    :covering(own) => text.find_bytes(own).map(start => span(start, start + own.size))
    :between(before, after) => {
      at = (try find_char(before, text)).end
      if find_char(after, text)?.start == at { span(at, at) } else { none }
    }
  }
}

pub fn Mark.find_rest(self, text: Str) -> Span? {
  match self {
    :covering(own) => {
      left = own.char_list().filter_map(char => find_char(char, text))
      span((try left.first()).start, (try left.last()).end)
    }
    :between(before, after) => {
      at = try (find_char(after, text)?.start else find_char(before, text)?.end)
      span(at, at)
    }
  }
}

test "a mark is found by its characters" {
  (word, gap) = (Mark.of(span(1, 4), "aébc"), Mark.of(span(0, 0), "aébc"))
  expect word.find_whole("xaéb") == span(2, 5) and word.find_whole("aéxb") is none
  expect word.find_rest("aéxb") == span(1, 5) and word.find_rest("axc") is none
  expect gap.find_whole("ab") == span(0, 0) and gap.find_whole("xa") is none
  expect gap.find_rest("xa") == span(1, 1) and gap.find_rest("x") == span(0, 0)
}

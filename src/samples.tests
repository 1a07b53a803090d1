// Short ways to write the values that many tests need.
import ./spans { Edit, Span, Splice }

// Generated positions are small, so that spans often touch and overlap.
pub type Near = Int where 0 <= it <= 12

pub fn span(start: Size, end: Size) -> Span { Span { start, end } }
pub fn between(a: Size, b: Size) -> Span { span(min(a, b), max(a, b)) }
pub fn put(start: Size, end: Size, text: Str) -> Edit { Edit { span: span(start, end), text } }

pub fn splice(start: Size, end: Size, added_size: Size) -> Splice {
  Splice { removed: span(start, end), added_size }
}

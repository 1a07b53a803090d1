// Combines fixes into one list of edits that an editor can apply together.
import json { Json }
import sorted
import ./spans { Edit, Span, Splice, is_same_place }

// `used` has the indexes of the fixes that went in, and `edits` has their edits by position.
pub data Combined { used: List<Int> = [], edits: List<Edit> = [] }

pub Combined is Json

// They share a byte, or one is a point inside the other, or both are the same point.
pub spec fn overlap(a: Span, b: Span) -> Bool { (a.start < b.end and b.start < a.end) or a == b }

pub proof fn moving_makes_no_overlap(
  a: Span,
  b: Span,
  splices: [Splice],
  a_now: Span,
  b_now: Span,
) {
  require is_same_place(a, splices, a_now) and is_same_place(b, splices, b_now)
  claim if overlap(a_now, b_now) { overlap(a, b) }

  // Spans that overlap share this anchor, and no two bytes are moved to one place.
  spec common = max(a_now.anchors_start(), b_now.anchors_start())
  spans.bytes_keep_order(common - a_now.start + a.start, common - b_now.start + b.start, splices)
}

spec fn is_clear_of(span: Span, edits: [Edit]) -> Bool {
  every other in edits { not overlap(span, other.span) }
}

pub spec fn are_apart(edits: [Edit]) -> Bool {
  every j in 0..edits.size {
    every i in 0..j { not overlap(edits[i].span, edits[j].span) }
  }
}

spec fn are_in_order(edits: [Edit]) -> Bool {
  every j in 0..edits.size {
    every i in 0..j { precedes(edits[i].span, edits[j].span) }
  }
}

fn precedes(a: Span, b: Span) -> Bool { a.end <= b.start and a.start < b.end }

// Edits that don't overlap. A helper may list its edits in any order, so adding one has to be quick
// wherever it goes.
type Layout { by_end: sorted.SortedMap<(Int, Int), Edit> = sorted.SortedMap.new() }
  claim @by_end.is_valid()
  claim every entry in @by_end.entries() {
    entry.key.0 == entry.value.span.end and entry.key.1 == entry.value.span.start
  }
  claim are_in_order(@edits())

spec fn Layout.edits(self) -> [Edit] { @by_end.entries().map(entry => entry.value) }

fn Layout.has_room(self, span: Span) -> Bool {
  claim result == is_clear_of(span, @edits())

  // This skips just the edits that precede the span.
  next = @by_end.iter().at_least((span.start, span.end)).first() else return true
  precedes(span, next.value.span)
}

fn Layout.add(edit self, each: Edit) {
  proved require is_clear_of(each.span, @edits())
  claim every other: Edit {
    @edits().has(other) == ((old self).edits().has(other) or other == each)
  }

  _ = @by_end.put((each.span.end, each.span.start), each)
}

// Whether no two of a fix's own edits overlap.
pub fn is_consistent(fix: [Edit]) -> Bool {
  claim result == are_apart(fix)

  if fix.size <= 1 { return true }
  var seen = Layout {}
  for done, each in fix {
    invariant every other: Edit { seen.edits().has(other) == fix[..done].has(other) }

    if not seen.has_room(each.span) { return false }
    seen.add(each)
  }

  true
}

fn Layout.add_fix(edit self, fix: [Edit]) {
  proved require are_apart(fix) and every each in fix { is_clear_of(each.span, @edits()) }
  claim every other: Edit {
    @edits().has(other) == ((old self).edits().has(other) or fix.has(other))
  }

  for each in fix { @add(each) }
}

// Takes each fix in turn, unless it overlaps one that's already been taken.
pub fn combine(fixes: [List<Edit>]) -> Combined {
  claim no_two_overlap(fixes, result.used)
  claim are_apart(result.edits) and are_in_order(result.edits)

  // The edits are exactly those of the fixes that were used, so none is applied in part.
  claim every index in result.used {
    0 <= index < fixes.size and every each in fixes[index] { result.edits.has(each) }
  }

  claim every each in result.edits {
    any index in result.used { 0 <= index < fixes.size and fixes[index].has(each) }
  }

  // A fix is left out only because of an overlap.
  claim every index in 0..fixes.size {
    result.used.has(index) or not can_join(fixes[index], result.edits)
  }

  var used = List<Int>(), taken = Layout {}
  for next, fix in fixes {
    invariant every index in used {
      0 <= index < next and every each in fixes[index] { taken.edits().has(each) }
    }

    if fix.is_empty() or not is_consistent(fix) { continue }
    if fix.any(each => not taken.has_room(each.span)) { continue }
    taken.add_fix(fix)
    used.push(next)
  }

  Combined { used, edits: taken.by_end.values() }
}

spec fn can_join(fix: [Edit], edits: [Edit]) -> Bool {
  fix.size > 0 and are_apart(fix) and every each in fix { is_clear_of(each.span, edits) }
}

spec fn no_two_overlap(fixes: [List<Edit>], used: [Int]) -> Bool {
  every j in 0..fixes.size {
    every i in 0..j {
      if used.has(i) and used.has(j) {
        every each in fixes[j] { is_clear_of(each.span, fixes[i]) }
      }
    }
  }
}

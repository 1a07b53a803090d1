// Combines fixes into one list of edits that an editor can apply together.
import json { Json }
import ./spans { Edit, Span }

// `used` has the indexes of the fixes that went in, and `edits` has their edits by position.
pub data Combined { used: List<Int> = [], edits: List<Edit> = [] }

pub Combined is Json

// They share a byte, or one is a point inside the other, or both are the same point.
pub spec fn overlap(a: Span, b: Span) -> Bool { (a.start < b.end and b.start < a.end) or a == b }

spec fn is_clear_of(span: Span, edits: [Edit]) -> Bool {
  every other in edits { not overlap(span, other.span) }
}

spec fn are_apart(edits: [Edit]) -> Bool {
  every j in 0..edits.size {
    every i in 0..j { not overlap(edits[i].span, edits[j].span) }
  }
}

spec fn are_in_order(edits: [Edit]) -> Bool {
  every j in 0..edits.size {
    every i in 0..j { precedes(edits[i].span, edits[j].span) }
  }
}

fn precedes(a: Span, b: Span) -> Bool { a.end <= b.start and a.start < b.end }

// Returns where the span belongs among the edits, or none if it overlaps one.
fn find_room(edits: [Edit], span: Span) -> Size? {
  proved require are_in_order(edits)
  claim (result is not none) == is_clear_of(span, edits)
  claim if result is some(index) {
    index <= edits.size
      and (every i in 0..index { precedes(edits[i].span, span) })
      and (every i in index..edits.size { precedes(span, edits[i].span) })
  }

  at = edits.partition_point(other => precedes(other.span, span))
  if at == edits.size or precedes(span, edits[at].span) { at } else { none }
}

// Whether no two of a fix's own edits overlap.
pub fn is_consistent(fix: [Edit]) -> Bool {
  claim result == are_apart(fix)

  var seen = List<Edit>()
  for done, each in fix {
    invariant every other: Edit { seen.has(other) == fix[..done].has(other) }

    at = find_room(seen, each.span) else return false
    seen.insert(at, each)
  }

  true
}

fn add_fix(edit edits: List<Edit>, fix: [Edit]) {
  proved require are_in_order(edits) and are_apart(fix)
  proved require every each in fix { is_clear_of(each.span, edits) }
  claim are_in_order(edits)
  claim every other: Edit {
    edits.has(other) == ((old edits).has(other) or fix.has(other))
  }

  for each in fix {
    // This shows that the panic can't happen.
    prove is_clear_of(each.span, edits)
    at = find_room(edits, each.span) else panic("the fix overlaps nothing")
    edits.insert(at, each)
  }
}

// Takes each fix in turn, unless it overlaps one that's already been taken.
pub fn combine(fixes: [List<Edit>]) -> Combined {
  claim no_two_overlap(fixes, result.used)
  claim are_apart(result.edits) and are_in_order(result.edits)

  // The edits are exactly those of the fixes that were used, so none is applied in part.
  claim every index in result.used {
    0 <= index < fixes.size and every each in fixes[index] { result.edits.has(each) }
  }

  claim every each in result.edits {
    any index in result.used { 0 <= index < fixes.size and fixes[index].has(each) }
  }

  // A fix is left out only because of an overlap.
  claim every index in 0..fixes.size {
    result.used.has(index) or not can_join(fixes[index], result.edits)
  }

  var used = List<Int>(), edits = List<Edit>()
  for next, fix in fixes {
    invariant every index in used {
      0 <= index < next and every each in fixes[index] { edits.has(each) }
    }

    if fix.is_empty() or not is_consistent(fix) { continue }
    if fix.any(each => find_room(edits, each.span) is none) { continue }
    add_fix(edit edits, fix)
    used.push(next)
  }

  Combined { used, edits }
}

spec fn can_join(fix: [Edit], edits: [Edit]) -> Bool {
  fix.size > 0 and are_apart(fix) and every each in fix { is_clear_of(each.span, edits) }
}

spec fn no_two_overlap(fixes: [List<Edit>], used: [Int]) -> Bool {
  every j in 0..fixes.size {
    every i in 0..j {
      if used.has(i) and used.has(j) {
        every each in fixes[j] { is_clear_of(each.span, fixes[i]) }
      }
    }
  }
}

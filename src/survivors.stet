// Which bytes of an earlier text are left after some splices, and where they are now. Once that's
// worked out, following a span takes two binary searches, however many splices there were.
import ./spans { Span, Splice, traced }

// The bytes from `start` up to `end` of the earlier text, which have all moved by `shift`. A run
// ends just where a splice has parted two bytes, even if a later one brought them back together.
data Run { start: Int, end: Int, shift: Int }

// The first and last runs include the text's top and end, as the bytes -1 and `old_size`.
pub type Survivors {
  runs: List<Run>,
  pub readonly old_size: Size,
  pub readonly new_size: Size,
  pub readonly splices: ProofOnly<List<Splice>>,
}
  claim are_in_order(@runs)
  claim every run in @runs {
    -1 <= run.start < run.end <= @old_size + 1
      and -1 <= run.start + run.shift
      and run.end + run.shift <= @new_size + 1
  }
  claim every run in @runs { run.is_true_of(@splices) }
  claim every run in @runs { run.is_unbroken_stretch(@splices, @old_size) }
  claim every byte in -1..=@old_size { traced(byte, @splices) is none or covers(@runs, byte) }

spec fn are_in_order(runs: [Run]) -> Bool {
  every j in 0..runs.size {
    every i in 0..j {
      runs[i].end <= runs[j].start and runs[i].end + runs[i].shift <= runs[j].start + runs[j].shift
    }
  }
}

spec fn Run.is_true_of(self, splices: [Splice]) -> Bool {
  every byte in @start..@end { traced(byte, splices) == byte + @shift }
}

spec fn Run.is_unbroken_stretch(self, splices: [Splice], old_size: Int) -> Bool {
  every byte in @start..min(@end, old_size) { stays_by_next(byte, splices) == (byte + 1 < @end) }
}

// Whether the byte and the one after it have been side by side after every splice.
spec fn stays_by_next(byte: Int, splices: [Splice]) -> Bool {
  splices.size == 0
    or (stays_by_next(byte, splices[..splices.size - 1])
      and traced(byte, splices) is some(at)
      and traced(byte + 1, splices) == at + 1)
}

spec fn covers(runs: [Run], byte: Int) -> Bool {
  any run in runs { run.start <= byte < run.end }
}

// Before any splice.
pub fn Survivors.all(size: Size) -> Survivors {
  Survivors {
    runs: [Run { start: -1, end: size + 1, shift: 0 }],
    old_size: size,
    new_size: size,
    splices: proof_only([]),
  }
}

pub fn Survivors.of(splice: Splice, old_size: Size) -> Survivors {
  require splice.removed.end <= old_size

  if splice.removed.is_empty() and splice.added_size == 0 {
    return Survivors { ..Survivors.all(old_size), splices: proof_only([splice]) }
  }

  shift = splice.added_size - (splice.removed.end - splice.removed.start)
  Survivors {
    runs: [
      Run { start: -1, end: splice.removed.start, shift: 0 },
      Run { start: splice.removed.end, end: old_size + 1, shift },
    ],
    old_size,
    new_size: old_size + shift,
    splices: proof_only([splice]),
  }
}

// The bytes that survive these splices and then the later ones.
pub fn Survivors.then(self, later: Survivors) -> Survivors {
  proved require later.old_size == @new_size
  claim result.splices == @splices + later.splices
  claim result.old_size == @old_size and result.new_size == later.new_size

  spec both = @splices + later.splices
  prove every byte in -1..=@old_size {
    traced(byte, both)
      == if traced(byte, @splices) is some(midway) { traced(midway, later.splices) } else { none }
  } by {
    traced_in_two_parts(byte, @splices, later.splices)
  }

  prove every byte in -1..=@old_size {
    if traced(byte, @splices) is some(midway) {
      stays_by_next(byte, both)
        == (stays_by_next(byte, @splices) and stays_by_next(midway, later.splices))
    }
  } by {
    stays_in_two_parts(byte, @splices, later.splices)
  }

  var runs = List<Run>(), i = 0, j = 0
  while i < @runs.size and j < later.runs.size {
    invariant are_in_order(runs)
    invariant every run in runs {
      -1 <= run.start < run.end <= @old_size + 1
        and -1 <= run.start + run.shift
        and run.end + run.shift <= later.new_size + 1
    }

    invariant every run in runs { run.is_true_of(both) }
    invariant every run in runs { run.is_unbroken_stretch(both, @old_size) }
    invariant if i < @runs.size and j < later.runs.size {
      spec next = @runs[i].then(later.runs[j])
      every run in runs {
        run.end <= min(next.start, @runs[i].end)
          and run.end + run.shift
            <= min(next.start + next.shift, later.runs[j].end + later.runs[j].shift)
      }
    }

    invariant every a in 0..@runs.size {
      every b in 0..later.runs.size {
        spec part = @runs[a].then(later.runs[b])
        (a >= i and b >= j) or part.start >= part.end or runs.has(part)
      }
    }

    first = @runs[i]
    second = later.runs[j]
    common = first.then(second)
    if common.start < common.end { runs.push(common) }
    if first.end + first.shift <= second.end { i += 1 } else { j += 1 }
  }

  Survivors { runs, old_size: @old_size, new_size: later.new_size, splices: proof_only(both) }
}

// The bytes of this run that it moves into the later one. If there are none, `end <= start`.
fn Run.then(self, later: Run) -> Run {
  Run {
    start: max(@start, later.start - @shift),
    end: min(@end, later.end - @shift),
    shift: @shift + later.shift,
  }
}

proof fn traced_in_two_parts(byte: Int, earlier: [Splice], later: [Splice]) {
  claim traced(byte, earlier + later)
    == if traced(byte, earlier) is some(midway) { traced(midway, later) } else { none }

  if later.size > 0 { traced_in_two_parts(byte, earlier, later[..later.size - 1]) }
}

proof fn stays_in_two_parts(byte: Int, earlier: [Splice], later: [Splice]) {
  claim if traced(byte, earlier) is some(midway) {
    stays_by_next(byte, earlier + later)
      == (stays_by_next(byte, earlier) and stays_by_next(midway, later))
  }

  if later.size > 0 {
    stays_in_two_parts(byte, earlier, later[..later.size - 1])
    traced_in_two_parts(byte, earlier, later)
  }
}

// Returns where a span of the earlier text is now, or none if any splice has touched it.
pub fn Survivors.carry(self, span: Span) -> Span? {
  claim (result is not none) == (span.end <= @old_size and span.is_untouched_by(@splices))
  claim if result is some(now) { spans.is_same_place(span, @splices, now) }

  if span.end > @old_size { return none }
  proof untouched_if_never_parted(span, @splices)
  (start, end) = if span.is_empty() {
    (span.start - 1, span.end + 1)
  } else {
    (span.start, span.end)
  }

  run = try @runs.get(@runs.partition_point(each => each.end <= start))
  if start < run.start or run.end < end { return none }
  Span { start: span.start + run.shift, end: span.end + run.shift }
}

proof fn untouched_if_never_parted(span: Span, splices: [Splice]) {
  claim span.is_untouched_by(splices)
    == (span.is_whole_after(splices)
      and every byte in span.anchors_start()..span.anchors_end() - 1 {
        stays_by_next(byte, splices)
      })

  if splices.size > 0 {
    spec earlier = splices[..splices.size - 1]
    untouched_if_never_parted(span, earlier)
    neighbors_move_together(span.anchors_start(), span.anchors_end(), earlier)
  }
}

proof fn neighbors_move_together(start: Int, end: Int, splices: [Splice]) {
  decreases max(end - start, 0)
  claim if traced(start, splices) is some(first)
      and every byte in start..end - 1 { stays_by_next(byte, splices) } {
    every byte in start..end { traced(byte, splices) == first + byte - start }
  }

  if start + 1 < end { neighbors_move_together(start, end - 1, splices) }
}

// Returns what's left of a span of the earlier text, or none if that's nothing.
pub fn Survivors.follow(self, span: Span) -> Span? {
  claim (result is none) == (span.end > @old_size or span.is_gone_after(@splices))
  claim if result is some(now) { spans.is_rest_of(span, @splices, now) }

  if span.end > @old_size { return none }
  if not span.is_empty() {
    (start, end) = try @extent(span.start, span.end)
    return Span { start, end }
  }

  if @extent(span.start, span.start + 1) is some((start, _)) { return Span { start, end: start } }
  (_, end) = try @extent(span.start - 1, span.start)
  Span { start: end, end }
}

// From the first to the last survivor among those bytes.
fn Survivors.extent(self, start: Int, end: Int) -> (Int, Int)? {
  proved require -1 <= start < end <= @old_size + 1
  claim (result is none) == every byte in start..end { traced(byte, @splices) is none }
  claim if result is some((low, high)) { spans.is_extent(start, end, @splices, low, high) }

  from = @runs.partition_point(run => run.end <= start)
  to = @runs.partition_point(run => run.start < end)
  if from >= to { return none }
  (first, last) = (@runs[from], @runs[to - 1])
  prove traced(max(start, first.start), @splices) == max(start, first.start) + first.shift
  (max(start, first.start) + first.shift, min(end, last.end) + last.shift)
}

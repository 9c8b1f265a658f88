// Why two spans that the sweep reports really do cross.

part of nesting

// ## A span's weight says which of two spans can hold the other

spec fn total_size(pieces: [Piece]) -> Int { pieces.sum(piece => piece.end - piece.start) }

// How many of the bytes before `end` the pieces cover.
spec fn size_before(pieces: [Piece], end: Int) -> Int {
  last = pieces.last() else return 0
  size_before(pieces[..pieces.size - 1], end) + max(min(end, last.end) - last.start, 0)
}

proof fn size_grows_where_covered(pieces: [Piece], at: Int) {
  require rules.is_in_order(pieces)
  claim size_before(pieces, at + 1)
    == size_before(pieces, at) + if rules.covers(pieces, at) { 1 } else { 0 }

  if pieces.size > 0 { size_grows_where_covered(pieces[..pieces.size - 1], at) }
}

spec fn covers_all(outer: [Piece], inner: [Piece]) -> Bool {
  every at: Int {
    if rules.covers(inner, at) { rules.covers(outer, at) }
  }
}

proof fn holder_is_larger_before(outer: [Piece], inner: [Piece], end: Int) {
  require rules.is_in_order(outer), rules.is_in_order(inner), covers_all(outer, inner)
  require 0 <= end <= Int.max_value()
  claim size_before(inner, end) <= size_before(outer, end)
  claim every at in 0..end {
    if rules.covers(outer, at) and not rules.covers(inner, at) {
      size_before(inner, end) < size_before(outer, end)
    }
  }

  decreases end

  if end > 0 {
    holder_is_larger_before(outer, inner, end - 1)
    size_grows_where_covered(inner, end - 1)
  }
}

proof fn holder_is_heavier(outer: [Piece], inner: [Piece]) {
  require rules.is_in_order(outer), rules.is_in_order(inner)
  claim if covers_all(outer, inner) and total_size(outer) <= total_size(inner) {
    covers_all(inner, outer)
  }

  if covers_all(outer, inner) { holder_is_larger_before(outer, inner, Int.max_value()) }
}

// ## What's true of the sorted runs

spec fn are_distinct(runs: [RankedRun]) -> Bool {
  every i in 0..runs.size {
    every j in 0..i {
      runs[j].span != runs[i].span or runs[j].start != runs[i].start
    }
  }
}

// Whether each run has its span's weight, and can't be made longer.
spec fn are_whole_runs(runs: [RankedRun], spans: [Span]) -> Bool {
  every run in runs {
    run.span < spans.size
      and 0 <= run.start < run.end
      and run.weight == total_size(spans[run.span].pieces)
      and not rules.covers(spans[run.span].pieces, run.start - 1)
      and not rules.covers(spans[run.span].pieces, run.end)
  }
}

spec fn has_ranked_ties(runs: [RankedRun]) -> Bool {
  every i in 0..runs.size {
    every j in 0..i {
      if runs[j].start == runs[i].start { runs[j].outranks(runs[i]) }
    }
  }
}

// All that the sweep needs to know about the runs, apart from their order.
spec fn is_ranked(runs: [RankedRun]) -> Bool {
  has_ranked_ties(runs)
    and (every run in runs {
      0 <= run.start < run.end
        and not run_covers(runs, run.span, run.start - 1)
        and not run_covers(runs, run.span, run.end)
    })
    and every a in runs {
      every b in runs {
        (if a.span == b.span { a.weight == b.weight })
          and if a.weight <= b.weight and holds(runs, a.span, b.span) {
            holds(runs, b.span, a.span)
          }
      }
    }
}

proof fn weights_rank_spans(runs: [RankedRun], spans: [Span], members: [Size]) {
  require every index in members {
    index < spans.size and rules.is_in_order(spans[index].pieces)
  }

  require are_runs_of(runs, spans, members), are_whole_runs(runs, spans), has_ranked_ties(runs)
  claim is_ranked(runs)

  prove every a in runs {
    every b in runs {
      if a.weight <= b.weight and holds(runs, a.span, b.span) { holds(runs, b.span, a.span) }
    }
  } by {
    holder_is_heavier(spans[a.span].pieces, spans[b.span].pieces)
  }
}

// ## The two ways in which the sweep finds a crossing

spec fn runs_cross(runs: [RankedRun], one: Int, other: Int) -> Bool {
  (any at: Int { run_covers(runs, one, at) and run_covers(runs, other, at) })
    and not holds(runs, one, other)
    and not holds(runs, other, one)
}

// A run that starts in another, but can't be held by it, has a byte beside it that shows why.
proof fn unheld_run_crosses(runs: [RankedRun], at: Size, outer: Size) {
  require is_sorted_by_start(runs), is_ranked(runs), outer < at < runs.size
  require runs[outer].end > runs[at].start, not runs[outer].can_hold(runs[at])
  claim runs_cross(runs, runs[at].span, runs[outer].span)

  run = runs[at]
  earlier = runs[outer]
  prove run_covers(runs, run.span, run.start) and run_covers(runs, earlier.span, run.start)

  // The span that outranks the other would have to hold it, but lacks this byte.
  prove if earlier.outranks(run) {
    run_covers(runs, run.span, earlier.end)
  } else {
    run_covers(runs, earlier.span, run.start - 1)
  }
}

spec fn are_outranked(runs: [RankedRun], outers: [Size?], count: Int) -> Bool {
  count <= runs.size and outers.size == runs.size and every i in 0..count {
    if outers[i] is some(outer) { outer < runs.size and runs[outer].outranks(runs[i]) }
  }
}

proof fn earlier_outranks(runs: [RankedRun], outers: [Size?], count: Int, at: Size, earlier: Size) {
  require is_sorted_by_start(runs), are_outers(runs, outers), are_outranked(runs, outers, count)
  require earlier < at < count, runs[earlier].end > runs[at].start
  claim runs[earlier].outranks(runs[at])
  decreases at

  if outers[at] is some(outer) and earlier < outer {
    earlier_outranks(runs, outers, count, outer, earlier)
  }
}

// Takes two runs of one span. If the lesser of their outer spans held the other run too, it would
// be that run's outer span, or outrank it.
proof fn lesser_outer_crosses(
  runs: [RankedRun],
  outers: [Size?],
  count: Int,
  one: Size,
  other: Size,
) {
  require is_sorted_by_start(runs), is_ranked(runs)
  require are_outers(runs, outers), are_outranked(runs, outers, count)
  require one < count, other < count, runs[one].span == runs[other].span
  claim if outers[one] is some(lesser)
      and (if outers[other] is some(greater) { runs[greater].outranks(runs[lesser]) }) {
    runs_cross(runs, runs[one].span, runs[lesser].span)
  }

  if outers[one] is some(lesser)
      and (if outers[other] is some(greater) { runs[greater].outranks(runs[lesser]) }) {
    holder = runs[lesser].span
    start = runs[other].start
    prove every i in 0..runs.size {
      if runs[i].span == holder { not runs[i].start <= start < runs[i].end }
    } by {
      if outers[other] is some(greater) and i < greater {
        earlier_outranks(runs, outers, count, greater, i)
      }
    }

    prove run_covers(runs, runs[one].span, start) and not run_covers(runs, holder, start)
    prove run_covers(runs, runs[one].span, runs[one].start)
      and run_covers(runs, holder, runs[one].start)
  }
}

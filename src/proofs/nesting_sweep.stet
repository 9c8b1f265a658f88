// Why a sweep that finds no crossing shows that there is none.

part of nesting

spec fn is_sorted_by_start(runs: [RankedRun]) -> Bool {
  every i in 0..runs.size {
    every j in 0..i { runs[j].start <= runs[i].start }
  }
}

// Whether `outer` is the last run before this one that hasn't ended where this one starts.
spec fn is_outer(runs: [RankedRun], at: Int, outer: Size?) -> Bool {
  0 <= at < runs.size
    and (if outer is some(found) { found < at and runs[found].end > runs[at].start })
    and have_ended_after(runs, at, outer)
}

// Whether all the runs between `outer` and this one have ended where this one starts.
spec fn have_ended_after(runs: [RankedRun], at: Int, outer: Size?) -> Bool {
  0 <= at < runs.size and every j in 0..at {
    (outer is some(found) and j <= found) or runs[j].end <= runs[at].start
  }
}

spec fn are_outers(runs: [RankedRun], outers: [Size?]) -> Bool {
  every at, outer in outers { is_outer(runs, at, outer) }
}

spec fn have_same_span(runs: [RankedRun], one: Size?, other: Size?) -> Bool {
  match (one, other) {
    (none, none) => true
    (some(a), some(b)) => a < runs.size and b < runs.size and runs[a].span == runs[b].span
    else => false
  }
}

// What the sweep has checked about the first `count` runs.
spec fn is_swept(runs: [RankedRun], outers: [Size?], count: Int) -> Bool {
  count <= runs.size and outers.size == runs.size and every i in 0..count {
    (if outers[i] is some(outer) { outer < runs.size and runs[i].end <= runs[outer].end })
      and every j in 0..count {
        if runs[j].span == runs[i].span { have_same_span(runs, outers[i], outers[j]) }
      }
  }
}

spec fn run_covers(runs: [RankedRun], span: Int, at: Int) -> Bool {
  any run in runs { run.span == span and run.start <= at < run.end }
}

spec fn holds(runs: [RankedRun], outer: Int, inner: Int) -> Bool {
  every at: Int {
    if run_covers(runs, inner, at) { run_covers(runs, outer, at) }
  }
}

spec fn are_nested(runs: [RankedRun]) -> Bool {
  every i in 0..runs.size {
    every j in 0..i {
      if runs[j].end > runs[i].start { holds(runs, runs[j].span, runs[i].span) }
    }
  }
}

// The span of an earlier run that hasn't ended holds all of this run's span. The sweep checked that
// for the outer run, and the chain of outer runs leads to each of the others.
proof fn earlier_holds(runs: [RankedRun], outers: [Size?], at: Size, earlier: Size) {
  require is_sorted_by_start(runs), are_outers(runs, outers), is_swept(runs, outers, runs.size)
  require earlier < at < runs.size, runs[earlier].end > runs[at].start
  claim holds(runs, runs[earlier].span, runs[at].span)
  decreases at

  if outers[at] is some(outer) and earlier < outer { earlier_holds(runs, outers, outer, earlier) }
}

proof fn swept_runs_are_nested(runs: [RankedRun], outers: [Size?]) {
  require is_sorted_by_start(runs), are_outers(runs, outers), is_swept(runs, outers, runs.size)
  claim are_nested(runs)

  prove every i in 0..runs.size {
    every j in 0..i {
      if runs[j].end > runs[i].start { holds(runs, runs[j].span, runs[i].span) }
    }
  } by {
    earlier_holds(runs, outers, i, j)
  }
}

// Whether the runs cover just what the members' pieces do.
spec fn are_runs_of(runs: [RankedRun], spans: [Span], members: [Size]) -> Bool {
  (every run in runs { members.has(run.span) }) and every index in members {
    index < spans.size and every at: Int {
      run_covers(runs, index, at) == rules.covers(spans[index].pieces, at)
    }
  }
}

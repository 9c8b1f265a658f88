// Finds two spans that cross, which means that they share some text and each also has text that the
// other lacks. It sorts the pieces and sweeps them once, however deeply they nest.

part proofs/nesting_sweep, proofs/nesting_crossing

import ./document { Piece, Span }
import ./runs { runs_of }
import ./spec/rules

type Weight = Int where it >= 0

// A run, with the position of its span. `weight` is how many bytes the whole span covers.
data RankedRun { start: Int, end: Int, span: Size, weight: Weight }

// Returns the positions of two spans that cross, out of those whose positions are in `members`.
pub fn find_crossing(spans: [Span], members: [Size]) -> (Size, Size)? {
  proved require every index in members {
    index < spans.size and rules.is_in_order(spans[index].pieces)
  }

  proved require is_ascending(members)
  claim if result is none { never_cross(spans, members) }
  claim if result is some((one, other)) {
    members.has(one) and members.has(other) and rules.cross(spans[one].pieces, spans[other].pieces)
  }

  runs = sorted_runs(spans, members)
  proof weights_rank_spans(runs, spans, members)
  sweep(runs)
}

fn sorted_runs(spans: [Span], members: [Size]) -> List<RankedRun> {
  proved require every index in members {
    index < spans.size and rules.is_in_order(spans[index].pieces)
  }

  proved require is_ascending(members)
  claim is_sorted_by_start(result) and has_ranked_ties(result)
  claim are_runs_of(result, spans, members)
  claim are_whole_runs(result, spans)

  var runs = List<RankedRun>()
  for done, index in members {
    invariant are_runs_of(runs, spans, members[..done])
    invariant are_whole_runs(runs, spans) and are_distinct(runs)

    add_runs(edit runs, spans[index].pieces, index)
  }

  // These sorts are stable, so runs that start together are in the order of `outranks`.
  runs.sort_by_int(run => run.span)
  prove are_runs_of(runs, spans, members)
  prove are_whole_runs(runs, spans) and are_distinct(runs)
  runs.sort_by_int(run => -run.weight)
  prove are_runs_of(runs, spans, members)
  prove are_whole_runs(runs, spans) and are_distinct(runs)
  runs.sort_by_int(run => run.start)
  runs
}

fn add_runs(edit runs: List<RankedRun>, pieces: [Piece], span: Size) {
  proved require rules.is_in_order(pieces)

  weight = weight_of(pieces)
  for run in runs_of(pieces) {
    runs.push(RankedRun { start: run.start, end: run.end, span, weight })
  }
}

fn weight_of(pieces: [Piece]) -> Weight {
  proved require rules.is_in_order(pieces)
  claim result == total_size(pieces)

  var weight = 0
  for done, piece in pieces {
    invariant weight == total_size(pieces[..done])
    invariant 0 <= weight <= if done == 0 { 0 } else { pieces[done - 1].end }

    weight += piece.end - piece.start
  }

  weight
}

// The spans are nested exactly when each run is inside the run that it starts in, and all the runs
// of one span start in the same other span, or in none.
fn sweep(runs: [RankedRun]) -> (Size, Size)? {
  proved require is_sorted_by_start(runs), is_ranked(runs)
  claim if result is none { are_nested(runs) }
  claim if result is some((one, other)) { runs_cross(runs, one, other) }

  outers = outer_runs(runs)
  var first_runs = Map<Size, Size>()
  for at, run in runs {
    invariant is_swept(runs, outers, at) and are_outranked(runs, outers, at)
    invariant every span, first in first_runs { first < at and runs[first].span == span }
    invariant every j in 0..at { first_runs.has(runs[j].span) }

    if outers[at] is some(outer) and not runs[outer].can_hold(run) {
      proof unheld_run_crosses(runs, at, outer)
      return (run.span, runs[outer].span)
    }

    first = first_runs.get_or_insert(run.span, at)
    if partial_holder(runs, outers[first], outers[at]) is some(holder) {
      proof lesser_outer_crosses(runs, outers, at + 1, first, at)
      proof lesser_outer_crosses(runs, outers, at + 1, at, first)
      return (run.span, holder)
    }
  }

  proof swept_runs_are_nested(runs, outers)
  none
}

// Returns, for each run, the last run before it that hasn't ended where it starts.
fn outer_runs(runs: [RankedRun]) -> List<Size?> {
  proved require is_sorted_by_start(runs)
  claim result.size == runs.size and are_outers(runs, result)

  var outers = List<Size?>()
  for at, run in runs {
    invariant outers.size == at and are_outers(runs, outers)

    var outer: Size? = if at == 0 { none } else { at - 1 }
    while outer is some(earlier) and runs[earlier].end <= run.start {
      invariant if outer is some(found) { found < at }
      invariant have_ended_after(runs, at, outer)
      decreases (outer else -1) + 1

      outer = outers[earlier]
    }

    outers.push(outer)
  }

  outers
}

// Takes the outer runs of two runs of one span. If they belong to different spans, the lesser of
// those holds only a part of it, and is returned.
fn partial_holder(runs: [RankedRun], one: Size?, other: Size?) -> Size? {
  proved require if one is some(a) { a < runs.size }, if other is some(b) { b < runs.size }
  claim (result is none) == have_same_span(runs, one, other)

  match (one, other) {
    (none, none) => none
    (some(only), none) | (none, some(only)) => runs[only].span
    (some(a), some(b)) if runs[a].span == runs[b].span => none
    (some(a), some(b)) => if runs[a].outranks(runs[b]) { runs[b].span } else { runs[a].span }
  }
}

fn RankedRun.can_hold(self, inner: RankedRun) -> Bool { inner.end <= @end and @outranks(inner) }

// A span can only hold a lighter one. Of two that cover the same text, the earlier is the outer.
fn RankedRun.outranks(self, other: RankedRun) -> Bool {
  @weight > other.weight or (@weight == other.weight and @span < other.span)
}

pub spec fn never_cross(spans: [Span], members: [Size]) -> Bool {
  every a in members {
    every b in members {
      a < spans.size and b < spans.size and not rules.cross(spans[a].pieces, spans[b].pieces)
    }
  }
}

pub spec fn is_ascending(members: [Size]) -> Bool {
  every i in 0..members.size {
    every j in 0..i { members[j] < members[i] }
  }
}

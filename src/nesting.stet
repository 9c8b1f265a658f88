// Finds two spans that cross, which means that they share some text and each also has text that the
// other lacks. It sorts the pieces and sweeps them once, however deeply they nest.

part proofs/nesting

import ./document { Piece, Span }
import ./rules

type Weight = Int where it >= 0

// A longest stretch of text that one span covers. `weight` is how many bytes the whole span covers.
data Run { start: Int, end: Int, span: Size, weight: Weight }

// Returns the positions of two spans that cross, out of those whose positions are in `members`.
pub fn find_crossing(spans: [Span], members: [Size]) -> (Size, Size)? {
  proved require every index in members {
    index < spans.size and rules.is_in_order(spans[index].pieces)
  }

  claim if result is none { never_cross(spans, members) }

  sweep(sorted_runs(spans, members))
}

fn sorted_runs(spans: [Span], members: [Size]) -> List<Run> {
  proved require every index in members {
    index < spans.size and rules.is_in_order(spans[index].pieces)
  }

  claim is_sorted_by_start(result)
  claim are_runs_of(result, spans, members)

  var runs = List<Run>()
  for index in members { runs.append(runs_of(spans[index].pieces, index)) }

  // These sorts are stable, so runs that start together are in the order of `outranks`.
  runs.sort_by_int(run => run.span)
  prove are_runs_of(runs, spans, members)
  runs.sort_by_int(run => -run.weight)
  prove are_runs_of(runs, spans, members)
  runs.sort_by_int(run => run.start)
  runs
}

// Joins the pieces that touch and drops the empty ones, as neither changes what text is covered.
fn runs_of(pieces: [Piece], span: Size) -> List<Run> {
  proved require rules.is_in_order(pieces)
  claim every run in result { run.span == span }
  claim every at: Int { run_covers(result, span, at) == rules.covers(pieces, at) }

  weight = weight_of(pieces)
  var runs = List<Run>()
  for piece in pieces {
    invariant every run in runs { run.span == span and run.start < run.end }

    if piece.start == piece.end { continue }
    if edit runs.last() is some(last) and last.end == piece.start {
      last.end = piece.end
    } else {
      runs.push(Run { start: piece.start, end: piece.end, span, weight })
    }
  }

  runs
}

fn weight_of(pieces: [Piece]) -> Weight {
  proved require rules.is_in_order(pieces)

  var weight = 0
  for done, piece in pieces {
    invariant 0 <= weight <= if done == 0 { 0 } else { pieces[done - 1].end }

    weight += piece.end - piece.start
  }

  weight
}

// The spans are nested exactly when each run is inside the run that it starts in, and all the runs
// of one span start in the same other span, or in none.
fn sweep(runs: [Run]) -> (Size, Size)? {
  proved require is_sorted_by_start(runs)
  claim if result is none { are_nested(runs) }

  outers = outer_runs(runs)
  var first_runs = Map<Size, Size>()
  for at, run in runs {
    invariant is_swept(runs, outers, at)
    invariant every span, first in first_runs { first < at and runs[first].span == span }
    invariant every j in 0..at { first_runs.has(runs[j].span) }

    if outers[at] is some(outer) and not runs[outer].can_hold(run) {
      return (run.span, runs[outer].span)
    }

    first = first_runs.get_or_insert(run.span, at)
    if partial_holder(runs, outers[first], outers[at]) is some(holder) { return (run.span, holder) }
  }

  proof swept_runs_are_nested(runs, outers)
  none
}

// Returns, for each run, the last run before it that hasn't ended where it starts.
fn outer_runs(runs: [Run]) -> List<Size?> {
  proved require is_sorted_by_start(runs)
  claim result.size == runs.size and are_outers(runs, result)

  var outers = List<Size?>()
  for at, run in runs {
    invariant outers.size == at and are_outers(runs, outers)

    var outer: Size? = if at == 0 { none } else { at - 1 }
    while outer is some(earlier) and runs[earlier].end <= run.start {
      invariant if outer is some(found) { found < at }
      invariant have_ended_after(runs, at, outer)
      decreases (outer else -1) + 1

      outer = outers[earlier]
    }

    outers.push(outer)
  }

  outers
}

// Takes the outer runs of two runs of one span. If they belong to different spans, the lesser of
// those holds only a part of it, and is returned.
fn partial_holder(runs: [Run], one: Size?, other: Size?) -> Size? {
  proved require if one is some(a) { a < runs.size }, if other is some(b) { b < runs.size }
  claim (result is none) == have_same_span(runs, one, other)

  match (one, other) {
    (none, none) => none
    (some(only), none) | (none, some(only)) => runs[only].span
    (some(a), some(b)) if runs[a].span == runs[b].span => none
    (some(a), some(b)) => if runs[a].outranks(runs[b]) { runs[b].span } else { runs[a].span }
  }
}

fn Run.can_hold(self, inner: Run) -> Bool { inner.end <= @end and @outranks(inner) }

// A span can only hold a lighter one. Of two that cover the same text, the earlier is the outer.
fn Run.outranks(self, other: Run) -> Bool {
  @weight > other.weight or (@weight == other.weight and @span < other.span)
}

pub spec fn never_cross(spans: [Span], members: [Size]) -> Bool {
  every a in members {
    every b in members {
      a < spans.size and b < spans.size and not rules.cross(spans[a].pieces, spans[b].pieces)
    }
  }
}

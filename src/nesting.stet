// Finds two spans that cross, which means that they share some text and each also has text that the
// other lacks. It takes one sort and one sweep, however deeply the spans are nested.

import ./document { Piece, Span }

// A longest stretch of text that one span covers. `weight` is how many bytes the whole span covers.
data Run { start: Int, end: Int, span: Size, weight: Int }

// Returns the positions of two spans that cross, out of those whose positions are in `members`.
// Their pieces have to be in order.
pub fn find_crossing(spans: [Span], members: [Size]) -> (Size, Size)? {
  var runs = List<Run>()
  for index in members { runs.append(runs_of(spans[index].pieces, index)) }

  // These sorts are stable, so runs that start together are in the order of `outranks`.
  runs.sort_by_int(run => run.span)
  runs.sort_by_int(run => -run.weight)
  runs.sort_by_int(run => run.start)
  sweep(runs)
}

// Joins the pieces that touch and drops the empty ones, as neither changes what text is covered.
fn runs_of(pieces: [Piece], span: Size) -> List<Run> {
  weight = pieces.sum(piece => piece.end - piece.start)
  var runs = List<Run>()
  for piece in pieces {
    if piece.start == piece.end { continue }
    if edit runs.last() is some(last) and last.end == piece.start {
      last.end = piece.end
    } else {
      runs.push(Run { start: piece.start, end: piece.end, span, weight })
    }
  }

  runs
}

// The spans are nested exactly when each run is inside the run that it starts in, and all the runs
// of one span start in the same other span, or in none.
fn sweep(runs: [Run]) -> (Size, Size)? {
  outers = outer_runs(runs)
  var first_runs = Map<Size, Size>()
  for at, run in runs {
    if outers[at] is some(outer) and not runs[outer].can_hold(run) {
      return (run.span, runs[outer].span)
    }

    first = first_runs.get_or_insert(run.span, at)
    if partial_holder(runs, outers[first], outers[at]) is some(holder) { return (run.span, holder) }
  }

  none
}

// Returns, for each run, the last run before it that hasn't ended where it starts.
fn outer_runs(runs: [Run]) -> List<Size?> {
  var outers = List<Size?>()
  for at, run in runs {
    var outer: Size? = if at == 0 { none } else { at - 1 }
    while outer is some(earlier) and runs[earlier].end <= run.start { outer = outers[earlier] }
    outers.push(outer)
  }

  outers
}

// Takes the outer runs of two runs of one span. If they belong to different spans, the lesser of
// those holds only a part of it, and is returned.
fn partial_holder(runs: [Run], one: Size?, other: Size?) -> Size? {
  match (one, other) {
    (none, none) => none
    (some(only), none) | (none, some(only)) => runs[only].span
    (some(a), some(b)) if runs[a].span == runs[b].span => none
    (some(a), some(b)) => if runs[a].outranks(runs[b]) { runs[b].span } else { runs[a].span }
  }
}

fn Run.can_hold(self, inner: Run) -> Bool { inner.end <= @end and @outranks(inner) }

// A span can only hold a lighter one. Of two that cover the same text, the earlier is the outer.
fn Run.outranks(self, other: Run) -> Bool {
  @weight > other.weight or (@weight == other.weight and @span < other.span)
}

// Finds the text that a span covers, however that's divided into pieces.

import ./document { Piece }
import ./spec/rules

// A longest stretch of text that a span covers.
pub data Run { start: Int, end: Int }

// Joins the pieces that touch and drops the empty ones, as neither changes what text is covered.
pub fn runs_of(pieces: [Piece]) -> List<Run> {
  proved require rules.is_in_order(pieces)
  claim are_runs(result, pieces)

  var runs = List<Run>()
  for done, piece in pieces {
    invariant are_runs(runs, pieces[..done])
    invariant every run in runs { done > 0 and run.end <= pieces[done - 1].end }

    if piece.start == piece.end { continue }
    if edit runs.last() is some(last) and last.end == piece.start {
      last.end = piece.end
    } else {
      runs.push(Run { start: piece.start, end: piece.end })
    }
  }

  runs
}

// Whether the runs are the longest stretches of text that the pieces cover.
pub spec fn are_runs(runs: [Run], pieces: [Piece]) -> Bool {
  (every i, run in runs {
    run.start < run.end and every j in 0..i { runs[j].end < run.start }
  })
    and every at: Int {
      rules.covers(pieces, at) == any run in runs { run.start <= at < run.end }
    }
}

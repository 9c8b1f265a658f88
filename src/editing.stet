// Edits the text of a document that has no flaws, and lets its spans follow.

import ./document { Document, Piece, Span }
import ./edits { Edit, InvalidEdits, in_order }
import ./moves { Move, end_at, is_inside_edit, point_at, rewrite }
import ./nesting { Run }

pub data Edited {
  document: Document,
  // The positions of the spans that an annotator should look at again, in ascending order. Each had
  // text and now has none, or had some but not all of what one edit replaced or deleted.
  to_review: List<Size>,
}

pub fn apply(document: Document, edits: [Edit]) -> Edited fails InvalidEdits {
  (text, moves) = rewrite(document.text, edits, in_order(edits, document.text))
  var spans = List<Span>(), to_review = List<Size>()
  for index, span in document.spans {
    runs = nesting.runs_of(span.pieces, index)
    pieces = follow(span.pieces, runs, moves)
    if is_emptied(runs, pieces) or is_cut(runs, moves) { to_review.push(index) }
    spans.push(Span { ..span, pieces })
  }

  Edited { document: Document { ..document, text, spans }, to_review }
}

// Returns what becomes of a span's pieces.
fn follow(pieces: [Piece], runs: [Run], moves: [Move]) -> List<Piece> {
  var kept = List<Piece>()
  for piece in pieces {
    if follow_piece(piece, runs, moves) is some(moved) { kept.push(moved) }
  }

  if kept.is_empty() {
    start = point_at(moves, pieces[0].start)
    kept.push(Piece { start, end: start })
  }

  kept
}

// Returns none if the piece had text and is left with none.
fn follow_piece(piece: Piece, runs: [Run], moves: [Move]) -> Piece? {
  start = point_at(moves, piece.start)
  if piece.start == piece.end { return Piece { start, end: start } }

  // New text at the piece's end joins it, but only if the pieces that touch it had the rest of what
  // that text replaces, or the character after it.
  run = runs[runs.partition_point(each => each.end < piece.end)]
  end = min(point_at(moves, piece.end), end_at(moves, run.end))
  if start < end { Piece { start, end } } else { none }
}

fn is_emptied(runs: [Run], pieces: [Piece]) -> Bool {
  not runs.is_empty() and pieces.all(piece => piece.start == piece.end)
}

// Returns whether the span had some but not all of what one edit replaced.
fn is_cut(runs: [Run], moves: [Move]) -> Bool {
  runs.any(run => is_inside_edit(moves, run.start) or is_inside_edit(moves, run.end))
}

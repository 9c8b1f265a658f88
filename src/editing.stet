// Edits the text of a document that has no flaws, and lets its spans follow.

part proofs/editing_following

import ./document { Document, Edit, Piece, Span }
import ./edit_order { InvalidEdits, in_order }
import ./moves {
  Move, Source, are_in_order, boundaries_are_kept, end_at, is_inside_edit, is_outcome, is_replaced,
  is_rewritten, kept_byte_is_placed, new_text_is_placed, offsets_part_sources, plain_end_at,
  plain_point_at, point_at, points_keep_order, rewrite, size_adds_up, source_of,
}
import ./runs { Run, are_runs, runs_of }
import ./spec/edit_rules
import ./spec/rules

pub data Edited {
  document: Document,
  // The positions of the spans that an annotator should look at again, in ascending order. Each had
  // text and now has none, had some but not all of what one edit replaced or deleted, or has an
  // empty piece that lost the characters on both its sides.
  to_review: List<Size>,
  // The positions of just the spans that had text and now have none, in ascending order. They're in
  // `to_review` too. Removing them never takes a span off any text.
  emptied: List<Size> = [],
}

pub fn apply(document: Document, edits: [Edit]) -> Edited fails InvalidEdits {
  proved require rules.is_valid(document)
  claim succeeds == edit_rules.can_be_made(edits, document.text)
  claim if fails refusal { edit_rules.is_explained(refusal, edits, document.text) }
  claim if succeeds { rules.is_valid(result.document) }
  claim if succeeds { edit_rules.keeps_labels(result.document, document) }
  claim if succeeds { edit_rules.keeps_bytes(result.document, document, edits) }
  claim if succeeds { edit_rules.adds_new_text(result.document, document, edits) }
  claim if succeeds {
    edit_rules.lists_for_review(result.to_review, result.document.spans, document.spans, edits)
  }

  claim if succeeds {
    edit_rules.lists_emptied(result.emptied, result.document.spans, document.spans)
  }

  claim if succeeds {
    result.document.text.size == document.text.size + edits.sum(edit_rules.growth)
  }

  order = in_order(edits, document.text)
  (text, moves) = rewrite(document.text, edits, order)
  var spans = List<Span>(), to_review = List<Size>(), emptied = List<Size>()
  for index, span in document.spans {
    invariant spans.size == index and all_follow(spans, document.spans, moves)

    runs = runs_of(span.pieces)
    pieces = follow(span.pieces, runs, moves)
    proof pieces_fit(pieces, span.pieces, document.text, text, moves)
    proof runs_tell_what_to_review(span.pieces, runs, document.text, edits, order, text, moves)
    lost_text = is_emptied(runs, pieces)
    if lost_text { emptied.push(index) }
    if lost_text or has_only_part(runs, moves) or is_stranded(span.pieces, moves) {
      to_review.push(index)
    }

    spans.push(Span { ..span, pieces })
  }

  edited = Document { ..document, text, spans }
  proof stays_valid(edited, document, moves)
  proof obeys_rules(edited, document, edits, order, moves)
  Edited { document: edited, to_review, emptied }
}

// Returns what becomes of a span's pieces.
fn follow(pieces: [Piece], runs: [Run], moves: [Move]) -> List<Piece> {
  proved require are_in_order(moves), pieces.size > 0, rules.is_in_order(pieces)
  proved require are_runs(runs, pieces), ends_are_sizes(pieces)
  claim result.size > 0 and rules.is_in_order(result)
  claim follows(result, pieces, moves)
  claim every piece in result { has_old_edges(piece, pieces, moves) }

  var kept = List<Piece>()
  for done, piece in pieces {
    invariant every each in kept {
      done > 0 and each.end <= plain_point_at(moves, moves.size, pieces[done - 1].end)
    }

    invariant every at: Int {
      rules.covers(kept, at) == any i in 0..done { joins(pieces[i], pieces, moves, at) }
    }

    proof points_keep_order(moves, pieces.get(done - 1)?.end else 0, piece.start)
    if follow_piece(piece, runs, moves, proof_only(pieces)) is some(moved) { kept.push(moved) }
  }

  if kept.is_empty() {
    start = point_at(moves, pieces[0].start)
    kept.push(Piece { start, end: start })
  }

  kept
}

// Returns none if the piece had text and is left with none.
fn follow_piece(
  piece: Piece,
  runs: [Run],
  moves: [Move],
  pieces: ProofOnly<List<Piece>>,
) -> Piece? {
  proved require are_in_order(moves), rules.is_in_order(pieces), pieces.has(piece)
  proved require are_runs(runs, pieces), ends_are_sizes(pieces)
  claim if result is some(moved) {
    moved.start == plain_point_at(moves, moves.size, piece.start)
      and 0 <= moved.start <= moved.end <= plain_point_at(moves, moves.size, piece.end)
      and has_old_edges(moved, pieces, moves)
  }

  claim every at: Int {
    (result is some(moved) and moved.start <= at < moved.end) == joins(piece, pieces, moves, at)
  }

  start = point_at(moves, piece.start)
  if piece.start == piece.end { return Piece { start, end: start } }

  // New text at the piece's end joins it, but only if the pieces that touch it had the rest of what
  // that text replaces, or the character after it.
  run = run_holding(piece, runs, pieces)
  spec piece_end = plain_point_at(moves, moves.size, piece.end)
  spec run_end = plain_end_at(moves, moves.size, run.end)
  prove every at: Int {
    joins(piece, pieces, moves, at) == (start <= at < min(piece_end, run_end))
  } by {
    joins_between_offsets(piece, pieces, run.end, moves, at)
  }

  end = min(point_at(moves, piece.end), end_at(moves, run.end))
  if start < end { Piece { start, end } } else { none }
}

// Returns the run that a piece is in, which is its text and that of the pieces that touch it.
fn run_holding(piece: Piece, runs: [Run], pieces: ProofOnly<List<Piece>>) -> Run {
  proved require are_runs(runs, pieces), pieces.has(piece), piece.start < piece.end
  claim reaches(piece, pieces, result.end)
  claim any last in pieces { last.end == result.end }

  prove rules.covers(pieces, piece.end - 1)
  runs[runs.partition_point(run => run.end < piece.end)]
}

fn is_emptied(runs: [Run], pieces: [Piece]) -> Bool {
  not runs.is_empty() and pieces.all(piece => piece.start == piece.end)
}

// Returns whether the span had some but not all of what one edit replaced.
fn has_only_part(runs: [Run], moves: [Move]) -> Bool {
  proved require are_in_order(moves)
  claim result == any move in moves { has_edge_inside(runs, move) }

  runs.any(run => is_inside_edit(moves, run.start) or is_inside_edit(moves, run.end))
}

// Returns whether a piece is empty, and the characters on both its sides were replaced or deleted.
fn is_stranded(pieces: [Piece], moves: [Move]) -> Bool {
  proved require are_in_order(moves), rules.is_in_order(pieces)
  claim result == any piece in pieces { strands(moves, piece) }

  pieces.any(piece => {
    piece.start == piece.end
      and is_replaced(moves, piece.start - 1)
      and is_replaced(moves, piece.end)
  })
}

// Why spans that follow their text are still valid, and have the text that the rules say.

part of editing

// Whether the pieces had every byte of a source.
spec fn has_source(pieces: [Piece], source: Source) -> Bool {
  every at in source.start..source.end { rules.covers(pieces, at) }
}

// Whether the new pieces have just the bytes whose sources the old ones had.
spec fn follows(after: [Piece], before: [Piece], moves: [Move]) -> Bool {
  every at: Int {
    rules.covers(after, at) == has_source(before, source_of(moves, moves.size, at))
  }
}

spec fn all_follow(after: [Span], before: [Span], moves: [Move]) -> Bool {
  after.size <= before.size
    and every index, span in after { follows(span.pieces, before[index].pieces, moves) }
}

// Whether a new byte goes to this one of a span's pieces.
spec fn joins(piece: Piece, pieces: [Piece], moves: [Move], at: Int) -> Bool {
  source = source_of(moves, moves.size, at)
  piece.start <= source.start < piece.end and has_source(pieces, source)
}

// Whether the pieces have all the text from this one's start up to `end`, and not the next byte.
spec fn reaches(piece: Piece, pieces: [Piece], end: Int) -> Bool {
  piece.end <= end
    and (every at in piece.start..end { rules.covers(pieces, at) })
    and not rules.covers(pieces, end)
}

// `point_at` and `end_at` take an offset as a Size, so that adding to it can't overflow. A piece's
// offsets are Ints, but they're that small if it fits a text.
spec fn ends_are_sizes(pieces: [Piece]) -> Bool {
  every piece in pieces { piece.end <= Size.largest() }
}

// Whether a new piece starts and ends where the edges of old pieces have gone.
spec fn has_old_edges(moved: Piece, pieces: [Piece], moves: [Move]) -> Bool {
  is_old_edge(moved.start, pieces, moves) and is_old_edge(moved.end, pieces, moves)
}

spec fn is_old_edge(offset: Int, pieces: [Piece], moves: [Move]) -> Bool {
  any piece in pieces {
    offset == plain_point_at(moves, moves.size, piece.start)
      or offset == plain_point_at(moves, moves.size, piece.end)
      or offset == plain_end_at(moves, moves.size, piece.end)
  }
}

proof fn pieces_fit(after: [Piece], before: [Piece], text: Str, rewritten: Str, moves: [Move]) {
  require is_rewritten(text, rewritten, moves), rules.fits(before, text)
  require after.size > 0, rules.is_in_order(after)
  require every piece in after { has_old_edges(piece, before, moves) }
  claim rules.fits(after, rewritten)

  prove every piece in before {
    rewritten.is_boundary(plain_point_at(moves, moves.size, piece.start))
      and rewritten.is_boundary(plain_point_at(moves, moves.size, piece.end))
      and rewritten.is_boundary(plain_end_at(moves, moves.size, piece.end))
  } by {
    boundaries_are_kept(text, rewritten, moves, moves.size, piece.start)
    boundaries_are_kept(text, rewritten, moves, moves.size, piece.end)
  }
}

proof fn joins_between_offsets(piece: Piece, pieces: [Piece], end: Int, moves: [Move], at: Int) {
  require are_in_order(moves), reaches(piece, pieces, end)
  claim joins(piece, pieces, moves, at)
    == (plain_point_at(moves, moves.size, piece.start) <= at
      and at < plain_point_at(moves, moves.size, piece.end)
      and at < plain_end_at(moves, moves.size, end))

  offsets_part_sources(moves, moves.size, at, piece.start)
  offsets_part_sources(moves, moves.size, at, piece.end)
  offsets_part_sources(moves, moves.size, at, end)
}

// A span that held another gets all that the other does, and two that were apart share nothing.
proof fn no_crossing_is_made(
  a: [Piece],
  b: [Piece],
  old_a: [Piece],
  old_b: [Piece],
  moves: [Move],
) {
  require are_in_order(moves), follows(a, old_a, moves), follows(b, old_b, moves)
  claim if rules.cross(a, b) { rules.cross(old_a, old_b) }
}

proof fn stays_valid(after: Document, before: Document, moves: [Move]) {
  require rules.is_valid(before), rules.has_sound_pieces(after), are_in_order(moves)
  require edit_rules.keeps_labels(after, before), all_follow(after.spans, before.spans, moves)
  claim rules.is_valid(after)

  prove every i, a in after.spans {
    every j, b in after.spans {
      if rules.cross(a.pieces, b.pieces) {
        rules.cross(before.spans[i].pieces, before.spans[j].pieces)
      }
    }
  } by {
    no_crossing_is_made(a.pieces, b.pieces, before.spans[i].pieces, before.spans[j].pieces, moves)
  }
}

proof fn obeys_rules(
  after: Document,
  before: Document,
  edits: [Edit],
  order: [Size],
  moves: [Move],
) {
  require is_outcome(before.text, edits, order, after.text, moves)
  require after.spans.size == before.spans.size, all_follow(after.spans, before.spans, moves)
  claim edit_rules.keeps_bytes(after, before, edits)
  claim edit_rules.adds_new_text(after, before, edits)
  claim after.text.size == before.text.size + edits.sum(edit_rules.growth)

  size_adds_up(before.text, edits, order, after.text, moves)
  prove every at in 0..before.text.size {
    if edit_rules.is_kept(edits, at) {
      moved = edit_rules.new_offset(edits, at)
      after.text.get(moved) == before.text[at] and every index, span in before.spans {
        rules.covers(after.spans[index].pieces, moved) == rules.covers(span.pieces, at)
      }
    }
  } by {
    kept_byte_is_placed(before.text, edits, order, after.text, moves, at)
  }

  prove every position, change in edits {
    start = edit_rules.new_start(edits, position)
    appears_at(after.text, change.text, start) and every at in start..start + change.text.size {
      every index, span in before.spans {
        rules.covers(after.spans[index].pieces, at) == edit_rules.gets_text(span.pieces, change)
      }
    }
  } by {
    new_text_is_placed(before.text, edits, order, after.text, moves, position)
  }
}

// Whether a run starts or ends strictly inside what the edit replaced.
spec fn has_edge_inside(runs: [Run], move: Move) -> Bool {
  any run in runs {
    move.start < run.start < move.end or move.start < run.end < move.end
  }
}

spec fn strands(moves: [Move], piece: Piece) -> Bool {
  piece.start == piece.end
    and (any move in moves { move.start < piece.start <= move.end })
    and (any move in moves { move.start <= piece.end < move.end })
}

// A span has only a part of some text exactly when one of its runs starts or ends inside it.
proof fn part_ends_inside(pieces: [Piece], runs: [Run], move: Move) {
  require are_runs(runs, pieces)
  claim edit_rules.has_only_part(pieces, move.start, move.end) == has_edge_inside(runs, move)

  prove every run in runs {
    if move.start < run.start < move.end {
      rules.covers(pieces, run.start) and not rules.covers(pieces, run.start - 1)
    }
  }
}

// For each of the three reasons to look at a span again, the runs and the moves give the answer
// that the rules get from the pieces and the edits.
proof fn runs_tell_what_to_review(
  before: [Piece],
  runs: [Run],
  text: Str,
  edits: [Edit],
  order: [Size],
  rewritten: Str,
  moves: [Move],
) {
  require is_outcome(text, edits, order, rewritten, moves), are_runs(runs, before)
  claim edit_rules.has_text(before) == (runs.size > 0)
  claim (any change in edits { edit_rules.has_only_part(before, change.start, change.end) })
    == any move in moves { has_edge_inside(runs, move) }
  claim edit_rules.has_stranded_piece(before, edits)
    == any piece in before { strands(moves, piece) }

  prove every piece in before {
    if piece.start < piece.end { rules.covers(before, piece.start) }
  }

  prove every run in runs { rules.covers(before, run.start) }
  prove every move in moves {
    edit_rules.has_only_part(before, move.start, move.end) == has_edge_inside(runs, move)
  } by {
    part_ends_inside(before, runs, move)
  }

  prove every index, change in edits {
    any move in moves { move.start == change.start and move.end == change.end }
  } by {
    prove order.has(index)
  }
}

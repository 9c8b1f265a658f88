// What edits have to do. Only claims use these, so they're written to be obvious and not fast. They
// take the edits as they were listed, and call none of the code that they judge.

import ../document { Document, Edit, Piece, Span }
import ../edit_order { InvalidEdits }
import ./rules

// ## Which edits are refused

pub spec fn can_be_made(edits: [Edit], text: Str) -> Bool {
  all_fit(edits, text) and every i in 0..edits.size {
    every j in 0..i { not overlap(edits[j], edits[i]) }
  }
}

pub spec fn all_fit(edits: [Edit], text: Str) -> Bool {
  every change in edits { fits(change, text) }
}

pub spec fn fits(change: Edit, text: Str) -> Bool {
  change.start <= change.end and text.is_boundary(change.start) and text.is_boundary(change.end)
}

// Whether they replace the same byte, or one inserts strictly inside what the other replaces.
pub spec fn overlap(a: Edit, b: Edit) -> Bool { a.start < b.end and b.start < a.end }

// Whether a refusal lists just the edits that don't fit, or, if they all do, two that overlap.
pub spec fn is_explained(refusal: InvalidEdits, edits: [Edit], text: Str) -> Bool {
  match refusal {
    :bad_offsets(positions) => positions.size > 0 and lists_misfits(positions, edits, text)
    :overlap(one, other) =>
      all_fit(edits, text) and one < other < edits.size and overlap(edits[one], edits[other])
  }
}

pub spec fn lists_misfits(positions: [Size], edits: [Edit], text: Str) -> Bool {
  are_ascending_below(positions, edits.size)
    and every index, change in edits { positions.has(index) == not fits(change, text) }
}

pub spec fn are_ascending_below(positions: [Size], limit: Int) -> Bool {
  every i, index in positions {
    index < limit and every j in 0..i { positions[j] < index }
  }
}

// ## What stays as it is

// Whether nothing has changed but the text and the spans' pieces.
pub spec fn keeps_labels(after: Document, before: Document) -> Bool {
  identical(after.nested_layers, before.nested_layers)
    and after.spans.size == before.spans.size
    and every index, span in after.spans { has_same_labels(span, before.spans[index]) }
}

pub spec fn has_same_labels(after: Span, before: Span) -> Bool {
  identical(after, Span { ..before, pieces: after.pieces })
}

// Whether each byte that's kept is in its new place, and in exactly the spans that it was in.
pub spec fn keeps_bytes(after: Document, before: Document, edits: [Edit]) -> Bool {
  after.spans.size == before.spans.size and every at in 0..before.text.size {
    if is_kept(edits, at) {
      moved = new_offset(edits, at)
      after.text.get(moved) == before.text[at] and every index, span in before.spans {
        rules.covers(after.spans[index].pieces, moved) == rules.covers(span.pieces, at)
      }
    }
  }
}

pub spec fn is_kept(edits: [Edit], at: Int) -> Bool {
  not any change in edits { change.start <= at < change.end }
}

pub spec fn new_offset(edits: [Edit], at: Int) -> Int {
  at + edits.sum(change => if change.end <= at { growth(change) } else { 0 })
}

pub spec fn growth(change: Edit) -> Int { change.text.size - (change.end - change.start) }

// ## Where the new text goes

// Whether each edit's text is in its place, and in exactly the spans that should get it.
pub spec fn adds_new_text(after: Document, before: Document, edits: [Edit]) -> Bool {
  after.spans.size == before.spans.size and every position, change in edits {
    start = new_start(edits, position)
    appears_at(after.text, change.text, start) and every at in start..start + change.text.size {
      every index, span in before.spans {
        rules.covers(after.spans[index].pieces, at) == gets_text(span.pieces, change)
      }
    }
  }
}

pub spec fn gets_text(pieces: [Piece], change: Edit) -> Bool {
  if change.start == change.end {
    rules.covers(pieces, change.start - 1) and rules.covers(pieces, change.start)
  } else {
    every at in change.start..change.end { rules.covers(pieces, at) }
  }
}

pub spec fn new_start(edits: [Edit], position: Int) -> Int {
  change = edits.get(position) else return 0
  change.start + range_list(0, edits.size).sum(other => {
    if goes_before(edits, other, position) { growth(edits[other]) } else { 0 }
  })
}

// Whether one edit's new text is before another's. Insertions at one offset keep their order.
pub spec fn goes_before(edits: [Edit], one: Int, other: Int) -> Bool {
  a = edits.get(one) else return false
  b = edits.get(other) else return false
  a.end <= b.start and (a.start < b.end or one < other)
}

// ## Which spans to look at again

pub spec fn lists_for_review(listed: [Size], after: [Span], before: [Span], edits: [Edit]) -> Bool {
  are_ascending_below(listed, after.size)
    and after.size <= before.size
    and every index, span in after {
      listed.has(index) == needs_review(span.pieces, before[index].pieces, edits)
    }
}

pub spec fn needs_review(after: [Piece], before: [Piece], edits: [Edit]) -> Bool {
  lost_all_text(after, before)
    or has_stranded_piece(before, edits)
    or any change in edits { has_only_part(before, change.start, change.end) }
}

pub spec fn lists_emptied(listed: [Size], after: [Span], before: [Span]) -> Bool {
  are_ascending_below(listed, after.size)
    and after.size <= before.size
    and every index, span in after {
      listed.has(index) == lost_all_text(span.pieces, before[index].pieces)
    }
}

pub spec fn lost_all_text(after: [Piece], before: [Piece]) -> Bool {
  has_text(before) and not has_text(after)
}

pub spec fn has_text(pieces: [Piece]) -> Bool {
  any piece in pieces { piece.start < piece.end }
}

// Whether a piece is empty, and the bytes on both sides of it are replaced or deleted.
pub spec fn has_stranded_piece(pieces: [Piece], edits: [Edit]) -> Bool {
  any piece in pieces {
    piece.start == piece.end
      and not is_kept(edits, piece.start - 1)
      and not is_kept(edits, piece.end)
  }
}

pub spec fn has_only_part(pieces: [Piece], start: Int, end: Int) -> Bool {
  (any at in start..end { rules.covers(pieces, at) })
    and (any at in start..end { not rules.covers(pieces, at) })
}

// What edits have to do. Only claims use these, so they're written to be obvious and not fast. They
// take the edits as they were listed, and call none of the code that they judge.

import ./document { Document, Span }
import ./edits { Edit, InvalidEdits }

// ## Which edits are refused

pub spec fn can_be_made(edits: [Edit], text: Str) -> Bool {
  all_fit(edits, text) and every i in 0..edits.size {
    every j in 0..i { not overlap(edits[j], edits[i]) }
  }
}

pub spec fn all_fit(edits: [Edit], text: Str) -> Bool {
  every change in edits { fits(change, text) }
}

pub spec fn fits(change: Edit, text: Str) -> Bool {
  change.start <= change.end and text.is_boundary(change.start) and text.is_boundary(change.end)
}

// Whether they replace the same byte, or one inserts strictly inside what the other replaces.
pub spec fn overlap(a: Edit, b: Edit) -> Bool { a.start < b.end and b.start < a.end }

// Whether a refusal lists just the edits that don't fit, or, if they all do, two that overlap.
pub spec fn is_explained(refusal: InvalidEdits, edits: [Edit], text: Str) -> Bool {
  match refusal {
    :bad_offsets(positions) => positions.size > 0 and lists_misfits(positions, edits, text)
    :overlap(one, other) =>
      all_fit(edits, text) and one < other < edits.size and overlap(edits[one], edits[other])
  }
}

pub spec fn lists_misfits(positions: [Size], edits: [Edit], text: Str) -> Bool {
  (every i, index in positions {
    index < edits.size and every j in 0..i { positions[j] < index }
  }) and every index, change in edits { positions.has(index) == not fits(change, text) }
}

// ## What stays as it is

// Whether nothing has changed but the text and the spans' pieces.
pub spec fn keeps_labels(after: Document, before: Document) -> Bool {
  identical(after.nested_layers, before.nested_layers)
    and after.spans.size == before.spans.size
    and every index, span in after.spans { has_same_labels(span, before.spans[index]) }
}

pub spec fn has_same_labels(after: Span, before: Span) -> Bool {
  identical(after, Span { ..before, pieces: after.pieces })
}

// ## Where the text goes

// Whether one edit's new text is before another's. Insertions at one offset keep their order.
pub spec fn goes_before(edits: [Edit], one: Int, other: Int) -> Bool {
  a = edits.get(one) else return false
  b = edits.get(other) else return false
  a.end <= b.start and (a.start < b.end or one < other)
}

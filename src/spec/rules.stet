// What makes a document valid. Only claims use these, so they're written to be obvious and not
// fast, and they call none of the code that they judge.

import ../document { Document, Piece, Span }

pub spec fn is_valid(document: Document) -> Bool {
  has_sound_pieces(document)
    and has_unique_ids(document.spans)
    and has_sound_links(document.spans)
    and has_nested_layers(document)
}

pub spec fn has_sound_pieces(document: Document) -> Bool {
  every span in document.spans { fits(span.pieces, document.text) }
}

pub spec fn fits(pieces: [Piece], text: Str) -> Bool {
  pieces.size > 0 and is_in_order(pieces) and every piece in pieces {
    text.is_boundary(piece.start) and text.is_boundary(piece.end)
  }
}

pub spec fn is_in_order(pieces: [Piece]) -> Bool {
  every i, piece in pieces {
    0 <= piece.start <= piece.end and every j in 0..i { pieces[j].end <= piece.start }
  }
}

pub spec fn has_unique_ids(spans: [Span]) -> Bool {
  every i, span in spans {
    every j in 0..i { span.id is none or spans[j].id != span.id }
  }
}

pub spec fn has_sound_links(spans: [Span]) -> Bool {
  every span in spans {
    every link in span.links { has_id(spans, link.target) }
  }
}

pub spec fn has_id(spans: [Span], id: Str) -> Bool {
  any span in spans { span.id is some(own) and own == id }
}

pub spec fn has_nested_layers(document: Document) -> Bool {
  every a in document.spans {
    every b in document.spans {
      if a.layer == b.layer and document.nested_layers.has(a.layer) {
        not cross(a.pieces, b.pieces)
      }
    }
  }
}

// Two spans cross if they share a byte, and each has a byte that the other lacks.
pub spec fn cross(a: [Piece], b: [Piece]) -> Bool {
  (any at: Int { covers(a, at) and covers(b, at) })
    and (any at: Int { covers(a, at) and not covers(b, at) })
    and (any at: Int { covers(b, at) and not covers(a, at) })
}

pub spec fn covers(pieces: [Piece], at: Int) -> Bool {
  any piece in pieces { piece.start <= at < piece.end }
}

// Whether `sorted` has the spans by their starts, with those that start together in their order.
pub spec fn is_sorted_by_start(sorted: [Span], spans: [Span]) -> Bool {
  sorted.sorted(starts_before) and keeps_ties(sorted, spans, starts_before)
}

pub spec fn starts_before(a: Span, b: Span) -> Bool { start_of(a) < start_of(b) }

pub spec fn start_of(span: Span) -> Int { span.pieces.first()?.start else 0 }

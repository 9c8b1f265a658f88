// Finds what's wrong with a document, whether it was parsed or built by hand.

import ./document { Document, Piece }

// One thing that's wrong with a document. Each number is a position in its list of spans.
pub type Flaw =
  // The span has no pieces, or they aren't in order, inside the text and between characters.
  | bad_pieces(Size)
  // The first span has an id that the second, earlier one already has.
  | repeated_id(Size, Size)

Flaw is Shown {
  fn text(self) -> Text {
    match self {
      :bad_pieces(span) =>
        "span {span} needs pieces that are in order, inside the text and between characters"
      :repeated_id(span, earlier) => "span {span} has the same id as span {earlier}"
    }
  }
}

// The failure for a document that has flaws.
pub data InvalidDocument { flaws: List<Flaw> }

InvalidDocument is Shown {
  fn text(self) -> Text { @flaws.map(flaw => "{flaw}").join("\n") }
}

pub fn find_flaws(document: Document) -> List<Flaw> {
  bad_pieces(document) + repeated_ids(document)
}

fn bad_pieces(document: Document) -> List<Flaw> {
  var flaws = List<Flaw>()
  for index, span in document.spans {
    if not pieces_fit(span.pieces, document.text) { flaws.push(:bad_pieces(index)) }
  }

  flaws
}

fn pieces_fit(pieces: [Piece], text: Str) -> Bool {
  var previous_end = 0
  for piece in pieces {
    if not previous_end <= piece.start <= piece.end { return false }
    if not text.is_boundary(piece.start) or not text.is_boundary(piece.end) { return false }
    previous_end = piece.end
  }

  not pieces.is_empty()
}

fn repeated_ids(document: Document) -> List<Flaw> {
  var flaws = List<Flaw>(), first_with = Map<Text, Size>()
  for index, span in document.spans {
    id = span.id else continue
    if first_with.get(id) is some(earlier) {
      flaws.push(:repeated_id(index, earlier))
    } else {
      first_with[id] = index
    }
  }

  flaws
}

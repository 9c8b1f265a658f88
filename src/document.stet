// Plain text and its annotations, with no markup in either.

// The text from `start` up to `end`, counted in bytes of UTF-8.
pub data Piece { start: Int, end: Int }

// A labeled part of the text.
pub data Span {
  name: Text,
  // These are in the order of the text. A point has one piece, which is empty.
  pieces: List<Piece>,
  // The default layer has the empty name.
  layer: Text = "",
  id: Text? = none,
  attributes: Map<Text, Text> = Map(),
}

pub data Document { text: Text, spans: List<Span> = [] }

// Returns whether the span marks a place between characters, such as a page break.
pub fn Span.is_point(self) -> Bool { @pieces is [piece] and piece.start == piece.end }

// Returns the text of each piece of a span. The span has to fit the text, as a parsed one does.
pub fn Document.excerpts(self, span: Span) -> List<Str> {
  span.pieces.map(piece => {
    @text.slice(piece.start, piece.end) else panic("the span doesn't fit this document's text")
  })
}

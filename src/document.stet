// Plain text and its annotations, with no markup in either, and an edit to that text.

// The text from `start` up to `end`, counted in bytes of UTF-8.
pub data Piece { start: Int, end: Int }

// Points to the span whose id is `target`. The role says why, as in "answers".
pub data Link { role: Text, target: Text }

// A labeled part of the text.
pub data Span {
  name: Text,
  // These are in the order of the text. A point has one piece, which is empty.
  pieces: List<Piece>,
  // The default layer has the empty name.
  layer: Text = "",
  id: Text? = none,
  attributes: Map<Text, Text> = Map(),
  // Several links may have the same role.
  links: List<Link> = [],
}

pub data Document {
  text: Text,
  spans: List<Span> = [],
  // In each of these layers, two spans either share no text, or one has all of the other's.
  nested_layers: Set<Text> = Set(),
}

// Replaces the bytes from `start` up to `end` with `text`. With equal offsets it inserts, and with
// no text it deletes.
pub data Edit { start: Int, end: Int, text: Text = "" }

// Returns whether the span marks a place between characters, such as a page break.
pub fn Span.is_point(self) -> Bool { @pieces is [piece] and piece.start == piece.end }

// Returns where the first piece starts. The span has to have one, as a parsed span does.
pub fn Span.start(self) -> Int { @pieces.first()?.start else panic("the span has no pieces") }

// Returns the text of each piece of a span. The span has to fit the text, as a parsed one does.
pub fn Document.excerpts(self, span: Span) -> List<Str> {
  claim result.size == span.pieces.size
    and every at, piece in span.pieces { result[at] == @text.bytes[piece.start..piece.end] }

  span.pieces.map(piece => {
    @text.slice(piece.start, piece.end) else panic("the span doesn't fit this document's text")
  })
}

// Returns the position in `spans` of the first span with each id. Use it to follow links.
pub fn Document.index_by_id(self) -> Map<Text, Size> {
  claim is_index_by_id(result, @spans)

  var positions = Map<Text, Size>()
  for index, span in @spans {
    if span.id is some(id) and not positions.has(id) { positions[id] = index }
  }

  positions
}

pub spec fn is_index_by_id(positions: Map<Text, Size>, spans: [Span]) -> Bool {
  (every id, index in positions { index < spans.size and spans[index].id == id })
    and every index, span in spans {
      if span.id is some(id) { positions.get(id) is some(first) and first <= index }
    }
}

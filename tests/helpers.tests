import spanmark { Document, Flaw, Piece, Span }

pub fn span(name: Str, ranges: [(Int, Int)]) -> Span {
  Span { name, pieces: ranges.map(((start, end)) => Piece { start, end }) }
}

pub fn flaws_of(document: Document) -> List<Flaw> {
  spanmark.check(document) catch e { return e.flaws }
  []
}

import spanmark { Document, Edit, Flaw, Piece, Problem, Span }

pub fn span(name: Str, ranges: [(Int, Int)]) -> Span {
  Span { name, pieces: ranges.map(((start, end)) => Piece { start, end }) }
}

pub fn range(start: Int, end: Int) -> List<Int> { List.filled_by(end - start, at => start + at) }

// The offsets that are between characters, including both ends of the text.
pub fn boundaries_of(text: Str) -> List<Int> {
  range(0, text.size + 1).filter(at => text.is_boundary(at))
}

// Turns drawn numbers into pieces that fit the text. Each number picks a boundary, and those are
// paired in order, leaving out the last if it has no partner.
pub fn pieces_from(cuts: [u8], text: Str) -> List<Piece> {
  boundaries = boundaries_of(text)
  edges = cuts.map(cut => boundaries[Int(cut) % boundaries.size]).sorted()
  List.filled_by(edges.size / 2, at => Piece { start: edges[2 * at], end: edges[2 * at + 1] })
}

// Every list of up to `count` pieces that are in order, between the offsets `low` and `high`.
pub fn all_shapes(low: Int, high: Int, count: Int) -> List<List<Piece>> {
  var shapes = List<List<Piece>>()
  if count == 0 { return shapes }
  for start in low..=high {
    for end in start..=high {
      first: List<Piece> = [Piece { start, end }]
      shapes.push(first)
      for rest in all_shapes(end, high, count - 1) { shapes.push(first + rest) }
    }
  }

  shapes
}

pub fn edits_of(changes: [(Int, Int, Str)]) -> List<Edit> {
  changes.map(((start, end, text)) => Edit { start, end, text })
}

pub fn flaws_of(document: Document) -> List<Flaw> {
  spanmark.check(document) catch e { return e.flaws }
  []
}

pub fn problems_of(markup: Str) -> List<Problem> {
  _ = spanmark.parse(markup) catch e { return e.problems }
  []
}

pub fn messages(markup: Str) -> List<Text> { problems_of(markup).map(problem => "{problem}") }

import spanmark { Document, Flaw, Piece, Problem, Span }

pub fn span(name: Str, ranges: [(Int, Int)]) -> Span {
  Span { name, pieces: ranges.map(((start, end)) => Piece { start, end }) }
}

pub fn flaws_of(document: Document) -> List<Flaw> {
  spanmark.check(document) catch e { return e.flaws }
  []
}

pub fn problems_of(markup: Str) -> List<Problem> {
  _ = spanmark.parse(markup) catch e { return e.problems }
  []
}

pub fn messages(markup: Str) -> List<Text> { problems_of(markup).map(problem => "{problem}") }

import spanmark { Document, Edit, Flaw, Piece, Problem, Span }

pub fn span(name: Str, ranges: [(Int, Int)]) -> Span {
  Span { name, pieces: ranges.map(((start, end)) => Piece { start, end }) }
}

pub fn edits_of(changes: [(Int, Int, Str)]) -> List<Edit> {
  changes.map(((start, end, text)) => Edit { start, end, text })
}

pub fn flaws_of(document: Document) -> List<Flaw> {
  spanmark.check(document) catch e { return e.flaws }
  []
}

pub fn problems_of(markup: Str) -> List<Problem> {
  _ = spanmark.parse(markup) catch e { return e.problems }
  []
}

pub fn messages(markup: Str) -> List<Text> { problems_of(markup).map(problem => "{problem}") }

import spanmark { Document, Span }
import ./helpers { flaws_of, span }

fn fits(ranges: [(Int, Int)]) -> Bool {
  flaws_of(Document { text: "café au lait", spans: [span("w", ranges)] }).is_empty()
}

test "pieces may be empty, touch each other, and reach both ends of the text" {
  expect fits([(0, 13)])
  expect fits([(13, 13)])
  expect fits([(0, 0), (0, 5), (5, 5), (6, 8)])
}

test "pieces have to be in order, inside the text and between characters" {
  expect not fits([])
  expect not fits([(-1, 2)])
  expect not fits([(0, 14)])
  expect not fits([(3, 2)])
  expect not fits([(0, 4)])
  expect not fits([(4, 5)])
  expect not fits([(6, 8), (0, 2)])
  expect not fits([(0, 2), (1, 3)])
  expect not fits([(Int.min_value(), Int.max_value())])
}

test "every flaw is reported, with the spans that it's about" {
  named = Span { ..span("w", [(0, 1)]), id: "a" }
  document = Document { text: "x", spans: [named, span("w", []), named, named] }
  expect flaws_of(document) == [:bad_pieces(1), :repeated_id(2, 0), :repeated_id(3, 0)]
}

test "a failure prints one flaw on each line" {
  failure = spanmark.InvalidDocument { flaws: [:bad_pieces(1), :repeated_id(2, 0)] }
  expect "{failure}".lines() == [
    "span 1 needs pieces that are in order, inside the text and between characters",
    "span 2 has the same id as span 0",
  ]
}

test "excerpts are the text of each piece" {
  document = Document { text: "café au lait" }
  expect document.excerpts(span("w", [(0, 5), (5, 5), (9, 13)])) == ["café", "", "lait"]
}

test "a point is one empty piece" {
  expect span("pb", [(2, 2)]).is_point()
  expect not span("w", [(2, 3)]).is_point()
  expect not span("q", [(2, 2), (4, 4)]).is_point()
}

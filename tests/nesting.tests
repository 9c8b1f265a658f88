import spanmark { Document, Flaw, Piece, Span }
import ./helpers { flaws_of, span }

fn nested_flaws(spans: List<Span>) -> List<Flaw> {
  flaws_of(Document { text: "x".repeat(16), spans, nested_layers: Set.of([""]) })
}

fn are_nested(a: [(Int, Int)], b: [(Int, Int)]) -> Bool {
  nested_flaws([span("a", a), span("b", b)]).is_empty()
}

test "spans may hold each other, cover the same text, touch or be apart" {
  expect are_nested([(1, 2)], [(0, 4)])
  expect are_nested([(0, 4)], [(0, 4)])
  expect are_nested([(0, 2)], [(2, 4)])
  expect are_nested([(0, 4)], [(4, 4)])
  expect not are_nested([(0, 3)], [(2, 4)])
}

test "a span in pieces is judged by all the text that it covers" {
  expect are_nested([(0, 1), (2, 3)], [(1, 2), (3, 4)])
  expect are_nested([(0, 2), (2, 4)], [(1, 3)])
  expect are_nested([(0, 2), (5, 9)], [(1, 2), (6, 7)])
  expect not are_nested([(0, 2)], [(1, 2), (6, 7)])
  expect not are_nested([(0, 2), (3, 5)], [(1, 4)])
}

test "only the declared layers are checked, each by itself" {
  var spans = List<Span>()
  for layer in ["free", "verse", "syntax"] {
    spans.push(Span { ..span("a", [(0, 2)]), layer })
    spans.push(Span { ..span("b", [(1, 3)]), layer })
  }

  var document = Document {
    text: "abc",
    spans,
    nested_layers: Set.of(["verse", "syntax", "unused"]),
  }

  expect flaws_of(document) == [:crossing(3, 2), :crossing(5, 4)]
  expect "{flaws_of(document)[0]}" == "span 3 crosses span 2 in a nested layer"

  document.spans.remove(4)
  document.spans.remove(3)
  expect flaws_of(document) == []
}

test "bad pieces in a nested layer are reported as bad pieces" {
  expect nested_flaws([span("a", [(0, 3)]), span("b", [(2, Int.max_value())])]) == [:bad_pieces(1)]
}

// The plain model: each span is a set of bytes, with a bit for each.
fn cross(a: Int, b: Int) -> Bool { (a & b) != 0 and (a & b) != a and (a & b) != b }

// Each byte gets its own piece, after an empty one, so the pieces often touch.
fn span_covering(bits: Int) -> Span {
  var pieces: List<Piece> = [Piece { start: 0, end: 0 }]
  for at in 0..16 {
    if (bits >> at) % 2 == 1 { pieces.push(Piece { start: at, end: at + 1 }) }
  }

  Span { name: "s", pieces }
}

fn expect_same_as_model(sets: [Int]) {
  match nested_flaws(sets.map(span_covering)) {
    [] => expect sets.all(a => sets.all(b => not cross(a, b)))
    [:crossing(span, earlier)] => expect earlier < span and cross(sets[span], sets[earlier])
    else => expect false
  }
}

test "any three spans over five bytes, or four over four, are judged as the model does" {
  set_time_limit(120s)
  for n in 0..1 << 15 { expect_same_as_model([n % 32, n / 32 % 32, n / 1024]) }
  for n in 0..1 << 16 {
    expect_same_as_model([n % 16, n / 16 % 16, n / 256 % 16, n / 4096])
  }
}

test "a deep forest with one more span is judged as the model does" (masks: List<u16>, extra: u16) {
  // Random sets almost always cross, so each one is cut down to fit those before it.
  var sets = List<Int>()
  for mask in masks {
    var bits = Int(mask)
    for other in sets {
      if cross(bits, other) { bits &= other }
    }

    sets.push(bits)
  }

  expect_same_as_model(sets)
  expect_same_as_model(sets + [Int(extra)])
}

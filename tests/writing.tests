import spanmark { Document, Link, Piece, Span, parse, write }
import ./helpers { span }

fn written(spans: List<Span>) -> Text { write(Document { text: "abcd", spans }) }

fn expect_round_trip(document: Document) {
  markup = write(document)
  expect parse(markup)
    == Document { ..document, spans: document.spans.sorted_by(found => found.pieces[0].start) }
  expect write(parse(markup)) == markup
}

test "tidy markup is written back as it was" {
  markup = each(
    "",
    "1 << 2 > 0",
    "<s><w>a</w><w>b</w></s>",
    "<pb/><p><lb/>a</p><pb/>",
    `<page><speech:q#a who="Ann" to=#b>Stay,<-speech:q> she said, <+speech:q>a</page><n#b/> bit</speech:q>`,
    "<q><-q>a<+q>b<-q><+q></q>",
  )

  expect write(parse(markup)) == markup
}

test "a mark is added only where a tag would be ambiguous" {
  expect written([span("q", [(0, 2)]), span("q", [(2, 4)])]) == "<q>ab</q><q>cd</q>"
  expect written([span("q", [(0, 3)]), span("q", [(1, 4)])]) == "<q~1>a<q>bc</q~1>d</q>"
  expect written([span("q", [(0, 1), (2, 3)]), span("q", [(1, 2), (3, 4)])])
    == "<q~1>a<-q~1><q>b<-q><+q~1>c</q~1><+q>d</q>"
}

test "a span that has an id needs no mark" {
  expect written([Span { ..span("q", [(0, 3)]), id: "1" }, span("q", [(1, 4)])])
    == "<q#1>a<q>bc</q#1>d</q>"
}

test "a document with a flaw isn't written" {
  expect written([span("q", [(0, 5)])]) fails spanmark.InvalidDocument { flaws: [:bad_pieces(0)] }
}

// Every list of up to two pieces in a text of two characters, in order.
fn small_shapes() -> List<List<(Int, Int)>> {
  var shapes = List<List<(Int, Int)>>()
  for a in 0..=2 {
    for b in a..=2 {
      shapes.push([(a, b)])
      for c in b..=2 {
        for d in c..=2 { shapes.push([(a, b), (c, d)]) }
      }
    }
  }

  shapes
}

test "any three small spans with one name come back the same" {
  shapes = small_shapes()
  for a in shapes {
    for b in shapes {
      for c in shapes {
        // The id is the same as the first mark that the writer makes up.
        spans: List<Span> = [span("q", a), Span { ..span("q", b), id: "1" }, span("q", c)]
        expect_round_trip(Document { text: "<x", spans })
      }
    }
  }
}

// A span's parts, before they're fitted to a text. Most have no label, so that labels are shared.
data Sketch {
  label: (Text, Text)?,
  cuts: List<u8>,
  id: Text?,
  attributes: Map<Text, Text>,
  links: List<(Text, u8)>,
}

fn document_from(text: Str, sketches: [Sketch]) -> Document {
  boundaries = List.filled_by(text.size + 1, at => at).filter(at => text.is_boundary(at))
  var spans = List<Span>(), ids = List<Text>()
  for sketch in sketches {
    padding: List<u8> = if sketch.cuts.size % 2 == 0 { [1, 2] } else { [3] }
    cuts = (sketch.cuts + padding).map(cut => boundaries[Int(cut) % boundaries.size]).sorted()
    pieces =
      List.filled_by(cuts.size / 2, at => Piece { start: cuts[2 * at], end: cuts[2 * at + 1] })
    (layer, name) = sketch.label else ("", "q")
    var made = Span { name, layer, pieces, attributes: sketch.attributes }
    if sketch.id is some(id) and not ids.has(id) {
      ids.push(id)
      made.id = id
    }

    spans.push(made)
  }

  if not ids.is_empty() {
    for index, sketch in sketches {
      spans[index].links =
        sketch.links.map(((role, pick)) => Link { role, target: ids[Int(pick) % ids.size] })
    }
  }

  Document { text, spans }
}

test "any text and spans come back the same" (text: Text, sketches: List<Sketch>) {
  expect_round_trip(document_from(text, sketches))
}

test "the markup's own characters can be anywhere" {
  odd = each(
    "",
    "<",
    "<<",
    ">",
    `"`,
    `""`,
    "-",
    "+",
    "/",
    "!",
    "#a",
    "~1",
    "a:b",
    "a=b",
    " ",
    "\r\n",
    "\u{0}",
    "é",
  )
  sketch = Sketch {
    label: (odd, odd),
    cuts: [0, 1],
    id: odd,
    attributes: Map.of_pairs([(odd, odd)]),
    links: [(odd, 0)],
  }

  expect_round_trip(document_from("{odd}{odd}x{odd}", [
    sketch,
    sketch,
    Sketch { ..sketch, label: ("", odd) },
  ]))
}

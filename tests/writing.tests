import spanmark { Document, Link, Piece, Span, parse, write }
import ./helpers { all_shapes, pieces_from, problems_of, range, span }

fn written(spans: List<Span>) -> Text { write(Document { text: "abcd", spans }) }

fn expect_round_trip(document: Document) {
  markup = write(document)
  expect parse(markup)
    == Document { ..document, spans: document.spans.sorted_by(found => found.pieces[0].start) }
  expect write(parse(markup)) == markup
}

test "tidy markup is written back as it was" {
  markup = each(
    "",
    "1 << 2 > 0",
    "<s><w>a</w><w>b</w></s>",
    "<pb/><p><lb/>a</p><pb/>",
    `<page><speech:q#a who="Ann" to=#b>Stay,<-speech:q> she said, <+speech:q>a</page><n#b/> bit</speech:q>`,
    "<q><-q>a<+q>b<-q><+q></q>",
  )

  expect write(parse(markup)) == markup
}

test "saving can move a point's tag out of a span, or into one" {
  expect write(parse("<u#a>Bye.<laugh in=#a/></u>")) == "<u#a>Bye.</u><laugh in=#a/>"
  expect write(parse("<q>Go,<-q> he said<cough/><+q> now.</q>"))
    == "<q>Go,<-q> he said<+q><cough/> now.</q>"
}

test "a mark is added only where a tag would be ambiguous" {
  expect written([span("q", [(0, 2)]), span("q", [(2, 4)])]) == "<q>ab</q><q>cd</q>"
  expect written([span("q", [(0, 3)]), span("q", [(1, 4)])]) == "<q~1>a<q>bc</q~1>d</q>"
  expect written([span("q", [(0, 1), (2, 3)]), span("q", [(1, 2), (3, 4)])])
    == "<q~1>a<-q><q>b<-q><+q~1>c</q><+q>d</q>"
}

test "a span that has a short id needs no mark" {
  expect written([Span { ..span("q", [(0, 3)]), id: "1" }, span("q", [(1, 4)])])
    == "<q#1>a<q>bc</q#1>d</q>"
}

test "one ambiguous tag doesn't put a span's id or mark on all the others" {
  (short, long) = ("x".repeat(32), "x".repeat(1000))
  middle = "{"a<-q>b<+q>".repeat(100)}c<q>d"
  markup = "<q#{short}>{middle}</q#{short}>e</q>"
  expect write(parse(markup)) == markup
  expect write(parse("<q#{long}>{middle}</q#{long}>e</q>")) == "<q#{long}~1>{middle}</q~1>e</q>"
}

test "a document with a flaw isn't written" {
  expect written([span("q", [(0, 5)])]) fails spanmark.InvalidDocument { flaws: [:bad_pieces(0)] }
}

// Three spans with one name, of which the second has an id.
fn three_spans(a: List<Piece>, b: List<Piece>, c: List<Piece>, id: Str) -> List<Span> {
  [Span { name: "q", pieces: a }, Span { name: "q", pieces: b, id }, Span { name: "q", pieces: c }]
}

test "any three small spans with one name come back the same" {
  // One id is the same as the first mark that the writer makes up, and the other needs a mark.
  id = each("1", "x".repeat(33))
  shapes = all_shapes(0, 2, count: 2)
  for a in shapes {
    for b in shapes {
      for c in shapes {
        spans = three_spans(a, b, c, id)
        expect_round_trip(Document { text: "<x", spans })
      }
    }
  }
}

// A span's parts, before they're fitted to a text. Most have no label, so that labels are shared.
data Sketch {
  label: (Text, Text)?,
  cuts: List<u8>,
  id: Text?,
  attributes: Map<Text, Text>,
  links: List<(Text, u8)>,
}

fn document_from(text: Str, sketches: [Sketch]) -> Document {
  var spans = List<Span>(), ids = List<Text>()
  for sketch in sketches {
    padding: List<u8> = if sketch.cuts.size % 2 == 0 { [1, 2] } else { [3] }
    pieces = pieces_from(sketch.cuts + padding, text)
    (layer, name) = sketch.label else ("", "q")
    var made = Span { name, layer, pieces, attributes: sketch.attributes }
    if sketch.id is some(id) and not ids.has(id) {
      ids.push(id)
      made.id = id
    }

    spans.push(made)
  }

  if not ids.is_empty() {
    for index, sketch in sketches {
      spans[index].links =
        sketch.links.map(((role, pick)) => Link { role, target: ids[Int(pick) % ids.size] })
    }
  }

  Document { text, spans }
}

test "any text and spans come back the same" (text: Text, sketches: List<Sketch>) {
  expect_round_trip(document_from(text, sketches))
}

// Takes out each id and mark that the writer chose to put in, and expects the parser to miss it.
// The spans have to be named q, with no markup characters in the text or the ids.
fn expect_no_needless_identifier(document: Document) {
  markup = write(document)
  for at, byte in markup.bytes {
    if byte is not '#' | '~' { continue }
    (_, tag_so_far) = markup[..at].cut_last('<')
    is_first_tag = tag_so_far?.first_bytes(1) == "q"
    if is_first_tag and byte == '#' { continue }
    without = markup[..at] + markup[at + markup[at..].find_or_end('>')..]
    expect problems_of(without).map(problem => problem.kind)
      == [if is_first_tag { :unmatched } else { :ambiguous }]
  }
}

test "three small spans get no id or mark that the parser could do without" {
  shapes = all_shapes(0, 2, count: 2)
  for a in shapes {
    for b in shapes {
      for c in shapes {
        spans = three_spans(a, b, c, "b")
        expect_no_needless_identifier(Document { text: "xy", spans })
      }
    }
  }
}

// The markup is parsed again for each tag, so these are kept short.
type Cuts = List<u8> where it.size <= 8
type Shapes = List<(Cuts, Bool)> where it.size <= 8

test "no spans get an id or a mark that the parser could do without" (shapes: Shapes) {
  var sketches = List<Sketch>()
  for index, (cuts, has_id) in shapes {
    id: Text? = if has_id {
      "{index}".repeat(if index % 2 == 0 { 1 } else { 33 })
    } else {
      none
    }

    sketches.push(Sketch { label: none, cuts, id, attributes: Map(), links: [] })
  }

  expect_no_needless_identifier(document_from("abcdefghijkl", sketches))
}

// The plain model of nesting: the bytes that a span covers.
fn bytes_of(found: Span) -> Set<Int> {
  Set.of(found.pieces.flat_map(piece => range(piece.start, piece.end)))
}

fn cross(a: Span, b: Span) -> Bool {
  (one, other) = (bytes_of(a), bytes_of(b))
  a.layer == b.layer and one.has_any(other) and not one.has_all(other) and not other.has_all(one)
}

test "three small spans in a nested layer come back the same, unless two cross" {
  set_time_limit(120s)
  shapes: List<List<(Int, Int)>> = [
    [(1, 1)],
    [(0, 1)],
    [(0, 2)],
    [(1, 2)],
    [(1, 3)],
    [(0, 3)],
    [(0, 1), (1, 2)],
    [(0, 1), (2, 3)],
    [(0, 0), (1, 3)],
    [(0, 2), (3, 3)],
  ]

  spans = [each(shapes), each(shapes), each(shapes)].map(shape => {
    Span { ..span("q", shape), layer: "v" }
  })

  document = Document { text: "\n<x", spans, nested_layers: Set.of(["v"]) }
  if spans.any(a => spans.any(b => cross(a, b))) {
    expect write(document) fails spanmark.InvalidDocument { flaws: [:crossing(_, _)] }
  } else {
    expect_round_trip(document)
  }
}

test "any spans in nested layers come back the same" (text: Text, sketches: List<Sketch>) {
  // Every layer is declared. A span that would cross an earlier one moves to one that isn't.
  var document = document_from("{text}abcdef", sketches)
  document.nested_layers =
    Set.of(document.spans.map(found => found.layer).filter(layer => layer != "free"))
  for index in 0..document.spans.size {
    if document.spans[..index].any(earlier => cross(earlier, document.spans[index])) {
      document.spans[index].layer = "free"
    }
  }

  expect_round_trip(document)
}

test "the markup's own characters can be anywhere" {
  odd = each(
    "",
    "<",
    "<<",
    ">",
    `"`,
    `""`,
    "-",
    "+",
    "/",
    "!",
    "#a",
    "~1",
    "a:b",
    "a=b",
    " ",
    "\r\n",
    "\u{0}",
    "é",
    "’",
    "\u{a0}",
    "\u{feff}",
  )
  sketch = Sketch {
    label: (odd, odd),
    cuts: [0, 1],
    id: odd,
    attributes: Map.of_pairs([(odd, odd)]),
    links: [(odd, 0)],
  }

  document =
    document_from("{odd}{odd}x{odd}", [sketch, sketch, Sketch { ..sketch, label: ("", odd) }])
  expect_round_trip(document)
  expect_round_trip(Document { ..document, nested_layers: Set.of([odd, ""]) })
}

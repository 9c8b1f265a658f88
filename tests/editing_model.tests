// Compares editing with a slow model, which applies the rules to one byte at a time.

import spanmark { Document, Edit, Edited, InvalidEdits, Piece, Span, apply_edits }
import ./helpers { all_shapes, boundaries_of, flaws_of, pieces_from, range }

fn has_byte(piece: Piece, at: Int) -> Bool { piece.start <= at < piece.end }
fn span_has(span: Span, at: Int) -> Bool { span.pieces.any(piece => has_byte(piece, at)) }
fn has_text(span: Span) -> Bool { span.pieces.any(piece => piece.start < piece.end) }

// One byte of the new text. It goes to the spans that had all the old bytes in `needs`, and joins
// the piece that had the first of them.
data NewByte { value: u8, needs: List<Int> }

// Returns the new text, and where a point at each old offset goes.
fn lay_out(text: Str, edits: [Edit]) -> (List<NewByte>, List<Int>) {
  var bytes = List<NewByte>(), points = List<Int>()
  for at in 0..=text.size {
    for change in edits.filter(each => each.start == at and each.end == at) {
      for value in change.text.bytes { bytes.push(NewByte { value, needs: [at - 1, at] }) }
    }

    points.push(bytes.size)
    for change in edits.filter(each => each.start == at and each.end > at) {
      for value in change.text.bytes { bytes.push(NewByte { value, needs: range(at, change.end) }) }
    }

    if at < text.size and not edits.any(change => change.start <= at < change.end) {
      bytes.push(NewByte { value: text[at], needs: [at] })
    }
  }

  (bytes, points)
}

fn model_pieces(span: Span, bytes: [NewByte], points: [Int]) -> List<Piece> {
  var pieces = List<Piece>()
  for piece in span.pieces {
    own = range(0, bytes.size).filter(at => {
      has_byte(piece, bytes[at].needs[0]) and bytes[at].needs.all(needed => span_has(span, needed))
    })

    if piece.start == piece.end {
      pieces.push(Piece { start: points[piece.start], end: points[piece.start] })
    } else if not own.is_empty() {
      expect own == range(own[0], own[0] + own.size)
      pieces.push(Piece { start: own[0], end: own[0] + own.size })
    }
  }

  point = points[span.start()]
  if pieces.is_empty() { [Piece { start: point, end: point }] } else { pieces }
}

fn model(document: Document, edits: [Edit]) -> Edited {
  (bytes, points) = lay_out(document.text, edits)
  var spans = List<Span>(), to_review = List<Size>(), emptied = List<Size>()
  for index, span in document.spans {
    after = Span { ..span, pieces: model_pieces(span, bytes, points) }
    had_part = edits.any(change => {
      0
        < range(change.start, change.end).count(at => span_has(span, at))
        < change.end - change.start
    })

    is_stranded = span.pieces.any(piece => {
      piece.start == piece.end
        and [piece.start - 1, piece.start].all(
          at => edits.any(change => change.start <= at < change.end)
        )
    })

    is_emptied = has_text(span) and not has_text(after)
    if is_emptied { emptied.push(index) }
    if had_part or is_stranded or is_emptied { to_review.push(index) }
    spans.push(after)
  }

  text = bytes.map(byte => byte.value).into_text() else panic("a character was cut")
  Edited { document: Document { ..document, text, spans }, to_review, emptied }
}

fn clash(a: Edit, b: Edit) -> Bool {
  range(a.start, a.end).any(at => b.start <= at < b.end)
    or (a.start == a.end and b.start < a.start < b.end)
    or (b.start == b.end and a.start < b.start < a.end)
}

fn expect_same_as_model(document: Document, edits: [Edit]) {
  has_clash = range(0, edits.size).any(at => edits[..at].any(other => clash(other, edits[at])))
  edited = apply_edits(document, edits) catch InvalidEdits.overlap(one, other) {
    expect one < other and clash(edits[one], edits[other])
    return
  }

  expect not has_clash
  expect edited == model(document, edits)
  expect flaws_of(edited.document) == []
}

test "any three small edits change any span of up to three pieces as the model does" {
  set_time_limit(120s)
  spans = all_shapes(0, 3, count: 3).map(pieces => Span { name: "q", pieces })
  ranges = all_shapes(0, 3, count: 1).map(pieces => pieces[0])
  edits = ["X", "é", "YZ!"].map(text => {
    replaced = each(ranges)
    Edit { start: replaced.start, end: replaced.end, text: each("", text) }
  })

  expect_same_as_model(Document { text: "abc", spans }, edits)
}

type Cuts = List<u8> where it.size <= 8
type Letter = ascii | accent | emoji
type Letters = List<Letter> where it.size <= 16
type Shapes = List<Cuts> where it.size <= 12

// An edit, before it's fitted to a text. It replaces up to three characters.
data Sketch { start: u8, length: u8, text: Letters }
type Sketches = List<Sketch> where it.size <= 12

fn text_of(letters: [Letter]) -> Text {
  letters
    .map(letter => match letter {
      :ascii => "a"
      :accent => "é"
      :emoji => "😀"
    })
    .join("")
}

test "any edits change any spans as the model does, and keep a layer nested" (
  letters: Letters,
  all_cuts: Shapes,
  sketches: Sketches,
) {
  text = text_of(letters) + "xyz"
  boundaries = boundaries_of(text)

  // A span that would cross an earlier one moves to a layer that isn't nested.
  var document = Document { text, nested_layers: Set.of(["v"]) }
  for index, given in all_cuts {
    pieces = pieces_from(given + [1, 2], text)
    document.spans.push(Span { name: "q", layer: "v", id: "{index}", pieces })
    if not flaws_of(document).is_empty() { document.spans[index].layer = "free" }
  }

  edits = sketches.map(sketch => {
    first = Int(sketch.start) % boundaries.size
    last = min(first + Int(sketch.length) % 4, boundaries.size - 1)
    Edit {
      start: boundaries[first],
      end: boundaries[last],
      text: text_of(sketch.text.first_items(2)),
    }
  })

  // Random edits often overlap, so they're also tried without those that do.
  var apart = List<Edit>()
  for change in edits {
    if not apart.any(other => clash(other, change)) { apart.push(change) }
  }

  expect_same_as_model(document, edits)
  expect_same_as_model(document, apart)
}

test "no document and no edits cause a panic" (document: Document, edits: List<Edit>) {
  _ = apply_edits(document, edits) catch _ {}
  _ = apply_edits(Document { text: document.text }, edits) catch _ {}
}

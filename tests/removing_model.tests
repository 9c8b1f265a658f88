// Compares removing with a slow model, which takes the spans out one by one and lets `check` find
// the links that broke.

import spanmark { Document, InvalidRemoval, Link, Span, remove_spans }
import ./helpers { flaws_of, span }

fn model(document: Document, positions: [Int]) -> Document fails InvalidRemoval {
  var strays = List<Int>()
  for position in positions.sorted() {
    if document.spans.get(position) is none { strays.push_unique(position) }
  }

  if not strays.is_empty() { fail :bad_positions(strays) }

  var after = copy document, kept = List<Size>()
  for index in reverse 0..document.spans.size {
    if positions.has(index) { after.spans.remove(index) } else { kept.insert(0, index) }
  }

  flaws = flaws_of(after)
  if flaws.is_empty() { return after }

  var pairs = List<(Size, Size)>()
  for index, source in kept {
    for target, linked in document.spans {
      if linked.id is some(id) and flaws.has(:broken_link(index, id)) {
        pairs.push((source, target))
      }
    }
  }

  fail :still_linked(pairs)
}

// A span, before it's fitted to a document. Its links count around the list of spans.
data Sketch { start: u8, targets: Targets }
type Targets = List<u8> where it.size <= 3
type Sketches = List<Sketch> where it.size <= 8

fn document_from(sketches: [Sketch]) -> Document {
  var document = Document { text: "abcd", nested_layers: Set.of([""]) }
  for index, sketch in sketches {
    links = sketch.targets.map(at => Link { role: "to", target: "{Int(at) % sketches.size}" })
    document.spans.push(Span { ..span("q", [(Int(sketch.start) % 5, 4)]), id: "{index}", links })
  }

  document
}

test "any positions remove spans, or are refused, as in the model" (
  sketches: Sketches,
  given: List<i8>,
) {
  document = document_from(sketches)

  // Random positions seldom all name a span, so they're also tried without those that don't.
  may_stray = each(false, true)
  positions = given.map(at => Int(at) % 9).filter(at => may_stray or 0 <= at < sketches.size)
  expected = model(document, positions) catch refusal {
    expect remove_spans(document, positions) fails InvalidRemoval(actual) and actual == refusal
    return
  }

  expect remove_spans(document, positions) == expected
}

test "no document and no positions cause a panic" (document: Document, positions: List<Int>) {
  _ = remove_spans(document, positions) catch _ {}
  _ = remove_spans(Document { text: document.text }, positions) catch _ {}
}

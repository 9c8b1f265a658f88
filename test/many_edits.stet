// Edits large documents through the built package. Each case would go far over the limits if the
// time grew as edits times spans, or as the square of either.

import spanmark { Document, Edit, Piece, Span }
import tasks
import ./cases { run_case }

const count = 200_000

// The slowest case takes about 0.5 s in an unoptimized build.
const limits = tasks.Limits { cpu: :total(10s), memory: 4 << 30 }

// `last` is the last piece of the last span, and `to_review` is how many spans are listed.
fn expect_edited(shape: Str, document: Document, edits: [Edit], last: (Int, Int), to_review: Int) {
  run_case(shape, limits, () => {
    edited = spanmark.apply_edits(document, edits)
    spanmark.check(edited.document)
    edited.document.spans.last()?.pieces.last() == Piece { start: last.0, end: last.1 }
      and edited.to_review.size == to_review
  })
}

fn replacing(document: Document, phrase: Str, new_text: Str) -> List<Edit> {
  tasks.isolated(limits, () => spanmark.edits_to_replace(document, phrase, new_text))
}

fn main() {
  words = spanmark.parse("<w>ab</w> ".repeat(count))
  expect_edited("words", words, replacing(words, "b", "éé"), (1_199_994, 1_199_999), 0)
  expect_edited(
    "backwards",
    words,
    replacing(words, "b ", "").reversed(),
    (count - 1, count),
    count,
  )
  expect_edited("one cut", words, [Edit { start: 0, end: 3 * count }], (0, 0), count)
  insertions = List.filled(count, Edit { start: 1, end: 1, text: "x" })
  expect_edited("one offset", words, insertions, (4 * count - 3, 4 * count - 1), 0)

  // Each word is emptied, and each page break is left inside the cut.
  names = spanmark.parse("<w>Ann</w> An<pb/>nual ".repeat(count))
  run_case("words and points", limits, () => {
    cut = spanmark.apply_edits(names, [Edit { start: 0, end: 11 * count }])
    cut.to_review == List.filled_by(2 * count, n => Size(n))
      and cut.emptied == List.filled_by(count, n => Size(2 * n))
  })

  points = spanmark.parse("a<pb/>".repeat(count))
  expect_edited("points", points, replacing(points, "a", ""), (0, 0), count - 1)

  whole = Span { name: "q", pieces: [Piece { start: 0, end: 3 * count }] }
  deep = Document { ..words, spans: List.filled(count, whole), nested_layers: Set.of([""]) }
  expect_edited("deep", deep, replacing(deep, "ab", "x"), (0, 2 * count), 0)

  touching = spanmark.parse("<q>{"ab<-q><+q>".repeat(count)}ab</q>")
  expect_edited("touching", touching, replacing(touching, "ba", "x"), (count + 1, count + 2), 0)
  apart = spanmark.parse("<q>{"ab<-q>c<+q>".repeat(count)}ab</q>")
  expect_edited("apart", apart, replacing(apart, "bc", "x"), (2 * count, 2 * count + 2), 1)

  // This phrase nearly matches at every offset.
  (long, phrase) = (Document { text: "a".repeat(20 * count) }, "a".repeat(count) + "ba")
  run_case("near misses", limits, () => spanmark.edits_to_replace(long, phrase, "").is_empty())
}

// Reads an annotated passage, follows its links, adds a span and writes it back.

import spanmark { Document, Piece, Span }

const passage = """
  <!nested print>
  <print:page n="1"><q#ask who="Ann">Must you go?</q> <q who="Bo" answers=#ask>The tide,<-q> said Bo,
  <+q>won't </print:page><pb/><print:page n="2">wait.</q></print:page>
  """

fn describe(document: Document) {
  positions = document.index_by_id()
  for span in document.spans {
    offsets = span.pieces.map(piece => "{piece.start}..{piece.end}").join(" and ")
    Console.print("{span.name} at {offsets}")
    if span.attributes.get("who") is some(speaker) {
      Console.print("  {speaker} says: {document.excerpts(span).join(" ")}")
    }

    for link in span.links {
      target = document.spans[positions[link.target]]
      Console.print("  {link.role}: {document.excerpts(target).join(" ")}")
    }
  }
}

fn main() {
  var document = spanmark.parse(passage)
  Console.print("{document.text}\n")
  describe(document)

  // This q overlaps another, so the writer adds a mark to tell their closing tags apart.
  document.spans.push(Span { name: "q", pieces: [Piece { start: 9, end: 16 }] })
  Console.print("\n{spanmark.write(document)}\n")

  _ = spanmark.parse("<q>The tide,<-q> said <who same_as=#bo>Bo</who>.") catch failure {
    Console.print("{failure}")
  }
}

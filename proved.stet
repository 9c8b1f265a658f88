// The rules that take more than one call to state. They call the same functions that a user does.

import ./spanmark { Document, Edit, Span, apply_edits, parse, remove_spans, write }
import ./src/spec/edit_rules
import ./src/spec/grammar
import ./src/spec/meaning { PlainDocument }
import ./src/spec/rules
import ./src/spec/sizes

// Any valid document can be written, and the markup parses to an equal document, with its spans
// sorted by their starts.
pub proof fn round_trip(document: Document, spans: List<Span>) {
  require rules.is_valid(document), rules.is_sorted_by_start(spans, document.spans)

  spec sorted = Document { ..document, spans }

  claim write(document) returns markup and parse(markup) returns parsed and parsed == sorted

  order_keeps_validity(document, spans)
  if write(document) returns markup and parse(markup) returns parsed {
    meaning.plain_document_loses_nothing(parsed, sorted)
  }
}

// The same, as a caller would test it. This shows that the sorted list above always exists.
pub fn survives_round_trip(document: Document) -> Bool {
  claim if rules.is_valid(document) { succeeds and result }

  markup = write(document)
  var spans = copy document.spans
  spans.sort_by_int(span => span.start())
  proof round_trip(document, spans)
  parse(markup) == Document { ..document, spans }
}

// Markup that's parsed can be written back, and grows only in proportion to its size.
pub proof fn grows_in_proportion(markup: Str) {
  claim if parse(markup) returns document {
    write(document) returns written and written.size <= sizes.growth_factor * markup.size
  }

  sizes.markup_is_no_smaller(markup)
}

// The spans of a parsed document can be used as they are, with no checks of the caller's own.
pub fn uses_every_span(markup: Str) {
  claim never panics

  document = parse(markup)
  positions = document.index_by_id()
  for span in document.spans {
    _ = document.text[span.start()..]
    _ = document.excerpts(span)
    for link in span.links { _ = document.spans[positions[link.target]] }
  }
}

// Whatever its shape, a span that's wholly inside a cut passage is never left behind unlisted.
pub proof fn nothing_hides_in_a_cut(document: Document, edits: [Edit], cut: Edit, index: Size) {
  require edits.has(cut), index < document.spans.size
  require every piece in document.spans[index].pieces {
    cut.start < piece.start and piece.end < cut.end
  }

  claim if apply_edits(document, edits) returns edited { edited.to_review.has(index) }

  // If its first piece has text, it had only a part of the cut. Otherwise that piece is stranded.
  spec pieces = document.spans[index].pieces
  if pieces.first() is some(first) and first.start < first.end {
    prove rules.covers(pieces, first.start) and not rules.covers(pieces, cut.start)
  }
}

// Removing the emptied spans never takes a span off any text.
pub proof fn clearing_up_spares_text(document: Document, edits: [Edit]) {
  claim if apply_edits(document, edits) returns edited
      and remove_spans(edited.document, edited.emptied) returns tidy {
    tidy.text == edited.document.text and every span in edited.document.spans {
      if edit_rules.has_text(span.pieces) {
        any kept in tidy.spans { identical(kept, span) }
      }
    }
  }
}

// Text that has no `<` is kept as it is, apart from one byte order mark at its start.
pub proof fn bare_text_is_kept(text: Str) {
  require not text.has('<')

  spec bare = Document { text: text.trim_prefix("\u{feff}") }

  claim parse(text) == bare

  bare_text_is_read_whole(bare.text)
  prove meaning.document_in(text) == PlainDocument.of(bare)
  prove rules.is_valid(bare)
  if parse(text) returns parsed { meaning.plain_document_loses_nothing(parsed, bare) }
}

proof fn bare_text_is_read_whole(text: [u8]) {
  require not text.has('<')
  claim grammar.unescaped(text, '<') == (text, [])

  if text.size > 0 { bare_text_is_read_whole(text[1..]) }
}

proof fn order_keeps_validity(document: Document, spans: List<Span>) {
  require rules.is_valid(document), is_permutation(spans, document.spans)
  claim rules.is_valid(Document { ..document, spans })
}

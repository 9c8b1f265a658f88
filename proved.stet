// The rules that take more than one call to state. They call the same functions that a user does.

import ./spanmark { Document, Span, parse, write }
import ./src/meaning { PlainDocument }
import ./src/rules

// Any valid document can be written, and the markup parses to an equal document, with its spans
// sorted by their starts.
pub fn survives_round_trip(document: Document) -> Bool {
  claim if rules.is_valid(document) { succeeds and result }

  markup = write(document)
  var spans = copy document.spans
  spans.sort_by_int(span => span.start())
  sorted = Document { ..document, spans }
  prove rules.is_sorted_by_start(sorted.spans, document.spans)
  proof order_keeps_validity(document, sorted.spans)
  prove meaning.document_in(markup) == PlainDocument.of(sorted)

  parsed = parse(markup)
  proof meaning.plain_document_loses_nothing(parsed, sorted)
  parsed == sorted
}

proof fn order_keeps_validity(document: Document, spans: List<Span>) {
  require rules.is_valid(document), is_permutation(spans, document.spans)
  claim rules.is_valid(Document { ..document, spans })

  permutation_has_same_items(spans, document.spans)
  permutation_all_pairs(spans, document.spans, (a, b) => a.id is none or a.id != b.id)
}

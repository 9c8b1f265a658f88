// Parses tags that may overlap, pause and resume into plain text with labeled spans, edits the text
// under them, and writes any set of spans back as markup.

pub module

must only panic explicitly

import ./src/checking
import ./src/document
import ./src/edit_order
import ./src/editing
import ./src/exact_search
import ./src/parsing
import ./src/problems
import ./src/removing
import ./src/word_search
import ./src/writing
import ./src/spec/edit_rules
import ./src/spec/exact_search_rules
import ./src/spec/meaning { PlainDocument }
import ./src/spec/removal_rules
import ./src/spec/rules
import ./src/spec/sizes
import ./src/spec/word_search_rules

pub type Document = document.Document
pub type Span = document.Span
pub type Piece = document.Piece
pub type Link = document.Link
pub type Edit = document.Edit
pub type Edited = editing.Edited
pub type InvalidEdits = edit_order.InvalidEdits
pub type InvalidRemoval = removing.InvalidRemoval
pub type Flaw = checking.Flaw
pub type InvalidDocument = checking.InvalidDocument
pub type InvalidMarkup = problems.InvalidMarkup
pub type Problem = problems.Problem
pub type ProblemKind = problems.ProblemKind
pub type Place = problems.Place

// Returns the bare text and its spans, which are in the order of their opening tags.
pub fn parse(markup: Str) -> Document fails InvalidMarkup {
  // The text, the spans and their offsets are those that the markup has.
  claim if succeeds { meaning.document_in(markup) == PlainDocument.of(result) }
  claim if succeeds { rules.is_valid(result) }

  // Markup that stands for a valid document is never refused.
  claim every document: Document {
    if meaning.document_in(markup) == PlainDocument.of(document) and rules.is_valid(document) {
      succeeds
    }
  }

  // A refusal always says what's wrong, at places that the markup can be sliced at.
  claim if fails refusal { problems.is_explained(refusal, markup) }

  // If all its tags can be paired, there's one problem for each span that's left unfinished.
  claim if meaning.reading_of(markup) is some(reading) and fails refusal {
    meaning.reports_unfinished(refusal, reading.drafts)
  }

  claim never panics
  claim terminates

  parsing.parse(markup)
}

// Returns markup that parses to the same document, with its spans sorted by their starts. Spans
// that start together stay in their order. It fails exactly when `check` does.
pub fn write(document: Document) -> Text fails InvalidDocument {
  claim succeeds == rules.is_valid(document)
  claim if fails refusal {
    refusal.flaws.size > 0 and checking.are_real(refusal.flaws, document)
  }

  claim every spans: List<Span> {
    if succeeds and rules.is_sorted_by_start(spans, document.spans) {
      meaning.document_in(result) == PlainDocument.of(Document { ..document, spans })
    }
  }

  // However many tags a span has, its id is only counted once here.
  claim if succeeds {
    result.size <= sizes.growth_factor * sizes.least_size(PlainDocument.of(document))
  }

  claim never panics
  claim terminates

  check(document)
  writing.write(document)
}

// Checks a document that you built or edited, and fails with a list of its flaws.
pub fn check(document: Document) fails InvalidDocument {
  claim succeeds == rules.is_valid(document)
  claim if fails refusal {
    refusal.flaws.size > 0 and checking.are_real(refusal.flaws, document)
  }

  claim never panics
  claim terminates

  flaws = checking.find_flaws(document)
  if not flaws.is_empty() { fail InvalidDocument { flaws } }
}

// Returns the layers that are declared nested but that no span is in, in the document's order. Such
// a declaration checks nothing, so it may be misspelled. The document may have flaws.
pub fn unused_nested_layers(document: Document) -> List<Text> {
  // Each declaration either has a span to check or is reported, and nothing else is reported.
  claim every layer in document.nested_layers {
    result.has(layer) != any span in document.spans { span.layer == layer }
  }

  claim every layer in result { document.nested_layers.has(layer) }
  claim never panics
  claim terminates

  checking.unused_nested_layers(document)
}

// Returns the document with its text edited, and each span on the text that it had. The edits may
// be in any order, and all their offsets count in the original text.
pub fn apply_edits(document: Document, edits: [Edit]) -> Edited
    fails InvalidDocument | InvalidEdits {
  claim succeeds == (rules.is_valid(document) and edit_rules.can_be_made(edits, document.text))
  claim if fails refusal {
    match refusal {
      InvalidDocument(flawed) => flawed.flaws.size > 0 and checking.are_real(flawed.flaws, document)
      InvalidEdits(bad) =>
        rules.is_valid(document) and edit_rules.is_explained(bad, edits, document.text)
    }
  }

  claim if succeeds { rules.is_valid(result.document) }
  claim if succeeds { edit_rules.keeps_labels(result.document, document) }
  claim if succeeds { edit_rules.keeps_bytes(result.document, document, edits) }
  claim if succeeds { edit_rules.adds_new_text(result.document, document, edits) }
  claim if succeeds {
    edit_rules.lists_for_review(result.to_review, result.document.spans, document.spans, edits)
  }

  claim if succeeds {
    edit_rules.lists_emptied(result.emptied, result.document.spans, document.spans)
  }

  claim if succeeds {
    result.document.text.size == document.text.size + edits.sum(edit_rules.growth)
  }

  claim never panics
  claim terminates

  check(document)
  editing.apply(document, edits)
}

// Returns the edits that would replace each occurrence of a phrase in the bare text. It searches
// byte for byte, from left to right, without overlaps. An empty phrase gives no edits.
pub fn edits_to_replace(document: Document, phrase: Str, new_text: Str) -> List<Edit> {
  claim edit_rules.can_be_made(result, document.text)
  claim exact_search_rules.replace_only(result, document.text, phrase, new_text)
  claim if phrase.is_empty() {
    result.is_empty()
  } else {
    exact_search_rules.miss_none(result, document.text, phrase, document.text.size)
  }

  claim never panics
  claim terminates

  exact_search.edits_to_replace(document.text, phrase, new_text)
}

// Like `edits_to_replace`, but for whole words, such as a name. An occurrence doesn't count if it's
// beside a letter, a mark or a number. White space at the phrase's ends is ignored, and each run of
// it inside the phrase matches any run of it in the text.
pub fn edits_to_replace_words(document: Document, phrase: Str, new_text: Str) -> List<Edit> {
  claim edit_rules.can_be_made(result, document.text)
  claim word_search_rules.replace_only(result, document.text, phrase, new_text)
  claim word_search_rules.miss_none(result, document.text, phrase)

  // Whatever the phrase is, a word is replaced whole or not at all.
  claim every change in result {
    not word_search_rules.is_inside_word(document.text, change.start)
      and not word_search_rules.is_inside_word(document.text, change.end)
  }

  claim never panics
  claim terminates

  word_search.edits_to_replace_words(document.text, phrase, new_text)
}

// Returns the document without the spans at these positions, which may be in any order and may
// repeat. The text and the other spans stay as they are, so it refuses to remove a span that one
// of those links to.
pub fn remove_spans(document: Document, positions: [Int]) -> Document
    fails InvalidDocument | InvalidRemoval {
  claim succeeds
    == (rules.is_valid(document) and removal_rules.can_be_removed(positions, document.spans))
  claim if fails refusal {
    match refusal {
      InvalidDocument(flawed) => flawed.flaws.size > 0 and checking.are_real(flawed.flaws, document)
      InvalidRemoval(bad) =>
        rules.is_valid(document) and removal_rules.is_explained(bad, positions, document.spans)
    }
  }

  claim if succeeds { removal_rules.removes_only(result, document, positions) }

  // No annotation is lost unless it was named, and what's left can be written.
  claim if succeeds {
    removal_rules.keeps_others(result.spans, document.spans, positions)
  }

  claim if succeeds { rules.is_valid(result) }

  claim never panics
  claim terminates

  check(document)
  removing.remove(document, positions)
}

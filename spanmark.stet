// Parses tags that may overlap, pause and resume into plain text with labeled spans, and writes any
// set of spans back as markup.

pub module

must only panic explicitly

import ./src/checking
import ./src/document as model
import ./src/parsing
import ./src/problems
import ./src/rules
import ./src/writing

pub type Document = model.Document
pub type Span = model.Span
pub type Piece = model.Piece
pub type Link = model.Link
pub type Flaw = checking.Flaw
pub type InvalidDocument = checking.InvalidDocument
pub type InvalidMarkup = problems.InvalidMarkup
pub type Problem = problems.Problem
pub type ProblemKind = problems.ProblemKind
pub type Place = problems.Place

// Returns the bare text and its spans, which are in the order of their opening tags.
pub fn parse(markup: Str) -> Document fails InvalidMarkup {
  claim if succeeds { rules.is_valid(result) }
  claim terminates

  parsing.parse(markup)
}

// Returns markup that parses to the same document, with its spans sorted by their starts. Spans
// that start together stay in their order. It fails exactly when `check` does.
pub fn write(document: Document) -> Text fails InvalidDocument {
  claim succeeds == rules.is_valid(document)
  claim if fails refusal { checking.are_real(refusal.flaws, document) }
  claim terminates

  check(document)
  writing.write(document)
}

// Checks a document that you built or edited, and fails with a list of its flaws.
pub fn check(document: Document) fails InvalidDocument {
  claim succeeds == rules.is_valid(document)
  claim if fails refusal { checking.are_real(refusal.flaws, document) }
  claim terminates

  flaws = checking.find_flaws(document)
  if not flaws.is_empty() { fail InvalidDocument { flaws } }
}

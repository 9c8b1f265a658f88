// Parses tags that may overlap, pause and resume into plain text with labeled spans, and writes any
// set of spans back as markup.

pub module

must only panic explicitly

import ./src/checking
import ./src/document as model

pub type Document = model.Document
pub type Span = model.Span
pub type Piece = model.Piece
pub type Flaw = checking.Flaw
pub type InvalidDocument = checking.InvalidDocument

// Checks a document that you built or edited, and fails with all of its flaws.
pub fn check(document: Document) fails InvalidDocument {
  flaws = checking.find_flaws(document)
  if not flaws.is_empty() { fail InvalidDocument { flaws } }
}

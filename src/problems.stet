// What can be wrong with markup, and where.

import error
import ./byte_order_mark { bom }

pub type ProblemKind =
  // A tag is malformed, or a `<` starts no tag.
  | syntax
  | repeated_attribute
  // Two spans have the same id, or two unfinished ones have the same label and mark.
  | repeated_identifier
  // A tag belongs to no span.
  | unmatched
  // A tag could belong to several spans.
  | ambiguous
  | never_closed
  // A span is still paused at its closing tag, or at the end of the markup.
  | never_resumed
  | broken_link
  // Two spans in a nested layer share text, but neither holds the other.
  | crossing

// A place in the markup. `offset` counts bytes from 0. Lines and columns count from 1, and a column
// is one Char. A byte order mark at the start counts in the offset, but takes no column.
pub data Place { offset: Size, line: Int, column: Int }

// `related` has the other tags that are involved, such as those that an ambiguous one could close.
pub data Problem { kind: ProblemKind, message: Text, place: Place, related: List<Place> }

// The failure for markup that can't be parsed. Its problems are in the order of the markup.
pub data InvalidMarkup { problems: List<Problem> }

// A problem as it's first found. `at` is a byte offset in the markup, and `related` has the offsets
// of the other tags that are involved.
pub data Finding { kind: ProblemKind, message: Text, at: Size, related: List<Size> = [] }

Place is Shown {
  fn text(self) -> Text { "{@line}:{@column}" }
}

Problem is Shown {
  fn text(self) -> Text {
    if @related.is_empty() { return "{@place}: {@message}" }
    "{@place}: {@message} (see {@related.map(place => "{place}").join(", ")})"
  }
}

InvalidMarkup is Shown {
  fn text(self) -> Text { @problems.map(problem => "{problem}").join("\n") }
}

// Puts findings in order, and gives them lines and columns.
pub fn locate(markup: Str, take findings: List<Finding>) -> InvalidMarkup {
  proved require findings.size > 0, are_inside(findings, markup)
  claim is_explained(result, markup)
  claim every kind: ProblemKind {
    count_problems(result.problems, kind) == count_findings(old findings, kind)
  }

  claim never panics

  findings.sort_by_int(finding => finding.at)
  prove are_inside(findings, markup)
  places = places_of(markup, findings.flat_map(finding => finding.related + [finding.at]))
  prove every finding in findings {
    places.has(finding.at) and every offset in finding.related { places.has(offset) }
  }

  InvalidMarkup {
    problems: findings.map(finding => Problem {
      kind: finding.kind,
      message: printable(finding.message),
      place: place_at(places, finding.at),
      related: finding.related.map(offset => place_at(places, offset)),
    }),
  }
}

// A message quotes names, which can hold anything, such as a line break or a terminal's escape
// code.
pub fn printable(message: Str) -> Text { error.printable(message, Size.max_items()) }

// This makes one pass, since looking up each offset would be quadratic on a single long line.
fn places_of(markup: Str, offsets: [Size]) -> Map<Size, Place> {
  proved require are_boundaries(offsets, markup)
  claim every offset in offsets { result.has(offset) }
  claim every offset, place in result { place.offset == offset }
  claim never panics

  var places = Map<Size, Place>(), place = Place { offset: 0, line: 1, column: 1 }
  ascending = offsets.sorted()
  for done, offset in ascending {
    invariant place.offset == if done == 0 { 0 } else { ascending[done - 1] }

    var passed =
      markup.slice(place.offset, offset) else panic("a finding is at a place in the markup")
    if place.offset == 0 { passed = passed.trim_prefix(bom) }
    place = match passed.cut_last('\n') {
      (_, some(last_line)) => Place {
        offset,
        line: place.line + passed.count("\n"),
        column: 1 + last_line.char_count(),
      }
      (_, none) => Place { offset, line: place.line, column: place.column + passed.char_count() }
    }

    places[offset] = place
  }

  places
}

fn place_at(places: Map<Size, Place>, offset: Size) -> Place {
  places.get(offset) else panic("each finding's offsets were located")
}

pub spec fn is_explained(refusal: InvalidMarkup, markup: Str) -> Bool {
  refusal.problems.size > 0 and every problem in refusal.problems {
    markup.is_boundary(problem.place.offset)
      and every place in problem.related { markup.is_boundary(place.offset) }
  }
}

pub spec fn are_inside(findings: [Finding], markup: Str) -> Bool {
  every finding in findings { is_inside(finding, markup) }
}

pub spec fn is_inside(finding: Finding, markup: Str) -> Bool {
  markup.is_boundary(finding.at) and are_boundaries(finding.related, markup)
}

pub spec fn are_boundaries(offsets: [Size], markup: Str) -> Bool {
  every offset in offsets { markup.is_boundary(offset) }
}

pub spec fn count_problems(problems: [Problem], kind: ProblemKind) -> Int {
  problems.count(problem => problem.kind == kind)
}

pub spec fn count_findings(findings: [Finding], kind: ProblemKind) -> Int {
  findings.count(finding => finding.kind == kind)
}

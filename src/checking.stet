// Finds what's wrong with a document, whether it was parsed or built by hand.

import ./document { Document, Piece, Span, is_index_by_id }
import ./nesting
import ./problems
import ./spec/rules

// One thing that's wrong with a document. Each number is a position in its list of spans.
pub type Flaw =
  // The span has no pieces, or they aren't in order, inside the text and between characters.
  | bad_pieces(Size)
  // The first span has an id that the second, earlier one already has.
  | repeated_id(Size, Size)
  // The span has a link to this id, which no span has.
  | broken_link(Size, Text)
  // The spans are in a nested layer and share text, but neither holds the other. Only one such pair
  // is reported for each layer, with the later span first.
  | crossing(Size, Size)

Flaw is Shown {
  fn text(self) -> Text {
    match self {
      :bad_pieces(span) =>
        "span {span} needs pieces that are in order, inside the text and between characters"
      :repeated_id(span, earlier) => "span {span} has the same id as span {earlier}"
      :broken_link(span, target) =>
        "span {span} links to #{problems.printable(target)}, but no span has that id"
      :crossing(span, earlier) => "span {span} crosses span {earlier} in a nested layer"
    }
  }
}

// The failure for a document that has flaws.
pub data InvalidDocument { flaws: List<Flaw> }

InvalidDocument is Shown {
  fn text(self) -> Text { @flaws.map(flaw => "{flaw}").join("\n") }
}

pub fn find_flaws(document: Document) -> List<Flaw> {
  claim result.is_empty() == rules.is_valid(document)
  claim are_real(result, document)

  // Nesting has no meaning until all the pieces are sound.
  var flaws = bad_pieces(document)
  if flaws.is_empty() { flaws = crossings(document) }
  flaws + find_id_flaws(document)
}

// Returns just the repeated ids and the broken links, which don't depend on where the spans are.
pub fn find_id_flaws(document: Document) -> List<Flaw> {
  claim result.is_empty()
    == (rules.has_unique_ids(document.spans) and rules.has_sound_links(document.spans))
  claim are_real(result, document)

  first_with = document.index_by_id()
  repeated_ids(document.spans, first_with) + broken_links(document.spans, first_with)
}

fn bad_pieces(document: Document) -> List<Flaw> {
  claim result.is_empty() == rules.has_sound_pieces(document)
  claim are_real(result, document)

  var flaws = List<Flaw>()
  for index, span in document.spans {
    if not pieces_fit(span.pieces, document.text) { flaws.push(:bad_pieces(index)) }
  }

  flaws
}

fn pieces_fit(pieces: [Piece], text: Str) -> Bool {
  claim result == rules.fits(pieces, text)

  var previous_end = 0
  for at, piece in pieces {
    invariant previous_end == if at == 0 { 0 } else { pieces[at - 1].end }

    if not previous_end <= piece.start <= piece.end { return false }
    if not text.is_boundary(piece.start) or not text.is_boundary(piece.end) { return false }
    previous_end = piece.end
  }

  not pieces.is_empty()
}

fn crossings(document: Document) -> List<Flaw> {
  proved require rules.has_sound_pieces(document)
  claim if result.is_empty() { rules.has_nested_layers(document) }
  claim are_real(result, document)

  layers = members_by_layer(document)
  var flaws = List<Flaw>()
  for _, members in layers {
    invariant every layer, done in layers {
      if flaws.is_empty() and not _rest.has(layer) { nesting.never_cross(document.spans, done) }
    }

    if nesting.find_crossing(document.spans, members) is some((one, other)) {
      flaws.push(:crossing(max(one, other), min(one, other)))
    }
  }

  flaws
}

pub fn unused_nested_layers(document: Document) -> List<Text> {
  used = Set.of(document.spans.map(span => span.layer))
  document.nested_layers.keys().filter(layer => not used.has(layer))
}

// Returns the positions of the spans in each nested layer that has any.
fn members_by_layer(document: Document) -> Map<Text, List<Size>> {
  claim every layer, members in result {
    document.nested_layers.has(layer) and nesting.is_ascending(members) and every index in members {
      index < document.spans.size and document.spans[index].layer == layer
    }
  }

  claim every index, span in document.spans {
    if document.nested_layers.has(span.layer) {
      result.get(span.layer) is some(members) and members.has(index)
    }
  }

  var layers = Map<Text, List<Size>>()
  for index, span in document.spans {
    invariant every _, members in layers {
      every member in members { member < index }
    }

    if document.nested_layers.has(span.layer) { layers.get_or_insert(span.layer, []).push(index) }
  }

  layers
}

fn repeated_ids(spans: [Span], first_with: Map<Text, Size>) -> List<Flaw> {
  proved require is_index_by_id(first_with, spans)
  claim result.is_empty() == rules.has_unique_ids(spans)
  claim every flaw in result {
    flaw is :repeated_id(span, earlier) and repeats_id(spans, span, earlier)
  }

  var flaws = List<Flaw>()
  for index, span in spans {
    if span.id is some(id) and first_with.get(id) is some(first) and first != index {
      flaws.push(:repeated_id(index, first))
    }
  }

  flaws
}

fn broken_links(spans: [Span], first_with: Map<Text, Size>) -> List<Flaw> {
  proved require is_index_by_id(first_with, spans)
  claim result.is_empty() == rules.has_sound_links(spans)
  claim every flaw in result {
    flaw is :broken_link(span, target) and has_broken_link(spans, span, target)
  }

  var flaws = List<Flaw>()
  for index, span in spans {
    for link in span.links {
      if not first_with.has(link.target) { flaws.push(:broken_link(index, link.target)) }
    }
  }

  flaws
}

// Whether each flaw says something true of the document.
pub spec fn are_real(flaws: [Flaw], document: Document) -> Bool {
  every flaw in flaws { is_real(flaw, document) }
}

pub spec fn is_real(flaw: Flaw, document: Document) -> Bool {
  spans = document.spans
  match flaw {
    :bad_pieces(span) => span < spans.size and not rules.fits(spans[span].pieces, document.text)
    :repeated_id(span, earlier) => repeats_id(spans, span, earlier)
    :broken_link(span, target) => has_broken_link(spans, span, target)
    :crossing(span, earlier) => earlier < span < spans.size
      and spans[span].layer == spans[earlier].layer
      and document.nested_layers.has(spans[span].layer)
      and rules.cross(spans[span].pieces, spans[earlier].pieces)
  }
}

spec fn repeats_id(spans: [Span], span: Size, earlier: Size) -> Bool {
  earlier < span < spans.size and spans[span].id is not none and spans[span].id == spans[earlier].id
}

spec fn has_broken_link(spans: [Span], span: Size, target: Str) -> Bool {
  span < spans.size
    and (any link in spans[span].links { link.target == target })
    and not rules.has_id(spans, target)
}

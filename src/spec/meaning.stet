// The document that some markup stands for, worked out slowly and plainly. Only claims use this,
// and it calls none of the code that it judges.

import ../document { Document, Piece, Span }
import ../pairing { State }
import ../problems { InvalidMarkup }
import ../tags { TagKind }
import ./grammar { Pair, PlainLabel, PlainTag }
import ./rules

pub spec data PlainPiece { start: Int, end: Int }

pub spec data PlainSpan {
  label: PlainLabel,
  id: List<u8>?,
  attributes: List<Pair>,
  links: List<Pair>,
  pieces: List<PlainPiece>,
}

pub spec data PlainDocument {
  text: List<u8>,
  spans: List<PlainSpan>,
  nested_layers: List<List<u8>>,
}

pub spec fn PlainDocument.of(document: Document) -> PlainDocument {
  PlainDocument {
    text: document.text.bytes,
    spans: document.spans.map(span => PlainSpan.of(span)),
    nested_layers: plain_layers(document.nested_layers),
  }
}

pub spec fn plain_layers(layers: Set<Text>) -> List<List<u8>> {
  layers.keys().map(layer => layer.bytes)
}

pub spec fn PlainSpan.of(span: Span) -> PlainSpan {
  PlainSpan {
    label: PlainLabel { layer: span.layer.bytes, name: span.name.bytes },
    id: if span.id is some(id) { id.bytes } else { none },
    attributes: grammar.plain_attributes(span.attributes),
    links: grammar.plain_links(span.links),
    pieces: plain_pieces(span.pieces),
  }
}

pub spec fn plain_pieces(pieces: [Piece]) -> List<PlainPiece> {
  pieces.map(piece => PlainPiece { start: piece.start, end: piece.end })
}

// A span as far as it has been read. A piece that's still open ends where it starts.
pub spec data PlainDraft { span: PlainSpan, mark: List<u8>?, state: State }

// The markup as far as it has been read.
pub spec data PlainReading {
  text: List<u8> = [],
  drafts: List<PlainDraft> = [],
  nested_layers: List<List<u8>> = [],
}

// Returns none if a tag is malformed or can't be paired, or a span is unfinished. Whether the
// document is also valid is for rules.stet to say.
pub spec fn document_in(markup: [u8]) -> PlainDocument? { finished(try reading_of(markup)) }

pub spec fn reading_of(markup: [u8]) -> PlainReading? {
  read_on(markup, grammar.without_bom(markup), PlainReading {})
}

pub spec fn finished(reading: PlainReading) -> PlainDocument? {
  if any draft in reading.drafts { draft.state != :closed } { return none }
  PlainDocument {
    text: reading.text,
    spans: reading.drafts.map(draft => draft.span),
    nested_layers: reading.nested_layers,
  }
}

// Reads `input`, which is the part of the markup that's left.
pub spec fn read_on(markup: [u8], input: [u8], so_far: PlainReading) -> PlainReading? {
  decreases input.size

  (more, at_tag) = grammar.unescaped(input, '<')
  text = so_far.text + more
  if at_tag.is_empty() { return PlainReading { ..so_far, text } }
  if at_tag.starts_with("<!") {
    (layer, rest) = try grammar.declaration(at_tag, grammar.starts_line(markup, at_tag))
    nested_layers = with_layer(so_far.nested_layers, layer)
    return read_on(markup, rest, PlainReading { ..so_far, text, nested_layers })
  }

  (tag, rest) = try grammar.tag(at_tag)
  drafts = try with_tag(so_far.drafts, tag, text.size)
  read_on(markup, rest, PlainReading { ..so_far, text, drafts })
}

pub spec fn with_layer(layers: [List<u8>], layer: List<u8>) -> List<List<u8>> {
  if layers.has(layer) { layers } else { layers + [layer] }
}

// Returns the spans after one more tag, which is at `offset` in the text, or none if it's refused.
pub spec fn with_tag(drafts: [PlainDraft], tag: PlainTag, offset: Int) -> List<PlainDraft>? {
  if tag.kind is :open | :point {
    if any draft in drafts { has_identifier_of(draft, tag) } { return none }
    return drafts + [begun(tag, offset)]
  }

  owner = try drafts.find_where(draft => could_continue(draft, tag))
  if any other, draft in drafts { other != owner and could_continue(draft, tag) } { return none }
  drafts.with_item_at(owner, continued(drafts[owner], tag.kind, offset))
}

pub spec fn has_identifier_of(draft: PlainDraft, tag: PlainTag) -> Bool {
  draft.state != :closed and draft.span.label == tag.label and is_named_by(draft, tag)
}

spec fn is_named_by(draft: PlainDraft, tag: PlainTag) -> Bool {
  (tag.id is not none and tag.id == draft.span.id)
    or (tag.mark is not none and tag.mark == draft.mark)
}

pub spec fn could_continue(draft: PlainDraft, tag: PlainTag) -> Bool {
  draft.state == (if tag.kind == :resume { :paused } else { :open })
    and draft.span.label == tag.label
    and ((tag.id is none and tag.mark is none) or is_named_by(draft, tag))
}

pub spec fn begun(tag: PlainTag, offset: Int) -> PlainDraft {
  span = PlainSpan {
    label: tag.label,
    id: tag.id,
    attributes: tag.attributes,
    links: tag.links,
    pieces: [PlainPiece { start: offset, end: offset }],
  }

  PlainDraft { span, mark: tag.mark, state: if tag.kind == :point { :closed } else { :open } }
}

pub spec fn continued(draft: PlainDraft, kind: TagKind, offset: Int) -> PlainDraft {
  moved(
    draft,
    match kind {
      :resume => :open
      :pause => :paused
      else => :closed
    },
    offset,
  )
}

// Opening starts a piece, and pausing or closing ends the last one.
pub spec fn moved(draft: PlainDraft, state: State, offset: Int) -> PlainDraft {
  before = draft.span.pieces
  pieces = if state != :open and before.last() is some(last) {
    before.with_item_at(before.size - 1, PlainPiece { start: last.start, end: offset })
  } else {
    before + [PlainPiece { start: offset, end: offset }]
  }

  PlainDraft { ..draft, span: PlainSpan { ..draft.span, pieces }, state }
}

pub spec fn reports_unfinished(refusal: InvalidMarkup, drafts: [PlainDraft]) -> Bool {
  problems.count_problems(refusal.problems, :never_closed)
      == drafts.count(draft => draft.state == :open)
    and problems.count_problems(refusal.problems, :never_resumed)
      == drafts.count(draft => draft.state == :paused)
}

// The claims compare plain documents, which is as good as comparing the real ones.
pub proof fn plain_document_loses_nothing(a: Document, b: Document) {
  require PlainDocument.of(a) == PlainDocument.of(b)
  claim a == b
  claim if rules.is_valid(a) { rules.is_valid(b) }
}

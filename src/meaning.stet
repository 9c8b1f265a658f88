// The document that some markup stands for, worked out slowly and plainly. Only claims use this,
// and it calls none of the code that it judges.

import ./document { Document, Piece, Span }
import ./grammar { Pair, PlainIdentifier, PlainLabel, PlainTag }
import ./pairing { State }
import ./tags { TagKind }

pub spec data PlainPiece { start: Int, end: Int }

pub spec data PlainSpan {
  label: PlainLabel,
  id: List<u8>?,
  attributes: List<Pair>,
  links: List<Pair>,
  pieces: List<PlainPiece>,
}

pub spec fn PlainSpan.of(span: Span) -> PlainSpan {
  PlainSpan {
    label: PlainLabel { layer: span.layer.bytes, name: span.name.bytes },
    id: if span.id is some(id) { id.bytes } else { none },
    attributes: grammar.plain_attributes(span.attributes),
    links: grammar.plain_links(span.links),
    pieces: plain_pieces(span.pieces),
  }
}

pub spec fn plain_pieces(pieces: [Piece]) -> List<PlainPiece> {
  pieces.map(piece => PlainPiece { start: piece.start, end: piece.end })
}

// A span as far as it has been read. A piece that's still open ends where it starts.
pub spec data PlainDraft { span: PlainSpan, identifier: PlainIdentifier?, state: State }

// Returns the spans after one more tag, which is at `offset` in the text, or none if it's refused.
pub spec fn with_tag(drafts: [PlainDraft], tag: PlainTag, offset: Int) -> List<PlainDraft>? {
  if tag.kind is :open | :point {
    if any draft in drafts { has_identifier_of(draft, tag) } { return none }
    return drafts + [begun(tag, offset)]
  }

  owner = try drafts.find_where(draft => could_continue(draft, tag))
  if any other, draft in drafts { other != owner and could_continue(draft, tag) } { return none }
  drafts.with_item_at(owner, continued(drafts[owner], tag.kind, offset))
}

pub spec fn has_identifier_of(draft: PlainDraft, tag: PlainTag) -> Bool {
  draft.state != :closed
    and draft.span.label == tag.label
    and tag.identifier is not none
    and tag.identifier == draft.identifier
}

pub spec fn could_continue(draft: PlainDraft, tag: PlainTag) -> Bool {
  draft.state == (if tag.kind == :resume { :paused } else { :open })
    and draft.span.label == tag.label
    and (tag.identifier is none or tag.identifier == draft.identifier)
}

pub spec fn begun(tag: PlainTag, offset: Int) -> PlainDraft {
  span = PlainSpan {
    label: tag.label,
    id: if tag.identifier is some(:id(id)) { id } else { none },
    attributes: tag.attributes,
    links: tag.links,
    pieces: [PlainPiece { start: offset, end: offset }],
  }

  PlainDraft {
    span,
    identifier: tag.identifier,
    state: if tag.kind == :point { :closed } else { :open },
  }
}

pub spec fn continued(draft: PlainDraft, kind: TagKind, offset: Int) -> PlainDraft {
  moved(
    draft,
    match kind {
      :resume => :open
      :pause => :paused
      else => :closed
    },
    offset,
  )
}

// Opening starts a piece, and pausing or closing ends the last one.
pub spec fn moved(draft: PlainDraft, state: State, offset: Int) -> PlainDraft {
  before = draft.span.pieces
  pieces = if state != :open and before.last() is some(last) {
    before.with_item_at(before.size - 1, PlainPiece { start: last.start, end: offset })
  } else {
    before + [PlainPiece { start: offset, end: offset }]
  }

  PlainDraft { ..draft, span: PlainSpan { ..draft.span, pieces }, state }
}

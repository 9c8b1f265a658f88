// Turns a document that has no flaws into markup.

import ./document { Document, Piece, Span }
import ./tags { Identifier, Label, Tag, TagKind }

// A tag that has to be written at an offset in the text, for the span at a position in the list.
data Event { offset: Int, span: Size, kind: TagKind }

// A piece with the tags that start and end it. A point has only the first.
data Bracket { start: Event, end: Event? }

pub fn write(document: Document) -> Text {
  events = in_order(brackets_of(document.spans))
  pairing_identifiers = identifiers_needed(document.spans, events)

  var markup = "", written = 0
  for layer in document.nested_layers { tags.write_declaration(edit markup, layer) }
  for event in events {
    tags.write_text(edit markup, text_between(document, written, event.offset))
    written = event.offset
    tags.write_tag(
      edit markup,
      tag_for(event.kind, span_of(document.spans, event), pairing_identifiers.get(event.span)),
    )
  }

  tags.write_text(edit markup, text_between(document, written, document.text.size))
  markup
}

// Returns a bracket for each piece, by its start. Ties go to the span that starts first, and then
// to the one that's listed first, so a document that was parsed keeps the order of its spans.
fn brackets_of(spans: [Span]) -> List<Bracket> {
  var brackets = List<Bracket>()
  for index, span in spans {
    for number, piece in span.pieces { brackets.push(bracket_of(span, index, number, piece)) }
  }

  brackets.sort_by_int(bracket => span_of(spans, bracket.start).start())
  brackets.sort_by_int(bracket => bracket.start.offset)
  brackets
}

fn bracket_of(span: Span, index: Size, number: Size, piece: Piece) -> Bracket {
  if span.is_point() {
    return Bracket { start: Event { offset: piece.start, span: index, kind: :point }, end: none }
  }

  start: TagKind = if number == 0 { :open } else { :resume }
  end: TagKind = if number == span.pieces.size - 1 { :close } else { :pause }
  Bracket {
    start: Event { offset: piece.start, span: index, kind: start },
    end: Event { offset: piece.end, span: index, kind: end },
  }
}

// At each offset, the pieces that end there come first, with the innermost first. Then come those
// that start there, and an empty one ends at once.
fn in_order(brackets: [Bracket]) -> List<Event> {
  var events = List<Event>()
  for bracket in reverse brackets {
    if bracket.end is some(end) and end.offset > bracket.start.offset { events.push(end) }
  }

  for bracket in brackets {
    events.push(bracket.start)
    if bracket.end is some(end) and end.offset == bracket.start.offset { events.push(end) }
  }

  events.sort_by_int(event => event.offset)  // The sort is stable, which the ties rely on.
  events
}

// Returns an identifier for each span that has a tag which would be ambiguous without one.
fn identifiers_needed(spans: [Span], events: [Event]) -> Map<Size, Identifier> {
  var needed = Map<Size, Identifier>(), marks = 0, counts = Map<Label, Unfinished>()
  for event in events {
    span = span_of(spans, event)
    edit unfinished = counts.get_or_insert(Label.of(span), Unfinished {})
    if unfinished.is_ambiguous(event.kind) and not needed.has(event.span) {
      if span.id is some(id) {
        needed[event.span] = :id(id)
      } else {
        marks += 1
        needed[event.span] = :mark("{marks}")
      }
    }

    unfinished.count(event.kind)
  }

  needed
}

// How many spans with one label are open, and how many are paused.
data Unfinished { open: Int = 0, paused: Int = 0 }

fn Unfinished.is_ambiguous(self, kind: TagKind) -> Bool {
  match kind {
    :open | :point => false
    :pause | :close => @open > 1
    :resume => @paused > 1
  }
}

fn Unfinished.count(edit self, kind: TagKind) {
  match kind {
    :open => @open += 1
    :pause => {
      @open -= 1
      @paused += 1
    }
    :resume => {
      @open += 1
      @paused -= 1
    }
    :close => @open -= 1
    :point => {}
  }
}

fn tag_for(kind: TagKind, span: Span, needed: Identifier?) -> Tag {
  label = Label.of(span)
  if kind is not :open | :point { return Tag { kind, label, identifier: needed } }
  identifier: Identifier? = if span.id is some(id) { :id(id) } else { needed }
  Tag { kind, label, identifier, attributes: span.attributes, links: span.links }
}

fn span_of(spans: [Span], event: Event) -> read Span {
  spans.get(event.span) else panic("an event is made from one of the spans")
}

fn text_between(document: Document, start: Int, end: Int) -> Str {
  document.text.slice(start, end) else panic("the pieces were checked, and events are in order")
}

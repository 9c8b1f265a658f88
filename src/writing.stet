// Turns a document that has no flaws into markup.

part proofs/writing_order
part proofs/writing_marks
part proofs/writing_rebuilding
part proofs/writing_round_trip
part proofs/writing_growth

import ./byte_order_mark { bom }
import ./document { Document, Piece, Span }
import ./pairing { State }
import ./tags { Identifier, Label, Tag, TagKind }
import ./spec/grammar { Pair, PlainLabel, PlainTag }
import ./spec/meaning { PlainDocument, PlainDraft, PlainPiece, PlainReading, PlainSpan }
import ./spec/rules
import ./spec/sizes
import ./spec/spelling

// A longer id is written just once. Tags at one offset may be written in another order than they
// were read, so any number of them could need an id that the markup only had once. The bound on
// growth, `sizes.growth_factor`, depends on this.
const longest_repeated_id = 32

// A tag that has to be written at an offset in the text, for the span at a position in the list.
// `step` is how many of that span's tags come before it.
data Event { offset: Int, span: Size, step: Int }

// One piece of a span, with the offsets of the tags that start and end it. A point has only the
// first.
data Bracket { span: Size, number: Size, start_offset: Int, end_offset: Int? }

fn Bracket.start(self) -> Event {
  Event { offset: @start_offset, span: @span, step: 2 * @number }
}

fn Bracket.end(self) -> Event? {
  Event { offset: try @end_offset, span: @span, step: 2 * @number + 1 }
}

pub fn write(document: Document) -> Text {
  proved require rules.is_valid(document)
  claim every spans: List<Span> {
    if rules.is_sorted_by_start(spans, document.spans) {
      meaning.document_in(result) == PlainDocument.of(Document { ..document, spans })
    }
  }

  claim result.size <= sizes.growth_factor * sizes.least_size(PlainDocument.of(document))

  events = events_of(document.spans)
  is_ambiguous = find_ambiguous(document.spans, events)
  pairing_identifiers = identifiers_needed(document.spans, events, is_ambiguous)
  proof schedule_cuts_text(document, events)

  var markup = "", written = 0
  spec layers = meaning.plain_layers(document.nested_layers)
  for layer in document.nested_layers {
    invariant markup == declarations(layers[..layers.size - _rest.size()])

    tags.write_declaration(edit markup, layer)
  }

  for at, event in events {
    invariant written == offset_after(events, at)
    invariant markup == declarations(layers) + tagged(document, events, pairing_identifiers, at)

    tags.write_text(edit markup, text_between(document, written, event.offset))
    written = event.offset

    // A later tag only repeats the identifier if it has to.
    needed: Identifier? = if event.step == 0 or is_ambiguous[at] {
      pairing_identifiers.get(event.span)
    } else {
      none
    }

    tags.write_tag(edit markup, tag_for(span_of(document.spans, event), event.step, needed))
  }

  tags.write_text(edit markup, text_between(document, written, document.text.size))
  prove markup == markup_of(document, events, pairing_identifiers)

  proof markup_is_short(document, events, pairing_identifiers)

  // The parser drops one of these, which mustn't be the text's own.
  if markup.starts_with(bom) { markup.insert(0, bom) }
  prove grammar.without_bom(markup) == markup_of(document, events, pairing_identifiers)
  prove every spans: List<Span> {
    if rules.is_sorted_by_start(spans, document.spans) {
      meaning.document_in(markup) == PlainDocument.of(Document { ..document, spans })
    }
  } by {
    markup_reads_back(document, events, pairing_identifiers, spans, markup)
  }

  markup
}

fn events_of(spans: [Span]) -> List<Event> {
  proved require have_ordered_pieces(spans)
  claim is_schedule(result, spans) and takes_steps_in_turn(result, spans)

  events = in_order(brackets_of(spans), proof_only(spans))
  proof schedule_takes_all_steps(events, spans)
  events
}

// Returns a bracket for each piece, by its start. Ties go to the span that starts first, and then
// to the one that's listed first, so a document that was parsed keeps the order of its spans.
fn brackets_of(spans: [Span]) -> List<Bracket> {
  proved require have_ordered_pieces(spans)
  claim are_ready(result, spans)

  var brackets = List<Bracket>()
  for index, span in spans {
    invariant are_brackets_of(brackets, spans) and are_as_listed(brackets)
    invariant has_all_brackets(brackets, spans[..index])
    invariant every bracket in brackets { bracket.span < index }

    for number, piece in span.pieces {
      invariant are_brackets_of(brackets, spans) and are_as_listed(brackets)
      invariant has_all_brackets(brackets, spans[..index])
      invariant every done in 0..number { has_bracket(brackets, index, done) }
      invariant every bracket in brackets {
        bracket.span < index or (bracket.span == index and bracket.number < number)
      }

      brackets.push(bracket_of(span, index, number, piece))
    }
  }

  brackets.sort_by_int(bracket => span_of(spans, bracket.start()).start())
  prove are_ready(brackets, spans)
  brackets.sort_by_int(bracket => bracket.start_offset)
  brackets
}

fn bracket_of(span: Span, index: Size, number: Size, piece: Piece) -> Bracket {
  end_offset: Int? = if span.is_point() { none } else { piece.end }
  Bracket { span: index, number, start_offset: piece.start, end_offset }
}

fn kind_of(span: Span, step: Int) -> TagKind {
  claim if 0 <= step < step_count(span) { result == kind_at(span, step) }

  if step == 0 {
    return if span.is_point() { :point } else { :open }
  }

  if step % 2 == 0 { return :resume }
  if step / 2 == span.pieces.size - 1 { :close } else { :pause }
}

// At each offset, the pieces that end there come first, with the innermost first. Then come those
// that start there, and an empty one ends at once.
fn in_order(brackets: [Bracket], spans: ProofOnly<List<Span>>) -> List<Event> {
  proved require are_ready(brackets, spans)
  claim is_schedule(result, spans)

  var events = List<Event>()
  for at, bracket in reverse brackets {
    invariant every event in events {
      any later in at..brackets.size { is_late_end(event, brackets[later]) }
    }

    if bracket.end() is some(end) and end.offset > bracket.start_offset { events.push(end) }
  }

  for at, bracket in brackets {
    invariant has_ordered_ties(events)
    invariant every event in events { is_listed(event, brackets, at) }
    invariant every each in brackets { has_late_end(events, each) }

    events.push(bracket.start())
    if bracket.end() is some(end) and end.offset == bracket.start_offset { events.push(end) }
  }

  proof brackets_give_all_events(spans, brackets, events)
  prove every event in events { is_event_of(event, spans) }
  events.sort_by_int(event => event.offset)  // The sort is stable, which the ties rely on.
  events
}

// Returns, for each event, whether its tag could belong to several spans if it had no identifier.
fn find_ambiguous(spans: [Span], events: [Event]) -> List<Bool> {
  proved require takes_steps_in_turn(events, spans)
  claim result.size == events.size and flags_ambiguous(result, spans, events)

  prove every label: Label {
    is_count_of(Unfinished {}, spans, events, 0, PlainLabel.of(label))
  } by {
    none_wait_at_first(spans, events, spans.size, PlainLabel.of(label), :open)
    none_wait_at_first(spans, events, spans.size, PlainLabel.of(label), :paused)
  }

  var is_ambiguous = List<Bool>(), counts = Map<Label, Unfinished>()
  for at, event in events {
    invariant are_counts(counts, spans, events, at)
    invariant is_ambiguous.size == at and flags_ambiguous(is_ambiguous, spans, events)

    span = span_of(spans, event)
    kind = kind_of(span, event.step)
    edit unfinished = counts.get_or_insert(Label.of(span), Unfinished {})
    prove is_count_of(unfinished, spans, events, at, label_of(span))
    proof only_lone_span_is_clear(spans, events, at, unfinished)
    is_ambiguous.push(unfinished.is_ambiguous(kind))
    unfinished.count(kind)
    prove every label: Label {
      is_count_of(counts.get(label) else Unfinished {}, spans, events, at + 1, PlainLabel.of(label))
    } by {
      event_moves_one_span(spans, events, at, spans.size, PlainLabel.of(label), :open)
      event_moves_one_span(spans, events, at, spans.size, PlainLabel.of(label), :paused)
    }
  }

  is_ambiguous
}

// Returns an identifier for each span that has an ambiguous tag: its id if that's short, or a mark.
fn identifiers_needed(
  spans: [Span],
  events: [Event],
  is_ambiguous: [Bool],
) -> Map<Size, Identifier> {
  proved require takes_steps_in_turn(events, spans)
  proved require is_ambiguous.size == events.size, flags_ambiguous(is_ambiguous, spans, events)
  claim are_identifiers_of(result, spans) and settles(result, spans, events, events.size)
  claim are_short(result)

  var needed = Map<Size, Identifier>(), marks = 0
  for at, event in events {
    invariant are_identifiers_of(needed, spans) and settles(needed, spans, events, at)
    invariant are_marks_up_to(needed, marks) and 0 <= marks <= at
    invariant are_short(needed)

    if not is_ambiguous[at] or needed.has(event.span) { continue }
    if span_of(spans, event).id is some(id) and id.size <= longest_repeated_id {
      needed[event.span] = :id(id)
    } else {
      marks += 1
      proof int_reads_back(marks, 0)
      needed[event.span] = :mark("{marks}")
    }
  }

  needed
}

// How many spans with one label are open, and how many are paused.
data Unfinished { open: Int = 0, paused: Int = 0 }

fn Unfinished.is_ambiguous(self, kind: TagKind) -> Bool {
  match kind {
    :open | :point => false
    :pause | :close => @open > 1
    :resume => @paused > 1
  }
}

fn Unfinished.count(edit self, kind: TagKind) {
  match kind {
    :open => @open += 1
    :pause => {
      @open -= 1
      @paused += 1
    }
    :resume => {
      @open += 1
      @paused -= 1
    }
    :close => @open -= 1
    :point => {}
  }
}

fn tag_for(span: Span, step: Int, needed: Identifier?) -> Tag {
  proved require 0 <= step < step_count(span)
  claim PlainTag.of(result) == tag_at(span, step, needed)

  kind = kind_of(span, step)
  label = Label.of(span)
  mark: Text? = if needed is some(:mark(given)) { given } else { none }
  if kind is :open | :point {
    return Tag { kind, label, id: span.id, mark, attributes: span.attributes, links: span.links }
  }

  Tag { kind, label, id: if needed is some(:id(id)) { id } else { none }, mark }
}

fn span_of(spans: [Span], event: Event) -> read Span {
  spans.get(event.span) else panic("an event is made from one of the spans")
}

fn text_between(document: Document, start: Int, end: Int) -> Str {
  document.text.slice(start, end) else panic("the pieces were checked, and events are in order")
}

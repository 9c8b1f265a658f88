// Why the writer repeats an identifier on just those tags that would be ambiguous without it.

part of writing

// ## How far each span has got

// How many of the first `count` events are this span's.
spec fn steps_done(events: [Event], count: Int, span: Int) -> Int {
  claim result >= 0
  decreases count

  if count <= 0 or count > events.size { return 0 }
  steps_done(events, count - 1, span) + if events[count - 1].span == span { 1 } else { 0 }
}

// Whether each event is the next tag of its span.
spec fn takes_steps_in_turn(events: [Event], spans: [Span]) -> Bool {
  every at, event in events {
    is_event_of(event, spans) and event.step == steps_done(events, at, event.span)
  }
}

proof fn done_steps_come_first(events: [Event], spans: [Span], count: Int, span: Int) {
  require have_ordered_pieces(spans), is_schedule(events, spans)
  require 0 <= count <= events.size, 0 <= span < spans.size
  claim steps_done(events, count, span) <= step_count(spans[span])
  claim every at, event in events {
    if event.span == span {
      (at < count) == (event.step < steps_done(events, count, span))
    }
  }

  decreases count

  if count > 0 { done_steps_come_first(events, spans, count - 1, span) }
}

proof fn schedule_takes_all_steps(events: [Event], spans: [Span]) {
  require have_ordered_pieces(spans), is_schedule(events, spans)
  claim takes_steps_in_turn(events, spans)
  claim every index, span in spans { steps_done(events, events.size, index) == step_count(span) }

  prove every at, event in events { event.step == steps_done(events, at, event.span) } by {
    done_steps_come_first(events, spans, at, event.span)
  }

  prove every index, span in spans {
    steps_done(events, events.size, index) == step_count(span)
  } by {
    done_steps_come_first(events, spans, events.size, index)
  }
}

// ## The spans that a tag could be taken for

// A span that hasn't begun counts as closed, since no tag can continue it.
spec fn state_at(span: Span, steps: Int) -> State {
  if steps <= 0 or steps >= step_count(span) { return :closed }
  if steps % 2 == 1 { :open } else { :paused }
}

// Whether the span has this label, and is in this state after `count` events.
spec fn is_waiting(
  spans: [Span],
  events: [Event],
  count: Int,
  span: Int,
  label: PlainLabel,
  state: State,
) -> Bool {
  0 <= span < spans.size
    and label_of(spans[span]) == label
    and state_at(spans[span], steps_done(events, count, span)) == state
}

spec fn label_of(span: Span) -> PlainLabel {
  PlainLabel { layer: span.layer.bytes, name: span.name.bytes }
}

// How many of the spans before `end` are waiting.
spec fn waiting(
  spans: [Span],
  events: [Event],
  count: Int,
  end: Int,
  label: PlainLabel,
  state: State,
) -> Int {
  claim 0 <= result <= max(end, 0)
  decreases end

  if end <= 0 { return 0 }
  waiting(spans, events, count, end - 1, label, state)
    + if is_waiting(spans, events, count, end - 1, label, state) { 1 } else { 0 }
}

proof fn none_wait_at_first(
  spans: [Span],
  events: [Event],
  end: Int,
  label: PlainLabel,
  state: State,
) {
  require state != :closed
  claim waiting(spans, events, 0, end, label, state) == 0
  decreases end

  if end > 0 { none_wait_at_first(spans, events, end - 1, label, state) }
}

proof fn event_moves_one_span(
  spans: [Span],
  events: [Event],
  at: Int,
  end: Int,
  label: PlainLabel,
  state: State,
) {
  require 0 <= at < events.size

  spec span = events[at].span
  claim waiting(spans, events, at + 1, end, label, state)
      - waiting(spans, events, at, end, label, state)
    == if span < end {
      Int(is_waiting(spans, events, at + 1, span, label, state))
        - Int(is_waiting(spans, events, at, span, label, state))
    } else {
      0
    }

  decreases end

  if end > 0 {
    event_moves_one_span(spans, events, at, end - 1, label, state)
  }
}

proof fn waiting_spans_are_counted(
  spans: [Span],
  events: [Event],
  count: Int,
  end: Int,
  label: PlainLabel,
  state: State,
) {
  spec total = waiting(spans, events, count, end, label, state)

  claim every a in 0..end {
    if is_waiting(spans, events, count, a, label, state) {
      total >= 1 and every b in 0..a {
        if is_waiting(spans, events, count, b, label, state) { total >= 2 }
      }
    }
  }

  claim if total >= 1 {
    any a in 0..end { is_waiting(spans, events, count, a, label, state) }
  }

  claim if total >= 2 {
    any a in 0..end {
      is_waiting(spans, events, count, a, label, state)
        and any b in 0..a { is_waiting(spans, events, count, b, label, state) }
    }
  }

  decreases end

  if end > 0 {
    waiting_spans_are_counted(spans, events, count, end - 1, label, state)
  }
}

spec fn is_count_of(
  unfinished: Unfinished,
  spans: [Span],
  events: [Event],
  count: Int,
  label: PlainLabel,
) -> Bool {
  unfinished.open == waiting(spans, events, count, spans.size, label, :open)
    and unfinished.paused == waiting(spans, events, count, spans.size, label, :paused)
}

spec fn are_counts(
  counts: Map<Label, Unfinished>,
  spans: [Span],
  events: [Event],
  count: Int,
) -> Bool {
  every label: Label {
    is_count_of(counts.get(label) else Unfinished {}, spans, events, count, PlainLabel.of(label))
  }
}

// Whether the event's tag begins a span, or its label is enough to say which span it continues.
spec fn is_clear(spans: [Span], events: [Event], at: Int) -> Bool {
  event = events.get(at) else return false
  span = spans.get(event.span) else return false
  event.step == 0 or every other in 0..spans.size {
    if is_waiting(spans, events, at, other, label_of(span), state_at(span, event.step)) {
      other == event.span
    }
  }
}

spec fn flags_ambiguous(flags: [Bool], spans: [Span], events: [Event]) -> Bool {
  every at, flag in flags { flag == not is_clear(spans, events, at) }
}

proof fn only_lone_span_is_clear(spans: [Span], events: [Event], at: Int, unfinished: Unfinished) {
  require takes_steps_in_turn(events, spans), 0 <= at < events.size

  spec span = spans[events[at].span]

  require is_count_of(unfinished, spans, events, at, label_of(span))

  claim unfinished.is_ambiguous(kind_at(span, events[at].step)) == not is_clear(spans, events, at)

  waiting_spans_are_counted(
    spans,
    events,
    at,
    spans.size,
    label_of(span),
    state_at(span, events[at].step),
  )
}

// ## What the identifiers have to be

// A span goes by its own id, or by a mark that no other has.
spec fn are_identifiers_of(needed: Map<Size, Identifier>, spans: [Span]) -> Bool {
  every index, identifier in needed {
    index < spans.size and match identifier {
      :id(id) => spans[index].id == id
      :mark(_) => every other, its in needed { other == index or its != identifier }
    }
  }
}

spec fn settles(needed: Map<Size, Identifier>, spans: [Span], events: [Event], count: Int) -> Bool {
  count <= events.size
    and every at in 0..count { needed.has(events[at].span) or is_clear(spans, events, at) }
}

spec fn are_marks_up_to(needed: Map<Size, Identifier>, marks: Int) -> Bool {
  every _, identifier in needed {
    if identifier is :mark(mark) { parsed_int(mark) is some(number) and number <= marks }
  }
}

// A span's first tag has the identifier that the span needs, and so has each ambiguous one.
spec fn needed_at(
  spans: [Span],
  events: [Event],
  needed: Map<Size, Identifier>,
  at: Int,
) -> Identifier? {
  event = try events.get(at)
  if event.step == 0 or not is_clear(spans, events, at) { needed.get(event.span) } else { none }
}

// Why the writer puts every tag of every span in its place.

part of writing

// ## The tags that a span needs, counted from 0

spec fn is_point(span: Span) -> Bool {
  span.pieces.size == 1 and span.pieces[0].start == span.pieces[0].end
}

spec fn step_count(span: Span) -> Int {
  if is_point(span) { 1 } else { 2 * span.pieces.size }
}

spec fn kind_at(span: Span, step: Int) -> TagKind {
  if is_point(span) { return :point }
  if step == 0 { return :open }
  if step == step_count(span) - 1 { return :close }
  if step % 2 == 0 { :resume } else { :pause }
}

spec fn is_event_of(event: Event, spans: [Span]) -> Bool {
  span = spans.get(event.span) else return false
  0 <= event.step < step_count(span)
    and event.offset
      == if event.step % 2 == 0 {
        span.pieces[event.step / 2].start
      } else {
        span.pieces[event.step / 2].end
      }
}

spec fn have_ordered_pieces(spans: [Span]) -> Bool {
  every span in spans { span.pieces.size > 0 and rules.is_in_order(span.pieces) }
}

// ## What the events have to be

// There's one event for each tag that's needed, and they're in order.
spec fn is_schedule(events: [Event], spans: [Span]) -> Bool {
  (every event in events { is_event_of(event, spans) })
    and has_all_events(events, spans)
    and every i in 0..events.size {
      every j in 0..i { goes_before(events[j], events[i]) }
    }
}

spec fn has_all_events(events: [Event], spans: [Span]) -> Bool {
  every index, span in spans {
    every step in 0..step_count(span) { has_event(events, index, step) }
  }
}

spec fn has_event(events: [Event], span: Int, step: Int) -> Bool {
  any event in events { event.span == span and event.step == step }
}

spec fn goes_before(a: Event, b: Event) -> Bool {
  a.offset < b.offset or (a.offset == b.offset and wins_tie(a, b))
}

// A span's own tags keep their order, and spans that start together begin as they're listed.
spec fn wins_tie(a: Event, b: Event) -> Bool {
  if a.span == b.span { a.step < b.step } else { a.step != 0 or b.step != 0 or a.span < b.span }
}

spec fn has_ordered_ties(events: [Event]) -> Bool {
  every i in 0..events.size {
    every j in 0..i {
      if events[j].offset == events[i].offset { wins_tie(events[j], events[i]) }
    }
  }
}

// ## What the brackets have to be

spec fn is_bracket_of(bracket: Bracket, spans: [Span]) -> Bool {
  start = bracket.start()
  is_event_of(start, spans) and match bracket.end() {
    some(end) => is_event_of(end, spans)
    none => is_point(spans[start.span])
  }
}

spec fn are_brackets_of(brackets: [Bracket], spans: [Span]) -> Bool {
  every bracket in brackets { is_bracket_of(bracket, spans) }
}

spec fn has_bracket(brackets: [Bracket], span: Int, piece: Int) -> Bool {
  any bracket in brackets { bracket.span == span and bracket.number == piece }
}

spec fn has_all_brackets(brackets: [Bracket], spans: [Span]) -> Bool {
  every index, span in spans {
    every piece in 0..span.pieces.size { has_bracket(brackets, index, piece) }
  }
}

spec fn is_listed_before(a: Event, b: Event) -> Bool {
  a.span < b.span or (a.span == b.span and a.step < b.step)
}

spec fn are_as_listed(brackets: [Bracket]) -> Bool {
  every i in 0..brackets.size {
    every j in 0..i { is_listed_before(brackets[j].start(), brackets[i].start()) }
  }
}

spec fn have_ordered_ties(brackets: [Bracket]) -> Bool {
  every i in 0..brackets.size {
    every j in 0..i {
      if brackets[j].start_offset == brackets[i].start_offset {
        wins_tie(brackets[j].start(), brackets[i].start())
      }
    }
  }
}

// Each piece has one bracket, and those that start together are in order.
spec fn are_ready(brackets: [Bracket], spans: [Span]) -> Bool {
  have_ordered_pieces(spans)
    and are_brackets_of(brackets, spans)
    and has_all_brackets(brackets, spans)
    and have_ordered_ties(brackets)
}

// ## From brackets to events

spec fn is_late_end(event: Event, bracket: Bracket) -> Bool {
  bracket.end() is some(end) and identical(event, end) and end.offset > bracket.start_offset
}

// The start of a bracket, or the end of an empty one.
spec fn is_at_start(event: Event, bracket: Bracket) -> Bool {
  identical(event, bracket.start())
    or (bracket.end() is some(end) and identical(event, end) and end.offset == bracket.start_offset)
}

spec fn has_late_end(events: [Event], bracket: Bracket) -> Bool {
  if bracket.end() is some(end) and end.offset > bracket.start_offset {
    has_event(events, end.span, end.step)
  }
}

spec fn has_both_ends(events: [Event], bracket: Bracket) -> Bool {
  has_event(events, bracket.span, bracket.start().step)
    and if bracket.end() is some(end) { has_event(events, end.span, end.step) }
}

// Whether the event is one of those that are listed before the brackets from `done` on start.
spec fn is_listed(event: Event, brackets: [Bracket], done: Int) -> Bool {
  any at, bracket in brackets {
    is_late_end(event, bracket) or (at < done and is_at_start(event, bracket))
  }
}

proof fn brackets_give_all_events(spans: [Span], brackets: [Bracket], events: [Event]) {
  require are_ready(brackets, spans), every bracket in brackets { has_both_ends(events, bracket) }
  claim has_all_events(events, spans)

  prove every index, span in spans {
    every step in 0..step_count(span) { has_event(events, index, step) }
  } by {
    prove has_bracket(brackets, index, step / 2)
  }
}

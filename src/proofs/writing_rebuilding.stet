// Why pairing the tags that were written rebuilds each span.

part of writing

spec fn id_in(needed: Identifier?) -> List<u8>? {
  if needed is some(:id(id)) { id.bytes } else { none }
}

spec fn mark_in(needed: Identifier?) -> List<u8>? {
  if needed is some(:mark(mark)) { mark.bytes } else { none }
}

spec fn tag_at(span: Span, step: Int, needed: Identifier?) -> PlainTag {
  kind = kind_at(span, step)
  label = label_of(span)
  if step != 0 {
    return PlainTag { kind, label, id: id_in(needed), mark: mark_in(needed) }
  }

  PlainTag {
    kind,
    label,
    id: grammar.plain_identifier(span.id),
    mark: mark_in(needed),
    attributes: grammar.plain_attributes(span.attributes),
    links: grammar.plain_links(span.links),
  }
}

// ## One span

// The pieces that a span's first tags give it.
spec fn pieces_at(span: Span, steps: Int) -> List<PlainPiece> {
  all = meaning.plain_pieces(span.pieces)
  if steps <= 0 or steps >= step_count(span) { return all }
  if steps % 2 == 0 { return all[..steps / 2] }
  all[..steps / 2] + [PlainPiece { start: all[steps / 2].start, end: all[steps / 2].start }]
}

spec fn draft_at(span: Span, steps: Int, needed: Identifier?) -> PlainDraft {
  PlainDraft {
    span: PlainSpan { ..PlainSpan.of(span), pieces: pieces_at(span, steps) },
    mark: mark_in(needed),
    state: state_at(span, steps),
  }
}

proof fn tag_takes_one_step(spans: [Span], event: Event, needed: Map<Size, Identifier>) {
  require is_event_of(event, spans), are_identifiers_of(needed, spans)

  spec span = spans[event.span]
  spec identifier = needed.get(event.span)
  claim draft_at(span, event.step + 1, identifier)
    == if event.step == 0 {
      meaning.begun(tag_at(span, 0, identifier), event.offset)
    } else {
      meaning.continued(
        draft_at(span, event.step, identifier),
        kind_at(span, event.step),
        event.offset,
      )
    }
}

// ## All the spans

// The positions of the spans that the first `count` events begin, in the order that they do.
spec fn begun_spans(events: [Event], count: Int) -> List<Int> {
  decreases count

  if count <= 0 or count > events.size { return [] }
  earlier = begun_spans(events, count - 1)
  if events[count - 1].step == 0 { earlier + [events[count - 1].span] } else { earlier }
}

// Whether `order` lists each span that has begun once, and no other.
spec fn lists_begun_spans(order: [Int], spans: [Span], events: [Event], count: Int) -> Bool {
  (every index in order {
    0 <= index < spans.size and steps_done(events, count, index) > 0
  })
    and (every index in 0..spans.size {
      if steps_done(events, count, index) > 0 { order.has(index) }
    })
    and every i in 0..order.size {
      every j in 0..i { order[j] != order[i] }
    }
}

proof fn spans_begin_once(spans: [Span], events: [Event], count: Int) {
  require takes_steps_in_turn(events, spans), 0 <= count <= events.size
  claim lists_begun_spans(begun_spans(events, count), spans, events, count)
  decreases count

  if count > 0 { spans_begin_once(spans, events, count - 1) }
}

// Whether the drafts are the spans as far as the first `count` events take them.
spec fn are_drafts_at(
  drafts: [PlainDraft],
  spans: [Span],
  events: [Event],
  needed: Map<Size, Identifier>,
  count: Int,
) -> Bool {
  order = begun_spans(events, count)
  drafts.size == order.size and every at, index in order {
    0 <= index < spans.size
      and drafts[at] == draft_at(spans[index], steps_done(events, count, index), needed.get(index))
  }
}

proof fn identifiers_differ(spans: [Span], needed: Map<Size, Identifier>, a: Int, b: Int) {
  require rules.has_unique_ids(spans), are_identifiers_of(needed, spans)
  require 0 <= a < spans.size, 0 <= b < spans.size, a != b

  spec id = grammar.plain_identifier(spans[a].id)
  spec mark = mark_in(needed.get(a))
  claim id is none or id != grammar.plain_identifier(spans[b].id)
  claim mark is none or mark != mark_in(needed.get(b))
}

// All that pairing relies on.
spec fn is_plan(spans: [Span], events: [Event], needed: Map<Size, Identifier>) -> Bool {
  rules.has_unique_ids(spans)
    and takes_steps_in_turn(events, spans)
    and are_identifiers_of(needed, spans)
    and settles(needed, spans, events, events.size)
}

proof fn next_tag_is_paired(
  drafts: [PlainDraft],
  spans: [Span],
  events: [Event],
  needed: Map<Size, Identifier>,
  at: Int,
) {
  require is_plan(spans, events, needed), 0 <= at < events.size
  require are_drafts_at(drafts, spans, events, needed, at)

  spec event = events[at]
  spec tag = tag_at(spans[event.span], event.step, needed_at(spans, events, needed, at))
  claim meaning.with_tag(drafts, tag, event.offset) is some(next)
    and are_drafts_at(next, spans, events, needed, at + 1)

  order = begun_spans(events, at)
  next = draft_at(spans[event.span], event.step + 1, needed.get(event.span))
  spans_begin_once(spans, events, at)
  tag_takes_one_step(spans, event, needed)
  if event.step == 0 {
    prove every i in 0..order.size { not meaning.has_identifier_of(drafts[i], tag) } by {
      identifiers_differ(spans, needed, event.span, order[i])
    }

    prove meaning.with_tag(drafts, tag, event.offset) == drafts + [next]
    prove are_drafts_at(drafts + [next], spans, events, needed, at + 1)
  } else if order.find_where(index => index == event.span) is some(owner) {
    prove meaning.could_continue(drafts[owner], tag)
    prove every i in 0..order.size { i == owner or not meaning.could_continue(drafts[i], tag) } by {
      identifiers_differ(spans, needed, event.span, order[i])
      prove is_waiting(
        spans,
        events,
        at,
        order[i],
        label_of(spans[event.span]),
        state_at(spans[event.span], event.step),
      )
    }

    prove meaning.with_tag(drafts, tag, event.offset) == drafts.with_item_at(owner, next)
    prove are_drafts_at(drafts.with_item_at(owner, next), spans, events, needed, at + 1)
  }
}

// What pairing makes of the first `count` tags.
spec fn paired(
  spans: [Span],
  events: [Event],
  needed: Map<Size, Identifier>,
  count: Int,
) -> List<PlainDraft>? {
  decreases count

  event = events.get(count - 1) else return []
  tag = tag_at(try spans.get(event.span), event.step, needed_at(spans, events, needed, count - 1))
  meaning.with_tag(try paired(spans, events, needed, count - 1), tag, event.offset)
}

proof fn all_tags_are_paired(
  spans: [Span],
  events: [Event],
  needed: Map<Size, Identifier>,
  count: Int,
) {
  require is_plan(spans, events, needed), 0 <= count <= events.size
  claim paired(spans, events, needed, count) is some(drafts)
    and are_drafts_at(drafts, spans, events, needed, count)
  decreases count

  if count > 0 {
    all_tags_are_paired(spans, events, needed, count - 1)
    if paired(spans, events, needed, count - 1) is some(drafts) {
      next_tag_is_paired(drafts, spans, events, needed, count - 1)
    }
  }
}

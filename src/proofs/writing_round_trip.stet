// Why the markup that's written stands for the document that it was written from.

part of writing

// ## The declarations

spec fn declarations(layers: [List<u8>]) -> List<u8> {
  layers.flat_map(layer => spelling.declaration(layer))
}

proof fn declarations_read_back(layers: [List<u8>], rest: [u8], markup: [u8]) {
  require grammar.without_bom(markup) == declarations(layers) + rest
  require every i in 0..layers.size {
    every j in 0..i { layers[j] != layers[i] }
  }

  claim meaning.reading_of(markup)
    == meaning.read_on(markup, rest, PlainReading { nested_layers: layers })
  claim grammar.starts_line(markup, rest)
  decreases layers.size

  if layers.last() is some(last) {
    earlier = layers[..layers.size - 1]
    at_last = spelling.declaration(last) + rest
    declarations_read_back(earlier, at_last, markup)
    spelling.declaration_reads_back(last, rest)
    prove at_last.starts_with("<!") and grammar.unescaped(at_last, '<') == ([], at_last)
    prove meaning.with_layer(earlier, last) == layers
  }
}

// ## The text and the tags

spec fn offset_after(events: [Event], count: Int) -> Int { events.get(count - 1)?.offset else 0 }

spec fn stretch(text: [u8], start: Int, end: Int) -> List<u8> { text.slice(start, end) else [] }

// The markup up to the end of the first `count` tags, apart from the declarations.
spec fn tagged(
  document: Document,
  events: [Event],
  needed: Map<Size, Identifier>,
  count: Int,
) -> List<u8> {
  decreases count

  event = events.get(count - 1) else return []
  span = document.spans.get(event.span) else return []
  tagged(document, events, needed, count - 1)
    + spelling.escaped(stretch(document.text, offset_after(events, count - 1), event.offset), '<')
    + spelling.tag(tag_at(span, event.step, needed_at(document.spans, events, needed, count - 1)))
}

// Whether the events cut the text into stretches, from its start.
spec fn cut_text(events: [Event], text: Str) -> Bool {
  every at, event in events {
    0 <= offset_after(events, at) <= event.offset and text.is_boundary(event.offset)
  }
}

proof fn schedule_cuts_text(document: Document, events: [Event]) {
  require rules.has_sound_pieces(document), is_schedule(events, document.spans)
  claim cut_text(events, document.text)
}

proof fn text_and_tag_read_back(
  markup: [u8],
  so_far: PlainReading,
  text: [u8],
  tag: PlainTag,
  rest: [u8],
) {
  require spelling.is_writable(tag)
  claim if meaning.with_tag(so_far.drafts, tag, so_far.text.size + text.size) is some(drafts) {
    meaning.read_on(markup, spelling.escaped(text, '<') + (spelling.tag(tag) + rest), so_far)
      == meaning.read_on(markup, rest, PlainReading { ..so_far, text: so_far.text + text, drafts })
  }

  spelling.tag_reads_back(tag, rest)
  spelling.text_reads_back(text, '<', spelling.tag(tag) + rest)
}

proof fn tags_read_back(
  document: Document,
  events: [Event],
  needed: Map<Size, Identifier>,
  count: Int,
  rest: [u8],
  markup: [u8],
) {
  require cut_text(events, document.text),
    takes_steps_in_turn(events, document.spans),
    0 <= count <= events.size

  spec nested_layers = meaning.plain_layers(document.nested_layers)
  claim if paired(document.spans, events, needed, count) is some(drafts) {
    meaning.read_on(markup, tagged(document, events, needed, count) + rest, PlainReading {
      nested_layers,
    })
      == meaning.read_on(markup, rest, PlainReading {
        text: stretch(document.text, 0, offset_after(events, count)),
        drafts,
        nested_layers,
      })
  }

  decreases count

  if count > 0 and paired(document.spans, events, needed, count - 1) is some(drafts) {
    event = events[count - 1]
    tag = tag_at(
      document.spans[event.span],
      event.step,
      needed_at(document.spans, events, needed, count - 1),
    )
    before = stretch(document.text, 0, offset_after(events, count - 1))
    between = stretch(document.text, offset_after(events, count - 1), event.offset)
    at_text = spelling.escaped(between, '<') + (spelling.tag(tag) + rest)
    tags_read_back(document, events, needed, count - 1, at_text, markup)
    text_and_tag_read_back(
      markup,
      PlainReading { text: before, drafts, nested_layers },
      between,
      tag,
      rest,
    )
    prove tagged(document, events, needed, count) + rest
      == tagged(document, events, needed, count - 1) + at_text
    prove before + between == stretch(document.text, 0, event.offset)
      and before.size + between.size == event.offset
  }
}

// ## The order of the spans

spec fn begins_before(spans: [Span], a: Int, b: Int) -> Bool {
  0 <= a < spans.size
    and 0 <= b < spans.size
    and (rules.start_of(spans[a]), a) < (rules.start_of(spans[b]), b)
}

proof fn spans_begin_in_order(spans: [Span], events: [Event], count: Int) {
  require is_schedule(events, spans), 0 <= count <= events.size

  spec order = begun_spans(events, count)
  claim every i in 0..order.size {
    every j in 0..i { begins_before(spans, order[j], order[i]) }
  }

  claim every index in order {
    every later in count..events.size {
      if events[later].step == 0 { begins_before(spans, index, events[later].span) }
    }
  }

  decreases count

  if count > 0 { spans_begin_in_order(spans, events, count - 1) }
}

proof fn order_is_stable_sort(spans: [Span], order: [Int], sorted: [Span]) {
  require every index in order { 0 <= index < spans.size }
  require every index in 0..spans.size { order.has(index) }
  require every i in 0..order.size {
    every j in 0..i { begins_before(spans, order[j], order[i]) }
  }

  require rules.is_sorted_by_start(sorted, spans)
  claim sorted.size == order.size
    and every at, index in order { identical(sorted[at], spans[index]) }

  gathered = order.map(index => spans[index])
  pigeonhole_in_range(order, index => index, 0, spans.size)
  pigeonhole(range_list(0, spans.size), index => index, order)
  keeps_ties_by_indexes(gathered, spans, order, rules.starts_before)
  stable_sorts_agree(gathered, sorted, spans, rules.starts_before)
}

proof fn last_drafts_are_the_spans(
  drafts: [PlainDraft],
  spans: [Span],
  events: [Event],
  needed: Map<Size, Identifier>,
  sorted: [Span],
) {
  require have_ordered_pieces(spans),
    is_schedule(events, spans),
    rules.is_sorted_by_start(sorted, spans)
  require are_drafts_at(drafts, spans, events, needed, events.size)
  claim every draft in drafts { draft.state == :closed }
  claim drafts.map(draft => draft.span) == sorted.map(span => PlainSpan.of(span))

  schedule_takes_all_steps(events, spans)
  spans_begin_once(spans, events, events.size)
  spans_begin_in_order(spans, events, events.size)
  order_is_stable_sort(spans, begun_spans(events, events.size), sorted)
}

// ## The whole document

// All the markup, apart from any byte order mark that's put in front.
spec fn markup_of(document: Document, events: [Event], needed: Map<Size, Identifier>) -> List<u8> {
  declarations(meaning.plain_layers(document.nested_layers))
    + tagged(document, events, needed, events.size)
    + spelling.escaped(
      stretch(document.text, offset_after(events, events.size), document.text.size),
      '<',
    )
}

proof fn markup_reads_back(
  document: Document,
  events: [Event],
  needed: Map<Size, Identifier>,
  sorted: List<Span>,
  markup: [u8],
) {
  require rules.has_sound_pieces(document),
    is_schedule(events, document.spans),
    is_plan(document.spans, events, needed)
  require rules.is_sorted_by_start(sorted, document.spans)
  require grammar.without_bom(markup) == markup_of(document, events, needed)
  claim meaning.document_in(markup) == PlainDocument.of(Document { ..document, spans: sorted })

  nested_layers = meaning.plain_layers(document.nested_layers)
  last_text = stretch(document.text, offset_after(events, events.size), document.text.size)
  ending = spelling.escaped(last_text, '<')
  all_tags_are_paired(document.spans, events, needed, events.size)
  declarations_read_back(
    nested_layers,
    tagged(document, events, needed, events.size) + ending,
    markup,
  )
  tags_read_back(document, events, needed, events.size, ending, markup)
  spelling.text_reads_back(last_text, '<', [])
  if paired(document.spans, events, needed, events.size) is some(drafts) {
    last_drafts_are_the_spans(drafts, document.spans, events, needed, sorted)
  }
}

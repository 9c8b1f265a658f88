// Why the markup that's written is at most `growth_factor` times the document's least size.
//
// The worst case is a tag of 3 bytes that's allowed 77, since a name or an id can double in quotes,
// and any tag may gain an id of `longest_repeated_id` bytes. So the factor is 77 / 3, rounded up,
// and has to change if that constant does. Text at most doubles, which leaves room for a byte order
// mark before it.

part of writing

// ## The parts of the markup

proof fn escaping_at_most_doubles(text: [u8], stop: u8) {
  claim spelling.escaped(text, stop).size <= 2 * text.size

  if text.size > 0 { escaping_at_most_doubles(text[1..], stop) }
}

proof fn name_is_short(name: [u8]) {
  claim spelling.name(name).size <= 2 * name.size + 2
  claim spelling.quoted(name).size <= 2 * name.size + 2
}

proof fn declarations_are_short(layers: [List<u8>]) {
  claim declarations(layers).size <= sizes.growth_factor * sizes.layers_size(layers)
  decreases layers.size

  if layers.last() is some(last) {
    declarations_are_short(layers[..layers.size - 1])
    name_is_short(last)
  }
}

proof fn pairs_are_short(pairs: [Pair]) {
  claim pairs.flat_map(spelling.attribute).size <= sizes.growth_factor * sizes.pairs_size(pairs)
  claim pairs.flat_map(spelling.link).size <= sizes.growth_factor * sizes.pairs_size(pairs)
  decreases pairs.size

  if pairs.last() is some(last) {
    pairs_are_short(pairs[..pairs.size - 1])
    name_is_short(last.key)
    name_is_short(last.value)
  }
}

// The writer repeats no longer id than this, and a mark's digits are fewer still.
spec fn is_short(needed: Identifier?) -> Bool {
  if needed is some(:id(given) | :mark(given)) { given.size <= longest_repeated_id }
}

spec fn are_short(needed: Map<Size, Identifier>) -> Bool {
  every _, identifier in needed { is_short(identifier) }
}

proof fn tag_is_short(span: Span, step: Int, needed: Identifier?) {
  require 0 <= step, is_short(needed)

  spec plain = PlainSpan.of(span)
  claim spelling.tag(tag_at(span, step, needed)).size
    <= sizes.growth_factor * (sizes.size_of_tags(plain, step + 1) - sizes.size_of_tags(plain, step))

  tag = tag_at(span, step, needed)
  name_is_short(tag.label.layer)
  name_is_short(tag.label.name)
  if tag.id is some(id) { name_is_short(id) }
  if tag.mark is some(mark) { name_is_short(mark) }
  pairs_are_short(tag.attributes)
  pairs_are_short(tag.links)
}

// ## All the tags

// The least size of the tags that the first `count` events give the spans before `end`.
spec fn size_so_far(spans: [Span], events: [Event], count: Int, end: Int) -> Int {
  decreases end

  span = spans.get(end - 1) else return 0
  size_so_far(spans, events, count, end - 1)
    + sizes.size_of_tags(PlainSpan.of(span), steps_done(events, count, end - 1))
}

proof fn event_adds_one_tag(spans: [Span], events: [Event], at: Int, end: Int) {
  require takes_steps_in_turn(events, spans), 0 <= at < events.size, end <= spans.size

  spec event = events[at]
  spec plain = PlainSpan.of(spans[event.span])
  claim size_so_far(spans, events, at + 1, end) - size_so_far(spans, events, at, end)
    == if event.span < end {
      sizes.size_of_tags(plain, event.step + 1) - sizes.size_of_tags(plain, event.step)
    } else {
      0
    }

  decreases end

  if end > 0 { event_adds_one_tag(spans, events, at, end - 1) }
}

proof fn sizes_add_up(spans: [Span], events: [Event], end: Int) {
  require every index, span in spans { steps_done(events, events.size, index) == step_count(span) }
  require 0 <= end <= spans.size
  claim size_so_far(spans, events, 0, end) == 0
  claim size_so_far(spans, events, events.size, end)
    == spans.map(span => PlainSpan.of(span))[..end].sum(sizes.span_size)
  decreases end

  if end > 0 { sizes_add_up(spans, events, end - 1) }
}

proof fn tags_are_short(
  document: Document,
  events: [Event],
  needed: Map<Size, Identifier>,
  count: Int,
) {
  spec spans = document.spans

  require cut_text(events, document.text), takes_steps_in_turn(events, spans), are_short(needed)
  require 0 <= count <= events.size, size_so_far(spans, events, 0, spans.size) == 0

  claim tagged(document, events, needed, count).size
    <= 2 * offset_after(events, count)
      + sizes.growth_factor * size_so_far(spans, events, count, spans.size)

  decreases count

  if count > 0 {
    event = events[count - 1]
    between = stretch(document.text, offset_after(events, count - 1), event.offset)
    tags_are_short(document, events, needed, count - 1)
    escaping_at_most_doubles(between, '<')
    tag_is_short(spans[event.span], event.step, needed_at(spans, events, needed, count - 1))
    event_adds_one_tag(spans, events, count - 1, spans.size)
  }
}

proof fn only_text_starts_with_bom(
  document: Document,
  events: [Event],
  needed: Map<Size, Identifier>,
) {
  require document.text.is_empty()
  claim not markup_of(document, events, needed).starts_with(bom)

  layers = meaning.plain_layers(document.nested_layers)
  prove every count in 0..=layers.size { declarations(layers[..count]).first() is none | some('<') }
  prove every count in 0..=events.size {
    tagged(document, events, needed, count).first() is none | some('<')
  }
}

proof fn markup_is_short(document: Document, events: [Event], needed: Map<Size, Identifier>) {
  require rules.has_sound_pieces(document), is_schedule(events, document.spans), are_short(needed)

  spec markup = markup_of(document, events, needed)
  claim markup.size + (if markup.starts_with(bom) { bom.size } else { 0 })
    <= sizes.growth_factor * sizes.least_size(PlainDocument.of(document))

  last_text = stretch(document.text, offset_after(events, events.size), document.text.size)
  schedule_takes_all_steps(events, document.spans)
  sizes_add_up(document.spans, events, document.spans.size)
  declarations_are_short(meaning.plain_layers(document.nested_layers))
  tags_are_short(document, events, needed, events.size)
  escaping_at_most_doubles(last_text, '<')
  if document.text.is_empty() { only_text_starts_with_bom(document, events, needed) }
}

// A size that no markup for a document can be under, and the proof of that. The writer's markup is
// at most a multiple of it, so markup that's parsed and written back grows only in proportion. Only
// claims use this.

import ./grammar { Pair, PlainLabel, PlainTag }
import ./meaning { PlainDocument, PlainDraft, PlainReading, PlainSpan }

// The most that markup grows by when it's parsed and written back. proofs/writing_growth.stet says
// where the number comes from.
pub const growth_factor = 26

// This counts a span's label for each of its tags, and everything else once, including its id.
pub spec fn least_size(document: PlainDocument) -> Int {
  document.text.size + layers_size(document.nested_layers) + document.spans.sum(span_size)
}

pub spec fn layers_size(layers: [List<u8>]) -> Int { layers.sum(layer => layer.size + 1) }

pub spec fn span_size(span: PlainSpan) -> Int { size_of_tags(span, tag_count(span)) }

pub spec fn tag_count(span: PlainSpan) -> Int {
  if span.pieces is [piece] and piece.start == piece.end { 1 } else { 2 * span.pieces.size }
}

// The size of a span's first `count` tags.
pub spec fn size_of_tags(span: PlainSpan, count: Int) -> Int {
  if count <= 0 { return 0 }
  count * bare_tag_size(span.label) + details_size(span.id, span.attributes, span.links)
}

// No tag is shorter than `<q>`.
pub spec fn bare_tag_size(label: PlainLabel) -> Int {
  max(label.layer.size + label.name.size, 1) + 2
}

pub spec fn details_size(id: List<u8>?, attributes: [Pair], links: [Pair]) -> Int {
  (if id is some(given) { given.size + 1 } else { 0 }) + pairs_size(attributes) + pairs_size(links)
}

pub spec fn pairs_size(pairs: [Pair]) -> Int {
  claim result >= 0

  pairs.sum(pair => pair.key.size + pair.value.size + 1)
}

pub proof fn markup_is_no_smaller(markup: [u8]) {
  claim if meaning.document_in(markup) is some(document) { least_size(document) <= markup.size }

  reading_is_paid_for(markup, grammar.without_bom(markup), PlainReading {})
}

// ## What's read is no larger than the bytes that it was read from

proof fn text_is_paid_for(input: [u8], stop: u8) {
  spec read = grammar.unescaped(input, stop)
  claim read.0.size + read.1.size <= input.size

  decreases input.size

  if input.size > 0 { text_is_paid_for(input[1..], stop) }
  if input.size > 1 { text_is_paid_for(input[2..], stop) }
}

proof fn name_is_paid_for(input: [u8]) {
  claim if grammar.name(input) is some((name, rest)) { name.size + rest.size <= input.size }
  claim if grammar.quoted(input) is some((text, rest)) { text.size + rest.size <= input.size }

  if input.size > 0 { text_is_paid_for(input[1..], '"') }
}

proof fn label_is_paid_for(input: [u8]) {
  claim if grammar.label(input) is some((label, rest)) {
    bare_tag_size(label) - 2 + rest.size <= input.size
  }

  name_is_paid_for(input)
}

spec fn tag_size(tag: PlainTag) -> Int {
  bare_tag_size(tag.label) + details_size(tag.id, tag.attributes, tag.links)
}

proof fn detail_is_paid_for(so_far: PlainTag, input: [u8]) {
  claim if grammar.detail(so_far, input) is some((tag, rest)) {
    tag_size(tag) + rest.size <= tag_size(so_far) + input.size
  }

  name_is_paid_for(input)
  if grammar.name(input) is some((_, at_sign))
      and grammar.after(grammar.after_spaces(at_sign), "=") is some(after_sign) {
    at_value = grammar.after_spaces(after_sign)
    name_is_paid_for(at_value)
    if at_value.size > 0 { name_is_paid_for(at_value[1..]) }
  }
}

proof fn details_are_paid_for(so_far: PlainTag, input: [u8]) {
  claim if grammar.details(so_far, input) is some((tag, rest)) {
    tag_size(tag) + rest.size < tag_size(so_far) + input.size
  }

  decreases input.size

  detail_is_paid_for(so_far, input)
  if grammar.detail(so_far, input) is some((more, rest)) {
    details_are_paid_for(more, grammar.after_spaces(rest))
  }
}

proof fn tag_is_paid_for(input: [u8]) {
  claim if grammar.tag(input) is some((tag, rest)) { tag_size(tag) + rest.size <= input.size }

  if grammar.opening(input) is some((kind, at_label))
      and grammar.label(at_label) is some((label, at_id))
      and grammar.identifier(at_id, "#") is some((id, at_mark))
      and grammar.identifier(at_mark, "~") is some((mark, rest)) {
    head = PlainTag { kind, label, id, mark }
    label_is_paid_for(at_label)
    if at_id.size > 0 { name_is_paid_for(at_id[1..]) }
    details_are_paid_for(head, grammar.after_spaces(rest))
  }
}

// ## Each tag adds no more than its own size to the spans

spec fn draft_size(draft: PlainDraft) -> Int {
  size_of_tags(draft.span, match draft.state {
    :open => 2 * draft.span.pieces.size - 1
    :paused => 2 * draft.span.pieces.size
    :closed => tag_count(draft.span)
  })
}

spec fn have_pieces(drafts: [PlainDraft]) -> Bool {
  every draft in drafts { draft.span.pieces.size > 0 }
}

proof fn pairing_is_paid_for(drafts: [PlainDraft], tag: PlainTag, offset: Int) {
  require have_pieces(drafts)
  claim if meaning.with_tag(drafts, tag, offset) is some(next) {
    have_pieces(next) and next.sum(draft_size) <= drafts.sum(draft_size) + tag_size(tag)
  }
}

spec fn reading_size(reading: PlainReading) -> Int {
  reading.text.size + layers_size(reading.nested_layers) + reading.drafts.sum(draft_size)
}

proof fn reading_is_paid_for(markup: [u8], input: [u8], so_far: PlainReading) {
  require have_pieces(so_far.drafts)
  claim if meaning.read_on(markup, input, so_far) is some(reading) {
    reading_size(reading) <= reading_size(so_far) + input.size
  }

  decreases input.size

  (more, at_tag) = grammar.unescaped(input, '<')
  text = so_far.text + more
  is_first_on_line = grammar.starts_line(markup, at_tag)
  text_is_paid_for(input, '<')
  if at_tag.starts_with("<!") {
    if grammar.declaration(at_tag, is_first_on_line) is some((layer, rest)) {
      nested_layers = meaning.with_layer(so_far.nested_layers, layer)
      reading_is_paid_for(markup, rest, PlainReading { ..so_far, text, nested_layers })
    }
  } else if grammar.tag(at_tag) is some((tag, rest))
      and meaning.with_tag(so_far.drafts, tag, text.size) is some(drafts) {
    tag_is_paid_for(at_tag)
    pairing_is_paid_for(so_far.drafts, tag, text.size)
    reading_is_paid_for(markup, rest, PlainReading { ..so_far, text, drafts })
  }
}

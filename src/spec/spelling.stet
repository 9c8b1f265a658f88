// The bytes that are written for each part of the markup, and the proofs that the grammar reads
// them back. Only claims use these.

import ../tags { TagKind }
import ./grammar { Pair, PlainLabel, PlainTag }

pub spec fn escaped(text: [u8], stop: u8) -> List<u8> {
  first = text.first() else return []
  (if first == stop { [stop, stop] } else { [first] }) + escaped(text[1..], stop)
}

// Whether the input ends a run of escaped text.
pub spec fn ends_text(input: [u8], stop: u8) -> Bool {
  input.is_empty() or (input[0] == stop and input.get(1) != stop)
}

pub proof fn text_reads_back(text: [u8], stop: u8, rest: [u8]) {
  require ends_text(rest, stop)
  claim grammar.unescaped(escaped(text, stop) + rest, stop) == (text, rest)

  if text.size > 0 { text_reads_back(text[1..], stop, rest) }
}

pub spec fn quoted(text: [u8]) -> List<u8> { ['"'] + escaped(text, '"') + ['"'] }

pub proof fn quoted_reads_back(text: [u8], rest: [u8]) {
  require rest.first() != '"'
  claim grammar.quoted(quoted(text) + rest) == (text, rest)

  text_reads_back(text, '"', ['"'] + rest)
}

pub spec fn is_word(text: [u8]) -> Bool {
  every at in 0..text.size { grammar.is_bare_at(text, at) }
}

pub proof fn word_reads_back(text: [u8], rest: [u8]) {
  require is_word(text), rest.is_empty() or not grammar.is_name_byte(rest[0])
  claim grammar.word(text + rest) == (text, rest)
}

pub spec fn name(text: [u8]) -> List<u8> {
  if text.size > 0 and text[0] != '-' and is_word(text) { text } else { quoted(text) }
}

// Whether the input can't be taken for more of a name.
spec fn ends_name(input: [u8]) -> Bool {
  input.size > 0 and input[0] != '"' and not grammar.is_name_byte(input[0])
}

// Whether the input can only be the start of a name, even right after a `<`.
spec fn starts_name(input: [u8]) -> Bool {
  input.size > 0 and input[0] != '-' and (input[0] == '"' or grammar.is_name_byte(input[0]))
}

proof fn name_reads_back(text: [u8], rest: [u8]) {
  require ends_name(rest)
  claim grammar.name(name(text) + rest) == (text, rest)
  claim starts_name(name(text) + rest)

  quoted_reads_back(text, rest)
}

pub spec fn declaration(layer: [u8]) -> List<u8> {
  if layer.is_empty() { "<!nested>\n".bytes } else { "<!nested ".bytes + name(layer) + ">\n".bytes }
}

pub proof fn declaration_reads_back(layer: [u8], rest: [u8]) {
  claim grammar.declaration(declaration(layer) + rest, true) == (layer, rest)

  end = ">\n".bytes + rest
  if layer.is_empty() {
    prove grammar.after(declaration(layer) + rest, "<!") == "nested".bytes + end
    word_reads_back("nested", end)
  } else {
    prove grammar.after(declaration(layer) + rest, "<!")
      == "nested".bytes + ([' '] + (name(layer) + end))
    word_reads_back("nested", [' '] + (name(layer) + end))
    name_reads_back(layer, end)
    prove grammar.after_spaces([' '] + (name(layer) + end)) == name(layer) + end
  }
}

pub spec fn label(given: PlainLabel) -> List<u8> {
  if given.layer.is_empty() {
    name(given.name)
  } else {
    name(given.layer) + [':'] + name(given.name)
  }
}

proof fn label_reads_back(given: PlainLabel, rest: [u8]) {
  require ends_name(rest), rest[0] != ':'
  claim grammar.label(label(given) + rest) == (given, rest)
  claim starts_name(label(given) + rest)

  name_reads_back(given.name, rest)
  name_reads_back(given.layer, [':'] + (name(given.name) + rest))
}

pub spec fn identifier(sign: u8, given: List<u8>?) -> List<u8> {
  if given is some(text) { [sign] + name(text) } else { [] }
}

// Whether the input starts as it does after a tag's identifier, attribute or link.
spec fn ends_detail(input: [u8]) -> Bool { input.size > 0 and input[0] is ' ' | '/' | '>' }

proof fn identifier_reads_back(sign: u8, given: List<u8>?, rest: [u8]) {
  require ends_name(rest), rest[0] != sign
  claim grammar.identifier(identifier(sign, given) + rest, [sign]) == (given, rest)

  if given is some(text) { name_reads_back(text, rest) }
}

pub spec fn attribute(pair: Pair) -> List<u8> {
  [' '] + name(pair.key) + ['='] + quoted(pair.value)
}

pub spec fn link(pair: Pair) -> List<u8> { [' '] + name(pair.key) + ['=', '#'] + name(pair.value) }

// Reads the rest of a tag, from the spaces before its next attribute or link.
spec fn finished(so_far: PlainTag, input: [u8]) -> (PlainTag, List<u8>)? {
  grammar.details(so_far, grammar.after_spaces(input))
}

proof fn attribute_reads_back(so_far: PlainTag, pair: Pair, rest: [u8]) {
  require ends_detail(rest), every earlier in so_far.attributes { earlier.key != pair.key }
  claim finished(so_far, attribute(pair) + rest)
    == finished(PlainTag { ..so_far, attributes: so_far.attributes + [pair] }, rest)

  at_value = quoted(pair.value) + rest
  at_key = name(pair.key) + (['='] + at_value)
  name_reads_back(pair.key, ['='] + at_value)
  quoted_reads_back(pair.value, rest)
  prove grammar.after_spaces(attribute(pair) + rest) == at_key
  prove grammar.after(grammar.after_spaces(['='] + at_value), "=") == at_value
  prove grammar.after_spaces(at_value) == at_value
}

proof fn link_reads_back(so_far: PlainTag, pair: Pair, rest: [u8]) {
  require ends_detail(rest)
  claim finished(so_far, link(pair) + rest)
    == finished(PlainTag { ..so_far, links: so_far.links + [pair] }, rest)

  at_value = ['#'] + (name(pair.value) + rest)
  at_key = name(pair.key) + (['='] + at_value)
  name_reads_back(pair.key, ['='] + at_value)
  name_reads_back(pair.value, rest)
  prove grammar.after_spaces(link(pair) + rest) == at_key
  prove grammar.after(grammar.after_spaces(['='] + at_value), "=") == at_value
  prove grammar.after(grammar.after_spaces(at_value), "#") == name(pair.value) + rest
  prove grammar.detail(so_far, at_key)
    == (PlainTag { ..so_far, links: so_far.links + [pair] }, rest)
}

pub spec fn has_distinct_keys(pairs: [Pair]) -> Bool {
  every i in 0..pairs.size {
    every j in 0..i { pairs[j].key != pairs[i].key }
  }
}

proof fn attributes_read_back(so_far: PlainTag, pairs: [Pair], rest: [u8]) {
  require ends_detail(rest), so_far.attributes.is_empty(), has_distinct_keys(pairs)
  claim finished(so_far, pairs.flat_map(attribute) + rest)
    == finished(PlainTag { ..so_far, attributes: pairs }, rest)
  claim ends_detail(pairs.flat_map(attribute) + rest)
  decreases pairs.size

  if pairs.last() is some(last) {
    earlier = pairs[..pairs.size - 1]
    attributes_read_back(so_far, earlier, attribute(last) + rest)
    attribute_reads_back(PlainTag { ..so_far, attributes: earlier }, last, rest)
  }
}

proof fn links_read_back(so_far: PlainTag, pairs: [Pair], rest: [u8]) {
  require ends_detail(rest), so_far.links.is_empty()
  claim finished(so_far, pairs.flat_map(link) + rest)
    == finished(PlainTag { ..so_far, links: pairs }, rest)
  claim ends_detail(pairs.flat_map(link) + rest)
  decreases pairs.size

  if pairs.last() is some(last) {
    earlier = pairs[..pairs.size - 1]
    links_read_back(so_far, earlier, link(last) + rest)
    link_reads_back(PlainTag { ..so_far, links: earlier }, last, rest)
  }
}

pub spec fn opening(kind: TagKind) -> List<u8> {
  match kind {
    :open | :point => ['<']
    :pause => ['<', '-']
    :resume => ['<', '+']
    :close => ['<', '/']
  }
}

pub spec fn ending(kind: TagKind) -> List<u8> {
  if kind == :point { ['/', '>'] } else { ['>'] }
}

pub spec fn tag(given: PlainTag) -> List<u8> {
  opening(given.kind)
    + label(given.label)
    + identifier('#', given.id)
    + identifier('~', given.mark)
    + given.attributes.flat_map(attribute)
    + given.links.flat_map(link)
    + ending(given.kind)
}

// Only a span's first tag can have attributes and links, or both an id and a mark.
pub spec fn is_writable(given: PlainTag) -> Bool {
  has_distinct_keys(given.attributes)
    and (given.kind is :open | :point or (given.attributes.is_empty() and given.links.is_empty()))
    and (given.kind is :open | :point or given.id is none or given.mark is none)
}

pub proof fn tag_reads_back(given: PlainTag, rest: [u8]) {
  require is_writable(given)
  claim grammar.tag(tag(given) + rest) == (given, rest)

  // It isn't taken for text, or for a declaration.
  claim (tag(given) + rest).size > 1
    and (tag(given) + rest)[0] == '<'
    and (tag(given) + rest)[1] is not '<' | '!'

  kind: TagKind = if given.kind == :point { :open } else { given.kind }
  head = PlainTag { kind, label: given.label, id: given.id, mark: given.mark }
  at_ending = ending(given.kind) + rest
  at_links = given.links.flat_map(link) + at_ending
  at_attributes = given.attributes.flat_map(attribute) + at_links
  at_mark = identifier('~', given.mark) + at_attributes
  at_id = identifier('#', given.id) + at_mark
  at_label = label(given.label) + at_id
  links_read_back(PlainTag { ..head, attributes: given.attributes }, given.links, at_ending)
  attributes_read_back(head, given.attributes, at_links)
  identifier_reads_back('~', given.mark, at_attributes)
  identifier_reads_back('#', given.id, at_mark)
  label_reads_back(given.label, at_id)
  prove tag(given) + rest == opening(given.kind) + at_label
  prove grammar.opening(tag(given) + rest) == (kind, at_label)
  prove grammar.after_spaces(at_ending) == at_ending
  if kind == :open {
    prove finished(PlainTag { ..given, kind }, at_ending) == (given, rest)
  } else {
    prove at_attributes == at_ending
  }
}

// The syntax of the markup, as a slow and plain reader of bytes. Only claims use it, and it calls
// none of the code that it judges. Each function returns what it read and the input that's left.

import ../document { Link }
import ../tags { Label, Tag, TagKind }

// The plain types are the code's, with bytes for each text and a list for each map.
pub spec data PlainLabel { layer: List<u8>, name: List<u8> }

// An attribute's name and value, or a link's role and target.
pub spec data Pair { key: List<u8>, value: List<u8> }

pub spec data PlainTag {
  kind: TagKind,
  label: PlainLabel,
  id: List<u8>?,
  mark: List<u8>?,
  attributes: List<Pair> = [],
  links: List<Pair> = [],
}

pub spec fn PlainTag.of(tag: Tag) -> PlainTag {
  PlainTag {
    kind: tag.kind,
    label: PlainLabel.of(tag.label),
    id: plain_identifier(tag.id),
    mark: plain_identifier(tag.mark),
    attributes: plain_attributes(tag.attributes),
    links: plain_links(tag.links),
  }
}

pub spec fn PlainLabel.of(label: Label) -> PlainLabel {
  PlainLabel { layer: label.layer.bytes, name: label.name.bytes }
}

pub spec fn plain_identifier(identifier: Text?) -> List<u8>? {
  if identifier is some(given) { given.bytes } else { none }
}

pub spec fn plain_attributes(attributes: Map<Text, Text>) -> List<Pair> {
  attributes.entry_list().map(entry => Pair { key: entry.key.bytes, value: entry.value.bytes })
}

pub spec fn plain_links(links: [Link]) -> List<Pair> {
  links.map(link => Pair { key: link.role.bytes, value: link.target.bytes })
}

// Reads a tag such as `<speech:q#a~1 who="Ann" to=#b>`.
pub spec fn tag(input: [u8]) -> (PlainTag, List<u8>)? {
  claim if result is some((_, rest)) { rest.size < input.size }

  (kind, at_label) = try opening(input)
  (found_label, at_id) = try label(at_label)
  (id, at_mark) = try identifier(at_id, "#")
  (mark, rest) = try identifier(at_mark, "~")
  head = PlainTag { kind, label: found_label, id, mark }
  if kind == :open { return details(head, after_spaces(rest)) }
  if id is not none and mark is not none { return none }
  (head, try after(after_spaces(rest), ">"))
}

pub spec fn opening(input: [u8]) -> (TagKind, List<u8>)? {
  if after(input, "</") is some(rest) { return (:close, rest) }
  if after(input, "<-") is some(rest) { return (:pause, rest) }
  if after(input, "<+") is some(rest) { return (:resume, rest) }
  (:open, try after(input, "<"))
}

pub spec fn label(input: [u8]) -> (PlainLabel, List<u8>)? {
  (first, rest) = try name(input)
  at_second = after(rest, ":") else return (PlainLabel { layer: [], name: first }, rest)
  (second, left) = try name(at_second)
  (PlainLabel { layer: first, name: second }, left)
}

// Reads an id or a mark, if the input starts with its sign.
pub spec fn identifier(input: [u8], sign: [u8]) -> (List<u8>?, List<u8>)? {
  at_name = after(input, sign) else return (none, input)
  (given, rest) = try name(at_name)
  (given, rest)
}

// Reads the attributes and links of a span's first tag, and then the `>` or `/>` that ends it.
pub spec fn details(so_far: PlainTag, input: [u8]) -> (PlainTag, List<u8>)? {
  claim if result is some((_, rest)) { rest.size < input.size }
  decreases input.size

  if after(input, ">") is some(rest) { return (so_far, rest) }
  if after(input, "/>") is some(rest) { return (PlainTag { ..so_far, kind: :point }, rest) }
  (more, rest) = try detail(so_far, input)
  details(more, after_spaces(rest))
}

// Adds one attribute or link to a tag.
pub spec fn detail(so_far: PlainTag, input: [u8]) -> (PlainTag, List<u8>)? {
  claim if result is some((_, rest)) { rest.size < input.size }

  (key, at_sign) = try name(input)
  at_value = after_spaces(try after(after_spaces(at_sign), "="))
  if after(at_value, "#") is some(at_target) {
    (value, rest) = try name(at_target)
    return (PlainTag { ..so_far, links: so_far.links + [Pair { key, value }] }, rest)
  }

  (value, rest) = try quoted(at_value)
  if any earlier in so_far.attributes { earlier.key == key } { return none }
  (PlainTag { ..so_far, attributes: so_far.attributes + [Pair { key, value }] }, rest)
}

// Reads a declaration such as `<!nested verse>`, and returns its layer.
pub spec fn declaration(input: [u8], is_first_on_line: Bool) -> (List<u8>, List<u8>)? {
  claim if result is some((_, rest)) { rest.size < input.size }

  (keyword, after_keyword) = word(try after(input, "<!"))
  if keyword != "nested".bytes { return none }
  at_layer = after_spaces(after_keyword)
  (layer, at_end) = if at_layer.starts_with(">") { ([], at_layer) } else { try name(at_layer) }
  rest = try after(after_spaces(at_end), ">")
  (
    layer,
    if is_first_on_line { after(rest, "\n") else after(rest, "\r\n") else rest } else { rest },
  )
}

// Whether the input, which is the end of the markup, starts a line of it.
pub spec fn starts_line(markup: [u8], input: [u8]) -> Bool {
  input.size == without_bom(markup).size or markup.get(markup.size - input.size - 1) == '\n'
}

// Drops one byte order mark from the very start.
pub spec fn without_bom(markup: [u8]) -> List<u8> { after(markup, "\u{feff}") else markup }

pub spec fn name(input: [u8]) -> (List<u8>, List<u8>)? {
  claim if result is some((_, rest)) { rest.size < input.size }

  if input.starts_with(`"`) { return quoted(input) }
  (bare, rest) = word(input)
  if bare.is_empty() { none } else { (bare, rest) }
}

pub spec fn word(input: [u8]) -> (List<u8>, List<u8>) {
  end = word_end(input, 0)
  (input[..end], input[end..])
}

// Returns the first position, from `at` on, that can't be part of a bare name.
pub spec fn word_end(input: [u8], at: Int) -> Int {
  claim at <= result <= max(at, input.size)
  claim every i in at..result { is_bare_at(input, i) }
  claim not is_bare_at(input, result)
  decreases input.size - at

  if is_bare_at(input, at) { word_end(input, at + 1) } else { at }
}

pub spec fn is_bare_at(input: [u8], at: Int) -> Bool {
  0 <= at < input.size
    and is_name_byte(input[at])
    and not (utf8_whole(input, at) and needs_quotes(utf8_point(input, at)))
}

// The code points beyond ASCII that a bare name can't have.
pub spec fn needs_quotes(code: Int) -> Bool {
  code is 0x80..=0xa0 | 0xab | 0xbb | 0x2000..=0x200b | 0x2018..=0x201f
    or code is 0x2028 | 0x2029 | 0x202f | 0x205f | 0x3000 | 0xfeff
}

pub spec fn is_name_byte(byte: u8) -> Bool {
  byte is 'a'..='z' | 'A'..='Z' | '0'..='9' | '_' | '-' | '.' or byte > 127
}

pub spec fn after_spaces(input: [u8]) -> List<u8> {
  input[input.find_where(byte => byte is not ' ' | '\t' | '\r' | '\n') else input.size..]
}

// Reads up to a `stop` that stands alone, or else to the end. Two in a row stand for one.
pub spec fn unescaped(input: [u8], stop: u8) -> (List<u8>, List<u8>) {
  claim result.1.size <= input.size

  first = input.first() else return ([], [])
  if first == stop and input.get(1) != stop { return ([], input) }
  (text, rest) = unescaped(input[if first == stop { 2 } else { 1 }..], stop)
  ([first] + text, rest)
}

pub spec fn quoted(input: [u8]) -> (List<u8>, List<u8>)? {
  claim if result is some((_, rest)) { rest.size < input.size }

  (text, rest) = unescaped(try after(input, `"`), '"')
  (text, try after(rest, `"`))
}

// Returns what follows `prefix`, if the input starts with it.
pub spec fn after(input: [u8], prefix: [u8]) -> List<u8>? {
  if input.starts_with(prefix) { input[prefix.size..] } else { none }
}

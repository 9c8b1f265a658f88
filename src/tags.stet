// The syntax of the markup: reads and writes one tag, one declaration or one run of text.

part proofs/tags_escaping

import scan { Scanner }
import ./byte_order_mark { bom }
import ./document { Link, Span }
import ./problems { Finding }
import ./spec/grammar { PlainLabel, PlainTag }
import ./spec/spelling

pub type TagKind = open | pause | resume | close | point

// What a span is called. Only tags with the same label can belong to the same span.
pub data Label { layer: Text, name: Text }

pub fn Label.of(span: Span) -> Label { Label { layer: span.layer, name: span.name } }

// Says which span a tag belongs to. An id, as in `<q#a>`, is kept in the document. A mark, as in
// `<q~1>`, only pairs tags, so the writer can add one without changing the document.
pub type Identifier = id(Text) | mark(Text)

pub data Tag {
  kind: TagKind,
  label: Label,
  // Only a span's first tag can have both.
  id: Text? = none,
  mark: Text? = none,
  attributes: Map<Text, Text> = Map(),
  links: List<Link> = [],
}

// A message shows a tag as it's written.
pub Tag is Shown {
  fn text(self) -> Text {
    var markup = ""
    write_tag(edit markup, self)
    markup
  }
}

const spaces = ascii_set(" \t\r\n")

// Reads up to the next tag or the end, and appends the text that it stands for.
pub fn read_text(edit scanner: Scanner, edit text: Text) {
  spec whole = grammar.unescaped(old scanner.rest, '<')

  claim keeps_place(scanner, old scanner)
  claim scanner.remaining() <= old scanner.remaining()
  claim text == old text + whole.0 and scanner.rest == whole.1
  claim text.is_boundary(old text.size)

  proof plain_run_is_read_as_it_is(scanner.rest, '<')
  text.add(scanner.eat_until('<'))
  while scanner.eat("<<") {
    invariant scanner.rest.is_empty() or scanner.rest[0] == '<'
    invariant old text + whole.0 == text + grammar.unescaped(scanner.rest, '<').0
    invariant text.is_boundary(old text.size)
    invariant whole.1 == grammar.unescaped(scanner.rest, '<').1

    proof plain_run_is_read_as_it_is(scanner.rest, '<')
    text.push('<')
    text.add(scanner.eat_until('<'))
  }
}

pub fn write_text(edit markup: Text, text: Str) {
  claim markup == old markup + spelling.escaped(text, '<')

  proof replacing_escapes(text, '<')
  markup.add(text.replace("<", "<<"))
}

// Reads a declaration such as `<!nested verse>` and returns its layer, or returns none if what
// comes next isn't one. A declaration that has a line to itself leaves no blank line in the text.
pub fn read_declaration(edit scanner: Scanner) -> Text? fails Finding {
  proved require is_in_place(scanner)
  claim keeps_place(scanner, old scanner)
  claim if fails finding { problems.is_inside(finding, scanner.text) }
  claim scanner.remaining() <= old scanner.remaining()
  claim if succeeds and result is not none { scanner.remaining() < old scanner.remaining() }
  claim if not (old scanner.rest).starts_with("<!") {
    succeeds and result is none and scanner.rest == old scanner.rest
  } else if grammar.declaration(
    old scanner.rest,
    grammar.starts_line(old scanner.text, old scanner.rest),
  ) is some((plain, rest)) {
    succeeds and result is some(layer) and layer == plain and scanner.rest == rest
  } else {
    fails
  }

  at = scanner.offset()
  if not scanner.eat("<!") { return none }
  if read_word(edit scanner) != "nested" {
    form = "`<!nested LAYER>`"
    if scanner.peek() is some(next) and is_lookalike(next) { fail expected(scanner, form) }
    fail Finding { kind: :syntax, message: "expected {form}", at }
  }

  skip_spaces(edit scanner)
  layer = if scanner.peek() == '>' { "" } else { read_name(edit scanner, "a layer's name") }
  skip_spaces(edit scanner)
  if not scanner.eat(">") { fail expected(scanner, "`>` to end the declaration") }

  start = if scanner.text.starts_with(bom) { bom.size } else { 0 }
  starts_line = at == start or scanner.text.get(at - 1) == '\n'
  if starts_line { _ = scanner.eat("\n") or scanner.eat("\r\n") }
  layer
}

// The markup has to be at the start of a line.
pub fn write_declaration(edit markup: Text, layer: Str) {
  claim markup == old markup + spelling.declaration(layer)

  if layer.is_empty() {
    markup.add("<!nested>\n")
  } else {
    write_name(edit markup, "<!nested ", layer, ">\n")
  }
}

pub fn read_tag(edit scanner: Scanner) -> Tag fails Finding {
  proved require is_in_place(scanner)
  claim keeps_place(scanner, old scanner)
  claim if fails finding { problems.is_inside(finding, scanner.text) }
  claim if succeeds { scanner.remaining() < old scanner.remaining() }
  claim if grammar.tag(old scanner.rest) is some((plain, rest)) {
    succeeds and PlainTag.of(result) == plain and scanner.rest == rest
  } else {
    fails
  }

  kind: TagKind = if scanner.eat("</") {
    :close
  } else if scanner.eat("<-") {
    :pause
  } else if scanner.eat("<+") {
    :resume
  } else if scanner.eat("<") {
    :open
  } else {
    fail expected(scanner, "a tag")
  }

  label = read_label(edit scanner)
  id = read_identifier(edit scanner, "#", "an id after `#`")
  mark = if kind == :open or id is none {
    read_identifier(edit scanner, "~", "a mark after `~`")
  } else {
    none
  }

  var tag = Tag { kind, label, id, mark }
  skip_spaces(edit scanner)
  if kind == :open {
    while scanner.peek() is some(next) and (next == '"' or is_name_char(next)) {
      invariant tag.kind == :open
      invariant grammar.details(PlainTag.of(tag), scanner.rest) == grammar.tag(old scanner.rest)
      decreases scanner.remaining()

      read_attribute_or_link(edit scanner, edit tag)
      skip_spaces(edit scanner)
    }

    if scanner.eat("/") { tag.kind = :point }
  }

  if not scanner.eat(">") { fail expected(scanner, "`>` to end the tag") }
  tag
}

fn read_label(edit scanner: Scanner) -> Label fails Finding {
  proved require is_in_place(scanner)
  claim keeps_place(scanner, old scanner)
  claim if fails finding { problems.is_inside(finding, scanner.text) }
  claim if grammar.label(old scanner.rest) is some((plain, rest)) {
    succeeds and PlainLabel.of(result) == plain and scanner.rest == rest
  } else {
    fails
  }

  first = read_name(edit scanner, "a tag's name (in text, write `<` as `<<`)")
  if not scanner.eat(":") { return Label { layer: "", name: first } }
  Label { layer: first, name: read_name(edit scanner, "a name after the layer") }
}

// Reads an id or a mark, or returns none if its sign doesn't come next.
fn read_identifier(edit scanner: Scanner, sign: Str, what: Str) -> Text? fails Finding {
  proved require is_in_place(scanner)
  claim keeps_place(scanner, old scanner)
  claim if fails finding { problems.is_inside(finding, scanner.text) }
  claim if grammar.identifier(old scanner.rest, sign) is some((plain, rest)) {
    succeeds and grammar.plain_identifier(result) == plain and scanner.rest == rest
  } else {
    fails
  }

  if scanner.eat(sign) { read_name(edit scanner, what) } else { none }
}

fn read_attribute_or_link(edit scanner: Scanner, edit tag: Tag) fails Finding {
  proved require is_in_place(scanner)
  claim keeps_place(scanner, old scanner)
  claim if fails finding { problems.is_inside(finding, scanner.text) }
  claim if succeeds { scanner.remaining() < old scanner.remaining() }
  claim if grammar.detail(PlainTag.of(old tag), old scanner.rest) is some((plain, rest)) {
    succeeds and PlainTag.of(tag) == plain and scanner.rest == rest
  } else {
    fails
  }

  at = scanner.offset()
  name = read_name(edit scanner, "an attribute's name")
  skip_spaces(edit scanner)
  if not scanner.eat("=") { fail expected(scanner, "`=` after the attribute's name") }
  skip_spaces(edit scanner)
  if scanner.eat("#") {
    tag.links.push(Link { role: name, target: read_name(edit scanner, "an id after `#`") })
    return
  }

  // A bare value is refused, since one in curly quotes would silently keep them.
  value = read_quoted(edit scanner) else fail expected(scanner, "a value in double quotes")
  if tag.attributes.has(name) {
    fail Finding { kind: :repeated_attribute, message: "the attribute {name} is given twice", at }
  }

  tag.attributes.put(name, value)
}

// Reads a bare or a quoted name. `what` describes it, in case there is none.
fn read_name(edit scanner: Scanner, what: Str) -> Text fails Finding {
  proved require is_in_place(scanner)
  claim keeps_place(scanner, old scanner)
  claim if fails finding { problems.is_inside(finding, scanner.text) }
  claim if succeeds { scanner.remaining() < old scanner.remaining() }
  claim if grammar.name(old scanner.rest) is some((plain, rest)) {
    succeeds and result == plain and scanner.rest == rest
  } else {
    fails
  }

  if read_quoted(edit scanner) is some(name) { return name }
  bare = read_word(edit scanner)
  if bare.is_empty() { fail expected(scanner, what) }
  bare
}

// Returns none if no quote comes next.
fn read_quoted(edit scanner: Scanner) -> Text? fails Finding {
  proved require is_in_place(scanner)
  claim keeps_place(scanner, old scanner)
  claim if fails finding { problems.is_inside(finding, scanner.text) }
  claim scanner.remaining() <= old scanner.remaining()
  claim if succeeds and result is not none { scanner.remaining() < old scanner.remaining() }
  claim if not (old scanner.rest).starts_with(`"`) {
    succeeds and result is none and scanner.rest == old scanner.rest
  } else if grammar.quoted(old scanner.rest) is some((plain, rest)) {
    succeeds and result is some(text) and text == plain and scanner.rest == rest
  } else {
    fails
  }

  at = scanner.offset()
  if not scanner.eat(`"`) { return none }
  spec inside = scanner.rest
  proof plain_run_is_read_as_it_is(scanner.rest, '"')
  var text = ""
  text.add(scanner.eat_until('"'))
  while scanner.eat(`""`) {
    invariant scanner.rest.is_empty() or scanner.rest[0] == '"'
    invariant has_unescaped(inside, '"', text, scanner.rest)

    proof plain_run_is_read_as_it_is(scanner.rest, '"')
    text.push('"')
    text.add(scanner.eat_until('"'))
  }

  if not scanner.eat(`"`) {
    fail Finding { kind: :syntax, message: "this quote is never closed", at }
  }

  text
}

inline fn read_word(edit scanner: Scanner) -> Str {
  claim keeps_place(scanner, old scanner)
  claim grammar.word(old scanner.rest) == (result.bytes, scanner.rest.bytes)

  word = scanner.eat_chars_while(is_name_char)
  prove every at in 0..word.size { grammar.is_bare_at(old scanner.rest, at) }
  word
}

inline fn skip_spaces(edit scanner: Scanner) {
  claim keeps_place(scanner, old scanner)
  claim scanner.rest == grammar.after_spaces(old scanner.rest)

  scanner.skip_while(spaces)
}

fn is_name_char(c: Char) -> Bool {
  c is 'a'..='z' | 'A'..='Z' | '0'..='9' | '_' | '-' | '.' or (Int(c) > 127 and not is_lookalike(c))
}

// Whether a character is one of the quotes, spaces and unseen ones that a word processor slips in.
// A bare name that took one wouldn't be the name that its author sees.
fn is_lookalike(c: Char) -> Bool {
  Int(c) is 0x80..=0xa0 | 0xab | 0xbb | 0x2000..=0x200b | 0x2018..=0x201f
    or Int(c) is 0x2028 | 0x2029 | 0x202f | 0x205f | 0x3000 | 0xfeff
}

fn expected(scanner: Scanner, what: Str) -> Finding {
  var message = "expected {what}"
  if scanner.peek() is some(next) and is_lookalike(next) {
    code = Int(next).hex(4).upper_ascii()
    message.add(", but found U+{code}, which a tag can only have inside straight quotes")
  }

  Finding { kind: :syntax, message, at: scanner.offset() }
}

pub fn write_tag(edit markup: Text, tag: Tag) {
  claim markup == old markup + spelling.tag(PlainTag.of(tag))

  markup.add(match tag.kind {
    :open | :point => "<"
    :pause => "<-"
    :resume => "<+"
    :close => "</"
  })

  if not tag.label.layer.is_empty() { write_name(edit markup, "", tag.label.layer, ":") }
  write_name(edit markup, "", tag.label.name, "")
  if tag.id is some(id) { write_name(edit markup, "#", id, "") }
  if tag.mark is some(mark) { write_name(edit markup, "~", mark, "") }

  spec plain = PlainTag.of(tag)
  spec head = markup
  prove head
    == old markup
      + spelling.opening(plain.kind)
      + spelling.label(plain.label)
      + spelling.identifier('#', plain.id)
      + spelling.identifier('~', plain.mark)
  for name, value in tag.attributes {
    invariant markup
      == head
        + plain.attributes[..plain.attributes.size - _rest.size()].flat_map(spelling.attribute)

    write_name(edit markup, " ", name, "=")
    write_quoted(edit markup, value)
  }

  spec with_attributes = markup
  for done, link in tag.links {
    invariant markup == with_attributes + plain.links[..done].flat_map(spelling.link)

    write_name(edit markup, " ", link.role, "=")
    write_name(edit markup, "#", link.target, "")
  }

  markup.add(if tag.kind == :point { "/>" } else { ">" })
}

fn write_name(edit markup: Text, before: Str, name: Str, after: Str) {
  claim markup == old markup + before + spelling.name(name) + after

  markup.add(before)
  if can_be_bare(name) { markup.add(name) } else { write_quoted(edit markup, name) }
  markup.add(after)
}

// A leading hyphen would make an opening tag read as a pause.
fn can_be_bare(name: Str) -> Bool {
  claim result == (name.size > 0 and name[0] != '-' and spelling.is_word(name))

  not name.is_empty() and not name.starts_with("-") and name.chars.all(is_name_char)
}

fn write_quoted(edit markup: Text, text: Str) {
  claim markup == old markup + spelling.quoted(text)

  proof replacing_escapes(text, '"')
  markup.push('"')
  markup.add(text.replace(`"`, `""`))
  markup.push('"')
}

// Whether what the scanner has left is the end of its text, so that its offset is a place there.
pub spec fn is_in_place(scanner: Scanner) -> Bool {
  scanner.text.bytes[scanner.offset()..] == scanner.rest.bytes
}

pub spec fn keeps_place(after: Scanner, before: Scanner) -> Bool {
  after.text == before.text and if is_in_place(before) { is_in_place(after) }
}

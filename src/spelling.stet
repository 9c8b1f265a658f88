// The bytes that are written for each part of the markup, and the proofs that the grammar reads
// them back. Only claims use these.

import ./grammar

pub spec fn escaped(text: [u8], stop: u8) -> List<u8> {
  first = text.first() else return []
  (if first == stop { [stop, stop] } else { [first] }) + escaped(text[1..], stop)
}

// Whether the input ends a run of escaped text.
pub spec fn ends_text(input: [u8], stop: u8) -> Bool {
  input.is_empty() or (input[0] == stop and input.get(1) != stop)
}

pub proof fn text_reads_back(text: [u8], stop: u8, rest: [u8]) {
  require ends_text(rest, stop)
  claim grammar.unescaped(escaped(text, stop) + rest, stop) == (text, rest)

  if text.size > 0 { text_reads_back(text[1..], stop, rest) }
}

pub spec fn quoted(text: [u8]) -> List<u8> { ['"'] + escaped(text, '"') + ['"'] }

pub proof fn quoted_reads_back(text: [u8], rest: [u8]) {
  require rest.first() != '"'
  claim grammar.quoted(quoted(text) + rest) == (text, rest)

  text_reads_back(text, '"', ['"'] + rest)
}

pub spec fn is_word(text: [u8]) -> Bool {
  every byte in text { grammar.is_name_byte(byte) }
}

pub proof fn word_reads_back(text: [u8], rest: [u8]) {
  require is_word(text), rest.is_empty() or not grammar.is_name_byte(rest[0])
  claim grammar.word(text + rest) == (text, rest)
}

// The bytes that are written for each part of the markup, and the proofs that the grammar reads
// them back. Only claims use these.

import ./grammar

pub spec fn escaped(text: [u8], stop: u8) -> List<u8> {
  first = text.first() else return []
  (if first == stop { [stop, stop] } else { [first] }) + escaped(text[1..], stop)
}

// Whether the input ends a run of escaped text.
pub spec fn ends_text(input: [u8], stop: u8) -> Bool {
  input.is_empty() or (input[0] == stop and input.get(1) != stop)
}

pub proof fn text_reads_back(text: [u8], stop: u8, rest: [u8]) {
  require ends_text(rest, stop)
  claim grammar.unescaped(escaped(text, stop) + rest, stop) == (text, rest)

  if text.size > 0 { text_reads_back(text[1..], stop, rest) }
}

pub spec fn quoted(text: [u8]) -> List<u8> { ['"'] + escaped(text, '"') + ['"'] }

pub proof fn quoted_reads_back(text: [u8], rest: [u8]) {
  require rest.first() != '"'
  claim grammar.quoted(quoted(text) + rest) == (text, rest)

  text_reads_back(text, '"', ['"'] + rest)
}

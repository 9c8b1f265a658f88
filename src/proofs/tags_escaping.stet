// Why the readers and writers, which take a run of bytes at a time, agree with the plain ones.

part of tags

// Whether reading the text from `start` gives `done`, and then whatever reading from `rest` gives.
spec fn has_unescaped(start: [u8], stop: u8, done: [u8], rest: [u8]) -> Bool {
  (text, left) = grammar.unescaped(rest, stop)
  grammar.unescaped(start, stop) == (done + text, left)
}

proof fn plain_run_is_read_as_it_is(input: [u8], stop: u8) {
  spec end = input.find_or_end(stop)

  claim has_unescaped(input, stop, input[..end], input[end..])

  if end > 0 { plain_run_is_read_as_it_is(input[1..], stop) }
}

proof fn replacing_escapes(text: [u8], stop: u8) {
  claim text.replace([stop], [stop, stop]) == spelling.escaped(text, stop)
  decreases text.size

  if text.find_bytes([stop]) is some(at) { replacing_escapes(text[at + 1..], stop) }
}

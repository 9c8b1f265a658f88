// Why the readers and writers, which take a run of bytes at a time, agree with the plain ones.

part of tags

// Whether reading the text from `start` gives `done`, and then whatever reading from `rest` gives.
spec fn has_unescaped(start: [u8], stop: u8, done: [u8], rest: [u8]) -> Bool {
  (text, left) = grammar.unescaped(rest, stop)
  grammar.unescaped(start, stop) == (done + text, left)
}

proof fn plain_run_is_read_as_it_is(input: [u8], stop: u8) {
  spec end = input.find_or_end(stop)

  claim has_unescaped(input, stop, input[..end], input[end..])

  if end > 0 { plain_run_is_read_as_it_is(input[1..], stop) }
}

proof fn plain_run_is_written_as_it_is(text: [u8], stop: u8, end: Int) {
  require 0 <= end <= text.size, every i in 0..end { text[i] != stop }
  claim spelling.escaped(text, stop) == text[..end] + spelling.escaped(text[end..], stop)

  if end > 0 { plain_run_is_written_as_it_is(text[1..], stop, end - 1) }
}

proof fn replacing_escapes(text: [u8], stop: u8) {
  claim text.replace([stop], [stop, stop]) == spelling.escaped(text, stop)
  decreases text.size

  if text.find_bytes([stop]) is some(at) {
    plain_run_is_written_as_it_is(text, stop, at)
    replacing_escapes(text[at + 1..], stop)
  } else {
    plain_run_is_written_as_it_is(text, stop, text.size)
  }
}

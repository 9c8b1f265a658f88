// The syntax of the markup, as a slow and plain reader of bytes. Only claims use it, and it calls
// none of the code that it judges. Each function returns what it read and the input that's left.

// Reads up to a `stop` that stands alone, or else to the end. Two in a row stand for one.
pub spec fn unescaped(input: [u8], stop: u8) -> (List<u8>, List<u8>) {
  claim result.1.size <= input.size

  first = input.first() else return ([], [])
  if first == stop and input.get(1) != stop { return ([], input) }
  (text, rest) = unescaped(input[if first == stop { 2 } else { 1 }..], stop)
  ([first] + text, rest)
}

pub spec fn quoted(input: [u8]) -> (List<u8>, List<u8>)? {
  claim if result is some((_, rest)) { rest.size < input.size }

  (text, rest) = unescaped(try after(input, `"`), '"')
  (text, try after(rest, `"`))
}

// Returns what follows `word`, if the input starts with it.
pub spec fn after(input: [u8], word: [u8]) -> List<u8>? {
  if input.starts_with(word) { input[word.size..] } else { none }
}

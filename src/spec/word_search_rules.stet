// What a search for whole words has to find. Only claims use these, so they're written to be
// obvious and not fast, and they call none of the code that they judge.

import unicode
import ../document { Edit }

// ## Which occurrences count

pub spec fn counts(text: Str, phrase: Str, start: Int, end: Int) -> Bool {
  is_occurrence(text, trimmed(squeezed(phrase, 0, phrase.size)), start, end)
    and not has_word_before(text, start)
    and not has_word_after(text, end)
}

pub spec fn is_occurrence(text: Str, wanted: [Char], start: Int, end: Int) -> Bool {
  wanted.size > 0
    and text.is_boundary(start)
    and text.is_boundary(end)
    and squeezed(text, start, end) == wanted
}

// The characters from `start` up to `end`, with one space for each run of white space.
pub spec fn squeezed(text: Str, start: Int, end: Int) -> [Char] {
  decreases end - start

  if end <= start or end <= 0 or end > text.size { return [] }
  before = squeezed(text, start, end - 1)
  (char, _) = text.bytes.decode_char(end - 1) else return before
  if not char.is_space() { return before + [char] }
  if before.last() == ' ' { before } else { before + [' '] }
}

// Squeezed characters, without the space at either end.
pub spec fn trimmed(chars: [Char]) -> [Char] {
  rest = if chars.first() == ' ' { chars[1..] } else { chars }
  if rest.last() == ' ' { rest[..rest.size - 1] } else { rest }
}

pub spec fn has_word_before(text: Str, offset: Int) -> Bool {
  any at in 0..text.size {
    text.bytes.decode_char(at) is some((char, size)) and at + size == offset and is_of_word(char)
  }
}

pub spec fn has_word_after(text: Str, offset: Int) -> Bool {
  0 <= offset < text.size and text.bytes.decode_char(offset) is some((char, _)) and is_of_word(char)
}

pub spec fn is_of_word(char: Char) -> Bool {
  unicode.category(char).label.get(0) is some('L' | 'M' | 'N')
}

// ## Which are replaced

// Whether the edits replace occurrences that count, from left to right and without overlaps.
pub spec fn replace_only(edits: [Edit], text: Str, phrase: Str, new_text: Str) -> Bool {
  every i, change in edits {
    counts(text, phrase, change.start, change.end)
      and change.text == new_text
      and every j in 0..i { edits[j].end <= change.start }
  }
}

// Whether each occurrence that counts is replaced, or starts inside an earlier one that is.
pub spec fn miss_none(edits: [Edit], text: Str, phrase: Str) -> Bool {
  every start in 0..text.size {
    every end in 0..=text.size {
      if counts(text, phrase, start, end) { is_dealt_with(edits, start, end) }
    }
  }
}

pub spec fn is_dealt_with(edits: [Edit], start: Int, end: Int) -> Bool {
  any change in edits {
    (change.start == start and change.end == end) or change.start < start < change.end
  }
}

pub spec fn is_inside_word(text: Str, offset: Int) -> Bool {
  has_word_before(text, offset) and has_word_after(text, offset)
}

// Why the matches among the squeezed characters are just the occurrences in the text.

part of word_search

spec fn is_squeezed(text: Str, chars: [Char], offsets: [Size]) -> Bool {
  chars == squeezed(text, 0, text.size)
    and offsets.size == chars.size + 1
    and offsets[chars.size] == text.size
    and (every index in 0..chars.size { adds_char(text, offsets[index], index) })
    and every index, offset in offsets {
      every earlier in 0..index { offsets[earlier] < offset }
    }
}

// Whether the squeezed character with this index comes from the offset.
spec fn adds_char(text: Str, offset: Int, index: Int) -> Bool {
  0 <= offset < text.size
    and text.is_boundary(offset)
    and squeezed(text, 0, offset).size == index
    and squeezed(text, 0, offset + 1).size == index + 1
}

spec fn has_no_outer_space(chars: [Char]) -> Bool { chars.first() != ' ' and chars.last() != ' ' }

proof fn char_starts_at(text: Str, offset: Int) {
  require offset < text.size, text.is_boundary(offset)
  claim text.bytes.decode_char(offset) is not none

  utf8_chars_cut(text, offset)
  utf8_rest(text.bytes[offset..])
}

proof fn spaces_are_single(text: Str, end: Int) {
  spec chars = squeezed(text, 0, end)
  claim every at in 1..chars.size { chars[at - 1] != ' ' or chars[at] != ' ' }

  decreases end

  if end > 0 { spaces_are_single(text, end - 1) }
}

proof fn squeezed_grows(text: Str, start: Int, middle: Int, end: Int) {
  require 0 <= start <= middle <= end <= text.size
  claim squeezed(text, start, middle).is_prefix_of(squeezed(text, start, end))
  decreases end

  if middle < end { squeezed_grows(text, start, middle, end - 1) }
}

// What comes before a character that isn't white space doesn't change how the rest is squeezed.
proof fn squeezed_splits(text: Str, start: Int, end: Int) {
  require 0 <= start < end <= text.size
  require text.bytes.decode_char(start) is some((char, _)) and not char.is_space()
  claim squeezed(text, start, end).size > 0
  claim squeezed(text, 0, end) == squeezed(text, 0, start) + squeezed(text, start, end)
  decreases end

  if start + 1 < end { squeezed_splits(text, start, end - 1) }
}

proof fn match_is_occurrence(
  text: Str,
  chars: [Char],
  offsets: [Size],
  wanted: [Char],
  index: Size,
) {
  require is_squeezed(text, chars, offsets), wanted.size > 0, has_no_outer_space(wanted)
  require ends_with(chars, index + wanted.size, wanted, wanted.size)

  spec start = offsets[index]
  spec end = offsets[index + wanted.size]

  claim word_search_rules.is_occurrence(text, wanted, start, end)

  squeezed_splits(text, start, end)
  squeezed_grows(text, 0, end, text.size)
}

// A squeezed character comes from only one offset.
proof fn offset_is_listed(text: Str, chars: [Char], offsets: [Size], offset: Int) {
  require is_squeezed(text, chars, offsets), 0 <= offset <= text.size, text.is_boundary(offset)

  spec index = squeezed(text, 0, offset).size

  require offset == text.size or adds_char(text, offset, index)

  claim offsets.get(index) == offset

  if offset < text.size {
    squeezed_grows(text, 0, offset + 1, text.size)
    prove adds_char(text, offsets[index], index)
    if offset < offsets[index] { squeezed_grows(text, 0, offset + 1, offsets[index]) }

    // Nor can the listed offset be the earlier one.
    if offsets[index] < offset { squeezed_grows(text, 0, offsets[index] + 1, offset) }
  }
}

proof fn occurrence_is_match(
  text: Str,
  chars: [Char],
  offsets: [Size],
  wanted: [Char],
  start: Int,
  end: Int,
) {
  require is_squeezed(text, chars, offsets), has_no_outer_space(wanted)
  require word_search_rules.is_occurrence(text, wanted, start, end)

  spec index = squeezed(text, 0, start).size

  claim ends_with(chars, index + wanted.size, wanted, wanted.size)
  claim offsets[index] == start and offsets[index + wanted.size] == end

  squeezed_splits(text, start, end)
  squeezed_grows(text, 0, end, text.size)
  offset_is_listed(text, chars, offsets, start)
  prove squeezed(text, 0, end).last() == wanted.last()
  if end < text.size { char_starts_at(text, end) }

  // The occurrence doesn't end in white space, so what follows it starts a new squeezed character.
  offset_is_listed(text, chars, offsets, end)
}

// Finds a phrase where it stands as whole words, however those are spaced.

part proofs/word_search_squeezing

import unicode
import ./document { Edit }
import ./matching { ends_with, mark_starts }
import ./spec/edit_rules
import ./spec/word_search_rules { squeezed }

// Returns an edit for each occurrence that counts, from left to right and without overlaps.
pub fn edits_to_replace_words(text: Str, phrase: Str, new_text: Str) -> List<Edit> {
  claim edit_rules.can_be_made(result, text)
  claim word_search_rules.replace_only(result, text, phrase, new_text)
  claim word_search_rules.miss_none(result, text, phrase)

  var edits = List<Edit>(), done = 0
  wanted = wanted_by(phrase)
  if wanted.is_empty() { return edits }

  (chars, offsets) = squeeze(text)
  for index, is_start in mark_starts(chars, wanted) {
    invariant every change in edits { change.start < offsets[index] and change.end <= done }
    invariant done == (edits.last()?.end else 0)
    invariant every first in 0..index {
      if ends_with(chars, first + wanted.size, wanted, wanted.size)
          and word_search_rules.counts(text, phrase, offsets[first], offsets[first + wanted.size]) {
        word_search_rules.is_dealt_with(edits, offsets[first], offsets[first + wanted.size])
      }
    }

    if not is_start { continue }

    proof match_is_occurrence(text, chars, offsets, wanted, index)
    (start, end) = (offsets[index], offsets[index + wanted.size])
    if start >= done and stands_alone(text, start, end) {
      edits.push(Edit { start, end, text: new_text })
      done = end
    }
  }

  prove every start in 0..text.size {
    every end in 0..=text.size {
      if word_search_rules.counts(text, phrase, start, end) {
        word_search_rules.is_dealt_with(edits, start, end)
      }
    }
  } by {
    occurrence_is_match(text, chars, offsets, wanted, start, end)
  }

  edits
}

// Returns the phrase's squeezed characters, without a space at either end.
fn wanted_by(phrase: Str) -> List<Char> {
  claim result == word_search_rules.trimmed(squeezed(phrase, 0, phrase.size))
  claim has_no_outer_space(result)

  var chars = squeeze(phrase).0
  proof spaces_are_single(phrase, phrase.size)
  if chars.first() == ' ' { chars.remove(0) }
  if chars.last() == ' ' { _ = chars.pop() }
  chars
}

// Returns the characters, with one space for each run of white space, and the offsets around them.
fn squeeze(text: Str) -> (List<Char>, List<Size>) {
  claim is_squeezed(text, result.0, result.1)

  var chars = List<Char>(), offsets = List<Size>()
  for at in 0..text.size {
    invariant chars == squeezed(text, 0, at) and offsets.size == chars.size

    (char, _) = text.bytes.decode_char(at) else continue
    if char.is_space() and chars.last() == ' ' { continue }
    chars.push(if char.is_space() { ' ' } else { char })
    offsets.push(at)
  }

  offsets.push(text.size)
  (chars, offsets)
}

fn stands_alone(text: Str, start: Size, end: Size) -> Bool {
  proved require text.is_boundary(start), text.is_boundary(end)
  claim result
    == not (word_search_rules.has_word_before(text, start)
      or word_search_rules.has_word_after(text, end))

  // The rules decode a character by another call, which gives the same one.
  prove every at in 0..text.size {
    if text.bytes.decode_char(at) is some((char, _)) { Int(char) == utf8_point(text, at) }
  }

  var before = text[..start], after = text[end..]
  not is_of_word(before.next_back()) and not is_of_word(after.next_char())
}

// Returns whether there's a character, and it's a letter, a mark or a number.
fn is_of_word(char: Char?) -> Bool {
  claim result == (char is some(found) and word_search_rules.is_of_word(found))

  match unicode.category(char else return false) {
    :uppercase_letter | :lowercase_letter | :titlecase_letter => true
    :modifier_letter | :other_letter => true
    :nonspacing_mark | :spacing_mark | :enclosing_mark => true
    :decimal_number | :letter_number | :other_number => true
    else => false
  }
}

// Finds a phrase where it stands as whole words, however those are spaced.

import unicode
import ./edits { Edit }
import ./matching { mark_starts }

// Returns an edit for each occurrence that counts, from left to right and without overlaps.
pub fn replacing(text: Str, phrase: Str, new_text: Str) -> List<Edit> {
  var edits = List<Edit>(), done = 0
  wanted = wanted_by(phrase)
  if wanted.is_empty() { return edits }

  (chars, offsets) = squeeze(text)
  for index, is_start in mark_starts(chars, wanted) {
    if not is_start { continue }

    (start, end) = (offsets[index], offsets[index + wanted.size])
    if start >= done and stands_alone(text, start, end) {
      edits.push(Edit { start, end, text: new_text })
      done = end
    }
  }

  edits
}

// Returns the phrase's squeezed characters, without a space at either end.
fn wanted_by(phrase: Str) -> List<Char> {
  var chars = squeeze(phrase).0
  if chars.first() == ' ' { chars.remove(0) }
  if chars.last() == ' ' { _ = chars.pop() }
  chars
}

// Returns the characters, with one space for each run of white space, and the offsets around them.
fn squeeze(text: Str) -> (List<Char>, List<Size>) {
  var chars = List<Char>(), offsets = List<Size>()
  for at in 0..text.size {
    (char, _) = text.bytes.decode_char(at) else continue
    if char.is_space() and chars.last() == ' ' { continue }
    chars.push(if char.is_space() { ' ' } else { char })
    offsets.push(at)
  }

  offsets.push(text.size)
  (chars, offsets)
}

fn stands_alone(text: Str, start: Size, end: Size) -> Bool {
  var before = text[..start], after = text[end..]
  not is_of_word(before.next_back()) and not is_of_word(after.next_char())
}

// Returns whether there's a character, and it's a letter, a mark or a number.
fn is_of_word(char: Char?) -> Bool {
  match unicode.category(char else return false) {
    :uppercase_letter | :lowercase_letter | :titlecase_letter => true
    :modifier_letter | :other_letter => true
    :nonspacing_mark | :spacing_mark | :enclosing_mark => true
    :decimal_number | :letter_number | :other_number => true
    else => false
  }
}

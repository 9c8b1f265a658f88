// Compares the search for whole words with a slow model, which tries the phrase at each character.

import spanmark { Document, Edit, edits_to_replace_words }
import unicode

fn is_of_word(char: Char?) -> Bool {
  char is some(found) and "LMN".has(unicode.category(found).label[0])
}

// Returns where the words end, if they start at `start` and have white space between them.
fn end_of(words: [Str], chars: [Char], start: Int) -> Int? {
  var at = start
  for index, word in words {
    if index > 0 {
      gap = chars[at..].find_where(char => not char.is_space()) else 0
      if gap == 0 { return none }
      at += gap
    }

    for char in word.chars {
      if chars.get(at) != char { return none }
      at += 1
    }
  }

  if words.is_empty() { none } else { at }
}

fn offset_of(chars: [Char], index: Int) -> Int { chars[..index].sum(char => char.utf8_size()) }

fn model(text: Str, phrase: Str) -> List<Edit> {
  chars = text.char_list()
  var edits = List<Edit>(), done = 0
  for start in 0..chars.size {
    end = end_of(unicode.words(phrase), chars, start) else continue
    if start >= done and not is_of_word(chars.get(start - 1)) and not is_of_word(chars.get(end)) {
      edits.push(Edit { start: offset_of(chars, start), end: offset_of(chars, end), text: "P1" })
      done = end
    }
  }

  edits
}

fn expect_same_as_model(text: Str, phrase: Str) {
  expect edits_to_replace_words(Document { text }, phrase, "P1") == model(text, phrase)
}

// Every text of up to `count` characters that are a letter, a dash or white space.
fn small_texts(count: Int) -> List<Text> {
  var texts: List<Text> = [""]
  if count == 0 { return texts }
  for rest in small_texts(count - 1) {
    for first in ["a", "—", " ", "\u{a0}"] { texts.push(first + rest) }
  }

  texts
}

test "any small phrase is found in any small text as in the model" {
  set_time_limit(120s)
  phrase = each(small_texts(3))
  for text in small_texts(5) { expect_same_as_model(text, phrase) }
}

table Symbol | spelling: Str {
  letter     | "a"
  accented   | "é"
  mark       | "\u{308}"
  digit      | "𝟐"
  dash       | "-"
  emoji      | "😀"
  space      | " "
  line_break | "\r\n"
  wide_space | "\u{3000}"
}

type Symbols = List<Symbol> where it.size <= 6
type Stretches = List<Symbols> where it.size <= 8

fn spelled(symbols: [Symbol]) -> Text { symbols.map(symbol => symbol.spelling).join("") }

test "a phrase that repeats is found among its own parts as in the model" (
  part: Symbols,
  stretches: Stretches,
) {
  text = stretches.map(other => spelled(part).repeat(other.size) + spelled(other)).join("")
  expect_same_as_model(text, spelled(part).repeat(each(1..=3)))
}

test "any phrase is found in any text as in the model" (before: Text, phrase: Text, after: Text) {
  expect_same_as_model(before + phrase + each("", " ") + phrase + after, phrase)
}

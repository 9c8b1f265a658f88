// Finds a phrase byte for byte, even inside a longer word.

import ./document { Edit }
import ./spec/edit_rules
import ./spec/exact_search_rules

// Returns an edit for each occurrence of the phrase, from left to right and without overlaps.
pub fn edits_to_replace(text: Str, phrase: Str, new_text: Str) -> List<Edit> {
  claim edit_rules.can_be_made(result, text)
  claim exact_search_rules.replace_only(result, text, phrase, new_text)
  claim if phrase.is_empty() {
    result.is_empty()
  } else {
    exact_search_rules.miss_none(result, text, phrase, text.size)
  }

  var edits = List<Edit>(), done = 0
  if phrase.is_empty() { return edits }
  while text.bytes[done..].find_bytes(phrase) is some(skipped) {
    invariant every change in edits { change.end <= done }
    invariant exact_search_rules.miss_none(edits, text, phrase, done)
    decreases text.size - done

    start = done + skipped
    done = start + phrase.size
    proof utf8_match(text, phrase, start)
    edits.push(Edit { start, end: done, text: new_text })
  }

  edits
}

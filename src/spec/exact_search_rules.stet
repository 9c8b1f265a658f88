// What the exact search has to find. Only claims use these, so they're written to be obvious and
// not fast, and they call none of the code that they judge.

import ../document { Edit }
import ./edit_rules

// Whether the edits replace occurrences of the phrase, from left to right and without overlaps.
pub spec fn replace_only(edits: [Edit], text: Str, phrase: Str, new_text: Str) -> Bool {
  every i, change in edits {
    appears_at(text, phrase, change.start)
      and change.end == change.start + phrase.size
      and change.text == new_text
      and every j in 0..i { edits[j].end <= change.start }
  }
}

// Whether each occurrence that starts before `end` is replaced, or starts inside one that is.
pub spec fn miss_none(edits: [Edit], text: Str, phrase: Str, end: Int) -> Bool {
  every at in 0..end {
    if appears_at(text, phrase, at) { not edit_rules.is_kept(edits, at) }
  }
}

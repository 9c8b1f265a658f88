# Notes

## Open questions
There are none.

## Rules that must always hold
1. What I write and parse again comes back with the same text, offsets, attributes, ids and links,
   whatever characters its text and names have.
2. The parser never guesses. A tag that could belong to two spans is an error, unless an identifier
   settles it.
3. A span that I paused and never resumed, or opened and never closed, is reported.
4. Every link reaches exactly one span. So a span can't be removed while one that stays links to it,
   even if editing emptied it.
5. In a layer that I declared nested, two spans either share no text, or one holds all of the other.
6. Every offset is inside the text and between characters, so I can slice the text with it.
7. No markup, set of spans, or list of edits or positions, however damaged, crashes my program.
8. Markup that I parse and write back grows only in proportion to its size, however it was made.
9. Editing never moves an annotation onto other text. Each character that's kept is in exactly the
   spans that it was in before.
10. A document that I edited, or removed spans from, always passes the check, so I can write it.
11. Removing spans never changes the text, or which text another span has. Removing those that editing
    lists as emptied takes no span off any text.
12. A search for whole words never replaces a part of a longer word, and misses no occurrence that
    counts, unless it overlaps an earlier one that's replaced. A word is a run of letters, marks and
    numbers.

## Other rules

### Parsing
- Parsing stops at the first tag that's malformed, can't be paired, or has the label and an identifier
  of an unfinished span, and reports that one alone, even if a span is paused. Otherwise it reports
  all the unfinished spans, repeated ids and broken links together.
- An opening tag or a point is refused if an unfinished span with its layer and name has its id or
  its mark. If one span has the id and another the mark, the problem points to both.
- A paused span has to resume before it closes.
- A mark can't be a link's target, and is free again once its span has closed.
- Attributes and links go on a span's first tag. An attribute can't be given twice, but a link's role
  can. Links may point forward, form cycles or reach their own span.
- A `<` that starts no tag is an error, and isn't taken as text.
- A problem with a character that needs quotes points at that character, and not at its tag's start.
- A problem's offset counts bytes of UTF-8 in the markup.
- Names are compared byte by byte. So a declaration names another layer if it has an unseen character
  that needs no quotes, such as U+00AD, U+200E or U+2060.
- Text, spaces and line endings are kept as they are, except that a declaration with a line to itself
  takes its line break with it. A byte order mark before it doesn't count as part of the line.
- `<q></q>` and `<q/>` are the same point. Pieces that are empty or touch are never merged.

### Nested layers
- A declaration may stand anywhere and covers the whole document. A layer that's declared twice has
  the place of its first declaration among the unused layers.
- Nesting is about the text, and not about the tags. So `<a><b>x</a></b>` is nested, and
  `<s><s></s></s>` is ambiguous in a nested layer too. Spans in several pieces may take turns, as long
  as they share no text, and an empty piece crosses nothing.
- No crossing is reported while any span is unfinished.

### Writing
- The writer puts the declarations first.
- It numbers its marks from 1, in the order of each span's first ambiguous tag. An id's 32 bytes are
  its own, without any quotes that it's written in.

### Editing, searching and removing
- An edit that changes nothing still counts. One with equal offsets and no text is an insertion, so
  it's refused strictly inside what another edit replaces. One whose new text is the same as the old
  is a replacement, so a span that had only a part of it loses that part.
- A point strictly inside replaced text goes right after the new text, and so before anything that's
  inserted at the replaced text's end.
- An insertion is judged by the characters that were beside it, even if other edits delete them. So
  it can be all that a span has left, and that span isn't listed to look at.
- Of several pairs of edits that overlap, the one that's reported is the first in the text, with the
  lower position first.
- Both searches look only at the text, so they work on a document that has flaws.
- A negative position names no span, and doesn't count from the end.

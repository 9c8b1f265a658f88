# Notes

## Open questions
- Should an unseen character inside a word end it? The ticket for whole words has only letters, marks
  and numbers continue a word. So for now `Ann` is replaced in an `Annual` that has a soft hyphen
  (U+00AD) or a joiner (U+200C, U+200D) after `Ann`, though a reader sees one word there.

SPEC.md gives no syntax, so the one in README.md is our own.

## Rules that must always hold
1. What I write and parse again comes back with the same text, offsets, attributes, ids and links,
   whatever characters its text and names have.
2. The parser never guesses. A tag that could belong to two spans is an error, unless an identifier
   settles it.
3. A span that I paused and never resumed, or opened and never closed, is reported.
4. Every link reaches exactly one span.
5. In a layer that I declared nested, two spans either share no text, or one holds all of the other.
6. Every offset is inside the text and between characters, so I can slice the text with it.
7. No markup, set of spans, or list of edits or positions, however damaged, crashes my program.
8. Markup that I parse and write back grows only in proportion to its size, however it was made.
9. Editing never moves an annotation onto other text. Each character that's kept is in exactly the
   spans that it was in before.
10. An edited document always passes the check, so I can write it. So does one that I removed spans
    from.
11. Removing spans never changes the text, or which text another span has.
12. A search for whole words never replaces a part of a longer word, and misses no occurrence that
    counts, unless it overlaps an earlier one that's replaced.
13. Removing the spans that editing lists as emptied never takes a span off any text.
14. A span can't be removed while one that stays links to it, even if editing emptied it.

## Other rules
- Parsing stops at the first tag that's malformed, can't be paired, or has the label and an identifier
  of an unfinished span, and reports that one alone, even if a span is paused. Otherwise it reports
  all the unfinished spans, repeated ids and broken links together.
- Declaring a layer nested never changes how tags pair, so `<s><s></s></s>` is ambiguous there too.
- Nesting is about the text, and not the order of the tags, so `<a><b>x</a></b>` is nested. Spans in
  several pieces may take turns, as long as they share no text, and an empty piece crosses nothing.
- Offsets count bytes of UTF-8, both in the text and in the markup.
- Each nested layer reports at most one pair of spans that cross, and none while any span is
  unfinished or has bad pieces.
- A paused span has to resume before it closes. While it's paused, it doesn't make another span's
  closing tag ambiguous.
- An identifier on an opening tag settles nothing unless the later tag repeats it. A later tag may
  leave it out if only one span fits.
- A mark can't be a link's target, and is free again once its span has closed.
- An opening tag or a point is refused if an unfinished span with its layer and name has its id or
  its mark. If one span has the id and another the mark, the problem points to both.
- Attributes and links go on a span's first tag. An attribute can't be given twice, but a link's role
  can. Links may point forward, form cycles or reach their own span.
- A `<` that starts no tag is an error, and isn't taken as text.
- A problem with a character that needs quotes points at that character, and not at its tag's start.
- An unseen character that isn't on README.md's list, such as U+00AD, U+200E or U+2060, is part of a
  bare name. A declaration that has one names another layer, as a misspelled one does.
- Names are compared byte by byte. Text, spaces and line endings are kept as they are, except that a
  declaration with a line to itself takes its line break with it. A byte order mark before it
  doesn't count as part of the line.
- A declaration may stand anywhere and covers the whole document. The writer puts them first.
- `<q></q>` and `<q/>` are the same point. Pieces that are empty or touch are never merged.
- The writer numbers its marks from 1, in the order of each span's first ambiguous tag. An id's 32
  bytes are its own, without any quotes that it's written in.
- Tags at one offset may be written in another order than they were read, since only offsets are kept.
- An edit with equal offsets and no text is still an insertion. It changes nothing, but it's refused
  strictly inside what another edit replaces.
- An edit whose new text is the same as the old is still a replacement, so a span that had only part
  of it loses that part.
- A point strictly inside replaced text goes right after the new text, and so before anything that's
  inserted at the replaced text's end.
- An insertion is judged by the characters that were beside it, even if other edits delete them. So
  it can be all that a span has left, and that span isn't listed to look at.
- Of several pairs of edits that overlap, the one that's reported is the first in the text, with the
  lower position first.
- Editing can leave the spans out of the order of their starts, since it never reorders them.
- A layer that's declared twice has the place of its first declaration among the unused layers.
- Finding a phrase looks only at the text, so it works on a document that has flaws.
- A negative position names no span, and doesn't count from the end.
- Links don't stop a removal if they're on spans that are removed too, even if they form a cycle.
- The package has no licence file, since the owner wants none for now.

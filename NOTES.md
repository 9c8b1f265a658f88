# Notes

## Open questions
SPEC.md gives no syntax, so the one in README.md is our own. These are our readings of the rest.

- **Should a strictly nested layer settle `<s><s></s></s>` by itself?** We say no. SPEC.md makes an
  ambiguous closing tag an error and names only an identifier as the way out, so declaring a layer
  never changes how tags are paired.
- **Is nesting about the order of the tags, or about the text?** We say the text, since a set of
  spans that was made by a program has no tags. So `<a><b>x</a></b>` is nested. Spans in several
  pieces may take turns, as long as they share no text.
- **What does an offset count?** Bytes of UTF-8, which is what slices a Stet string.

## Rules that must always hold
1. What I write and parse again comes back with the same text, offsets, attributes, ids and links.
2. The parser never guesses. A tag that could belong to two spans is an error, unless an identifier
   settles it.
3. A span that I paused and never resumed, or opened and never closed, is reported.
4. Every link reaches exactly one span.
5. In a layer that I declared nested, two spans either share no text, or one holds all of the other.
6. Every offset is inside the text and between characters, so I can slice the text with it.
7. No markup and no set of spans, however damaged, crashes my program.

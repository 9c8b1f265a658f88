# Reviews

## 2027-01-09, of ae53693

**No bug was found.**

### What was tried
All of it ran in a separate project that added the package with `stet add`.
- README.md's three examples, which print what they say.
- A model in Python of the syntax, pairing, editing and removing. It agreed on 60,000 written
  documents with odd names and text, and on 120,000 copies of their markup, most of them damaged,
  including each problem's line and column. It also agreed on the pieces, points and `to_review` of
  120,000 lists of edits, and on 60,000 removals. Offsets and positions included the extremes of an Int.
- About 45 slips by hand, such as missing quotes, XML's habits, lone CRs and text that looks like tags.
- 27 awkward shapes at sizes of 100,000 and 400,000: ties, all spans paused at once, many layers that
  cross, one span that all others link to, and phrases that nearly match. None took over 2 s.

### For the owner to decide
Each of these follows README.md and NOTES.md, but could hurt a user. The worst is first.

1. **Removing `to_review` can remove a span that's still right.** In `<s>I met Ann.</s> <s>Go.</s>`,
   deleting bytes 6 to 11 lists span 0, since the space wasn't in it. Removing that list gives
   `I met <s>Go.</s>`. Should the list tell the emptied spans from those that still have text?
2. **Positions don't survive saving.** In `<q>a<-q> <n>b</n><+q>c</q>`, deleting bytes 0 to 2 lists
   span 0, which is `q`. Once that's written and parsed again, span 0 is `n`. So someone who saves the
   list, looks at the spans later and then removes them loses `n`, with no warning. Should README.md's
   section on removing warn of that?
3. **Private words can stay in a shared transcript.** Removing the span from
   `Hi. <note>She lies.</note>` gives `Hi. She lies.`, which now reads as part of the transcript. And
   replacing `Zoë` in `<u#Zoë who="Zoë">…</u>` leaves the id, the attribute, `ZOË`, and a `Zoë` that's
   spelled with `e` and U+0308, which looks the same. Is a call wanted that finds what's left?
4. **A misspelled declaration turns the nesting check off.** `<verse:a>x<verse:b>y</verse:a>z</verse:b>`
   is accepted after `<!nested Verse>`, `<!nested ‹verse›>`, `<!nested 「verse」>`, or an unseen U+200E
   after `verse`. Refusing a declared layer that has no spans would catch these, but removing spans has
   to leave such layers. Is a warning wanted?
5. **Mismatched quotes can swallow text.** `<q who="Ann”>Hi</q> he said. <q who=“Bo">Yo</q>` parses to
   the text `Yo` and one span, whose `who` holds the rest. It takes two slips, or one and a stray `"` in
   the text. Should a `<` inside quotes need escaping?
6. **A span can have all its text changed without being listed.** In `<w>ab</w>`, deleting `a`, deleting
   `b` and inserting `X` between them gives `<w>X</w>` and an empty `to_review`. Nor is a span listed
   that loses a whole piece and keeps another. Should they be?
7. **The open question in NOTES.md comes up in ordinary use.** In `<q#a>Why?</q> <q answers=#a>So.</q>`,
   deleting bytes 0 to 5 lists span 0, and removing that list is refused, since span 1 links to it.

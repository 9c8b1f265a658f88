# Reviews

## 2027-01-09, of ae53693

**No bug was found.**

### What was tried
All of it ran in a separate project that added the package with `stet add`.
- README.md's three examples, which print what they say.
- A model in Python of the syntax, pairing, editing and removing. It agreed on 60,000 written
  documents with odd names and text, and on 120,000 copies of their markup, most of them damaged,
  including each problem's line and column. It also agreed on the pieces, points and `to_review` of
  120,000 lists of edits, and on 60,000 removals. Offsets and positions included the extremes of an Int.
- About 45 slips by hand, such as missing quotes, XML's habits, lone CRs and text that looks like tags.
- 27 awkward shapes at sizes of 100,000 and 400,000: ties, all spans paused at once, many layers that
  cross, one span that all others link to, and phrases that nearly match. None took over 2 s.

### For the owner to decide
Each of these follows README.md and NOTES.md, but could hurt a user. The worst is first.

1. **Removing `to_review` can remove a span that's still right.** In `<s>I met Ann.</s> <s>Go.</s>`,
   deleting bytes 6 to 11 lists span 0, since the space wasn't in it. Removing that list gives
   `I met <s>Go.</s>`. Should the list tell the emptied spans from those that still have text?
2. **Positions don't survive saving.** In `<q>a<-q> <n>b</n><+q>c</q>`, deleting bytes 0 to 2 lists
   span 0, which is `q`. Once that's written and parsed again, span 0 is `n`. So someone who saves the
   list, looks at the spans later and then removes them loses `n`, with no warning. Should README.md's
   section on removing warn of that?
3. **Private words can stay in a shared transcript.** Removing the span from
   `Hi. <note>She lies.</note>` gives `Hi. She lies.`, which now reads as part of the transcript. And
   replacing `Zoë` in `<u#Zoë who="Zoë">…</u>` leaves the id, the attribute, `ZOË`, and a `Zoë` that's
   spelled with `e` and U+0308, which looks the same. Is a call wanted that finds what's left?
4. **A misspelled declaration turns the nesting check off.** `<verse:a>x<verse:b>y</verse:a>z</verse:b>`
   is accepted after `<!nested Verse>`, `<!nested ‹verse›>`, `<!nested 「verse」>`, or an unseen U+200E
   after `verse`. Refusing a declared layer that has no spans would catch these, but removing spans has
   to leave such layers. Is a warning wanted?
5. **Mismatched quotes can swallow text.** `<q who="Ann”>Hi</q> he said. <q who=“Bo">Yo</q>` parses to
   the text `Yo` and one span, whose `who` holds the rest. It takes two slips, or one and a stray `"` in
   the text. Should a `<` inside quotes need escaping?
6. **A span can have all its text changed without being listed.** In `<w>ab</w>`, deleting `a`, deleting
   `b` and inserting `X` between them gives `<w>X</w>` and an empty `to_review`. Nor is a span listed
   that loses a whole piece and keeps another. Should they be?
7. **The open question in NOTES.md comes up in ordinary use.** In `<q#a>Why?</q> <q answers=#a>So.</q>`,
   deleting bytes 0 to 5 lists span 0, and removing that list is refused, since span 1 links to it.

## 2027-01-09, a second look, of f24a895

**No bug was found.** The code is the same as in the review above, whose seven points still stand.

### What was tried
All of it ran as native code, in a separate project that added the package. JavaScript and WebAssembly
builds weren't tried.
- What's only tested, against models in Python: the flaws of 100,000 built documents, two thirds of
  them invalid, and which overlap is named in 60,000 lists of edits. On 60,000 more documents:
  `is_point`, `start`, `excerpts`, how marks are numbered, that each later tag's id or mark is needed,
  and that saving twice gives the same markup.
- 27,000 sessions of eight rounds of editing, saving and parsing, with `to_review` removed in two of the
  rounds. Each character's spans were followed throughout. Each result then came back whole from inside
  another document, as its text, name, layer, id, attribute and link.
- About 100 cases by hand, such as two files joined, prose with `<` in it, and points at a span's edge.
- 27 large inputs of up to 250 MB: ids that collide under common hashes, a million spans open at once,
  deep nesting followed by siblings, and messages of 50 MB. The largest has 14 million spans, and took
  9 s to parse. No call on another took over 2.5 s.
- 32 tasks that edit one document, `stet release` of the package and of a caller, and `stet prove deps`.
  A caller can prove that it never panics on a parsed document.

### For the owner to decide
None of these breaks README.md or NOTES.md, but each could hurt a user. The worst is first.

8. **A point in a passage that's cut stays, and isn't listed.** In
   `<u>Go. Hush<note say="She lies"/>. Now.</u>`, deleting bytes 4 to 10 gives
   `<u>Go. <note say="She lies"/>Now.</u>` and an empty `to_review`. So someone who cuts a private passage
   and removes that list still shares the note, which now stands at another sentence. Should a point
   that was strictly inside an edit be listed?
9. **Replacing a name also changes longer words, and misses it across a line break.** Replacing `Ann` by
   `P1` in `<u>Ann read the Annual.</u>` gives `<u>P1 read the P1ual.</u>` and an empty `to_review`. That
   damages the text, and gives the name away. `Mary Ann` isn't found where a line break or a no-break
   space parts the two words. Is a search for whole words wanted, or a warning in README.md?
10. **Saving can move a point's tag out of a span, or into one.** `<u who="Ann">Bye.<laugh/></u>` is
    written back as `<u who="Ann">Bye.</u><laugh/>`, and `<u who="Ann"><laugh/></u>` as
    `<u who="Ann"/><laugh/>`. In `<q>Go,<-q> he said<cough/><+q> now.</q>`, the cough moves to after
    `<+q>`. The offsets are the same, but a reader can no longer tell whose laugh it was. Should README.md
    say so, and advise a link or an attribute for that?
11. **A correction can lose its annotation if it's made as two edits.** In `<w>cat</w>`, replacing bytes 0
    to 3 by `dog` gives `<w>dog</w>`. Deleting them and inserting `dog` at 0, as a diff would give it,
    empties `w`, so removing `to_review` leaves a bare `dog`. And inserting `s` at 3 gives `<w>cat</w>s`
    with nothing listed. Should README.md advise replacing the whole word?
12. **A small upload can take a lot of memory.** Parsing takes about 500 bytes for each span, so 20 MB of
    `<w>ab</w> ` took 1 GB, and 20 MB of `<p/>` took 2.4 GB. It grows in proportion, and no limit is
    wanted. Should README.md give the figure beside its times, so that a server can choose its own limit?

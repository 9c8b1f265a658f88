# spanmark

spanmark is a Stet package for annotations that don't nest, such as a quotation that crosses a page
break and is interrupted by its speaker. It's for programs that work with annotated transcripts,
contracts or poems. It parses tags that may overlap, pause and resume into plain text with labeled
spans, lets you edit the text under them, and writes any set of spans back as markup.

Add it to your project with `stet add PATH/TO/spanmark local/spanmark`. This program parses some
markup, reads a span, adds another and writes the result:

```stet
import local/spanmark { Piece, Span }

fn main() {
  var document = spanmark.parse(`<l><q who="Bo">Stay,<-q> he said, <+q>a </l><l>while.</q></l>`)
  Console.print(document.text)  // Stay, he said, a while.

  quote = document.spans[1]
  Console.print("{quote.attributes["who"]}: {document.excerpts(quote).join(" ")}")  // Bo: Stay, a while.

  document.spans.push(Span { name: "verb", pieces: [Piece { start: 9, end: 13 }] })
  Console.print(spanmark.write(document))
  // <l><q who="Bo">Stay,<-q> he <verb>said</verb>, <+q>a </l><l>while.</l></q>
}
```

[demo/main.stet](demo/main.stet) also follows links and prints errors. Before you rely on the
package, read its [limits](#limits), [what's proved](#whats-proved) and
[what's only tested](#whats-only-tested). [NOTES.md](NOTES.md) has the finer rules.

## The markup

The syntax is this package's own.

| Write | For |
|-|-|
| `<q>…</q>` | A span. It may overlap any other. |
| `<q>…<-q>…<+q>…</q>` | A span in pieces. `<-q>` pauses it, and `<+q>` resumes it. |
| `<pb/>` | An empty point. |
| `<verse:line>…</verse:line>` | A span in the layer `verse`. Without a prefix, its layer is `""`. |
| `<q who="Ann">` | An attribute. Write `""` for a quote in its value. |
| `<q#a>…</q#a>` | A span with an id, which is unique in the document. |
| `<q~1>…</q~1>` | A mark, which pairs tags as an id does, but isn't kept and can be used again. |
| `<q#a~1>…</q~1>` | An id and a mark, in that order. A later tag may give either, but not both. |
| `<q answers=#a>` | A link, with the role `answers`, to the span whose id is `a`. |
| `<!nested verse>` | A declaration that a layer is strictly nested. `<!nested>` is for the layer `""`. |
| `<<` | A `<` in the text. Nothing else needs escaping. |

A name, layer, id, mark, attribute name, role or link target is made of ASCII letters and digits, `_`,
`-`, `.` and most characters beyond ASCII. Put any other in quotes, as in `<pos:"PRP$">`, and also a
name or layer that starts with `-`.

Beyond ASCII, just these need quotes. They're quotes, spaces and unseen characters from word processors:
U+0080 to U+00A0, U+00AB, U+00BB, U+2000 to U+200B, U+2018 to U+201F, U+2028, U+2029, U+202F, U+205F,
U+3000 and U+FEFF. In a tag or a declaration, outside quotes, each is a syntax error whose message
names it. So `<!nested “verse”>` is refused, and `<q#"O’Brien">` isn't.

A closing tag or a pause belongs to an open span with the same layer and name, and a resumption to a
paused one. If there are several, it has to repeat the id or mark of its opening tag. So
`<q>a<q>b</q>c</q>` is an error, and `<q~1>a<q>b</q~1>c</q>` isn't.

One U+FEFF at the very start of the markup is a byte order mark, and is dropped. It counts in a
problem's offset, but not in its column. Any other U+FEFF outside a tag is text, so `write` puts one
more in front if its markup would start with one.

In a nested layer, any two spans either share no text, or one has all of the other's. Two spans that
break this rule are said to *cross*.

**A misspelled declaration checks nothing.** `parse` and `check` accept a declared layer that no span
is in, since removing spans can leave one. So warn of them:

```stet
import local/spanmark

fn main() {
  document = spanmark.parse("<!nested Verse><verse:a>x<verse:b>y</verse:a>z</verse:b>")
  for layer in spanmark.unused_nested_layers(document) {
    Log.line("no span is in the nested layer {layer}, so check its spelling")  // Verse
  }
}
```

## Documents

A `Document` is plain data that you can build and edit. It has a `text`, `spans` and `nested_layers`.
A `Span` has a `name`, `pieces`, a `layer`, an optional `id`, `attributes` and `links`. A `Piece` runs
from `start` up to `end`, counted in **bytes of UTF-8**. A span's *position* is its index in `spans`,
counted from 0.

A document is *valid*, and has no *flaws*, if all of these hold:
- Every span has pieces. They're in order, don't overlap each other, and start and end inside the text
  and between characters.
- No two spans have the same id, and every link reaches a span.
- No two spans cross in a layer that's in `nested_layers`. To require nesting that the markup doesn't
  declare, add the layer there and call `check`.

Parsing what `write` returned gives an equal document, with its spans sorted by their starts. Spans
that start together keep their order, so list the outer one first if you want its tag outside.

## The calls

| Call | What it does |
|-|-|
| `parse(markup)` | Returns a `Document`, or fails with `InvalidMarkup`. Each of its `problems` has a `kind`, a `message`, a `place` with a line and a column, and the places of `related` tags. |
| `write(document)` | Returns markup. It adds a mark, or repeats an id, only where a tag would be ambiguous. An id of more than 32 bytes is never repeated, and its span gets a mark instead. It fails as `check` does. |
| `check(document)` | Fails with an `InvalidDocument` that lists the `flaws`, if the document isn't valid. It lists at most one crossing for each layer, and none while any span has bad pieces. |
| `unused_nested_layers(document)` | Returns the `nested_layers` that no span is in, once each and in the document's order. A point is in its layer like any span. It works on a document that has flaws. |
| `apply_edits(document, edits)` | Returns an `Edited`, which has the new `document`, the positions of the spans `to_review`, and those of the spans that were `emptied`. It fails as `check` does, or with `InvalidEdits`. See [Editing](#editing). |
| `edits_to_replace_words(document, phrase, new_text)` | Returns an `Edit` for each place where the phrase stands as whole words. See [Replacing names](#replacing-names). |
| `edits_to_replace(document, phrase, new_text)` | Returns an `Edit` for each occurrence of the phrase in the bare text, even inside a longer word. It searches byte for byte, from left to right, without overlaps. An empty phrase gives no edits. |
| `remove_spans(document, positions)` | Returns the `Document` without the spans at those positions. It fails as `check` does, or with `InvalidRemoval`. See [Removing spans](#removing-spans). |
| `document.excerpts(span)` | Returns the text of each piece. It panics if the span doesn't fit the text. |
| `document.index_by_id()` | Returns a map from each id to its span's position, for following links. |
| `span.is_point()` | Says whether the span is one empty piece. |
| `span.start()` | Returns where its first piece starts. It panics if there are no pieces. |

Each failure prints as a message. A problem or a flaw takes one line, with any control characters
escaped.

## Editing

```stet
import local/spanmark { Edit }

fn main() {
  document = spanmark.parse(`<u who="Anna">An<pb/>na met <n>Anna</n> <w>to</w>day</u>`)

  var edits = spanmark.edits_to_replace_words(document, "Anna", "P1")
  edits.push(Edit { start: 14, end: 19, text: "later" })

  edited = spanmark.apply_edits(document, edits)
  Console.print(spanmark.write(edited.document))
  // <u who="Anna">P1<pb/> met <n>P1</n> <w/>later</u>
  Console.print("{edited.to_review}")  // [1, 3]: pb was inside "Anna", and w had a part of "today"
}
```

An `Edit` replaces the bytes from `start` up to `end` with its `text`. With equal offsets it inserts,
and with no text it deletes. All offsets count in the original text, and every rule is judged on the
original document. Edits may come in any order, and may touch. An insertion goes after a replacement
that ends at its offset, and before one that starts there. Insertions at one offset keep their order.

Only the text and the spans' pieces change. No span is added, removed or reordered.

| This | Goes |
|-|-|
| A character that's kept | To exactly the spans that it was in. |
| A replacement's text | To the spans that had all of the replaced text, even in pieces that touch. It joins the piece that had the first byte. A span that had only a part loses that part. |
| An insertion | To the spans that had the characters on both sides. It joins the piece that had the one before. So text that's inserted at a span's edge stays outside it. |
| A point, or a piece that was already empty | After text that's inserted at its offset. It stays before a replacement that starts there, and goes after one that it was inside or at the end of. |

A piece that had text and is left with none is dropped. A span that would have no pieces becomes a
point, where a point at its old start would go, so links to it still work. Pieces that come to touch
aren't merged.

`to_review` lists the spans that an annotator should look at again, ascending and once each. It has
each span that:
- had text and now has none
- had some but not all of what one edit replaced or deleted
- has an empty piece, as a point does, and the characters on both sides of that piece were replaced
  or deleted, by one edit or by two

A *cut* is a passage that's deleted. **A point at the edge of a cut isn't listed,** and nor is one at
the very start or end of the text. So if you cut `Hush` from `Go. Hush<note say="She lies"/>. Now.`,
look for the note yourself.

`emptied` lists just the first kind, which had text and now have none, ascending and once each. They're
in `to_review` too. Both lists count in `edited.document` alone, so see
[Positions and ids](#positions-and-ids) before you keep one.

If the document is valid, a refusal is the first of these that applies:

| Failure | When |
|-|-|
| `InvalidEdits.bad_offsets(positions)` | These edits are backwards, outside the text or inside a character. |
| `InvalidEdits.overlap(one, other)` | These two edits replace the same byte, or one inserts strictly inside what the other replaces. |

## Replacing names

```stet
import local/spanmark

fn main() {
  document = spanmark.parse("<u>Ann read the Annual.</u>")
  edits = spanmark.edits_to_replace_words(document, "Ann", "P1")
  Console.print(spanmark.write(spanmark.apply_edits(document, edits).document))
  // <u>P1 read the Annual.</u>
}
```

Don't use `edits_to_replace` for a name, since it would also turn `Annual` into `P1ual`. The search
for whole words differs from it in just these ways:
- An occurrence doesn't count if the character just before or just after it is a letter, a mark or a
  number (Unicode's categories L, M and N). One that doesn't count hides no later one. Any other
  character ends a word, so `Ann` is found in `Ann’s` and `Ann-Marie`. Even a soft hyphen (U+00AD) or
  a joiner (U+200C, U+200D) ends one, so `Ann` is replaced in an `Annual` that has one after `Ann`. A
  tag doesn't end a word.
- White space (Unicode's White_Space) at the phrase's ends is ignored, and a phrase with nothing else
  gives no edits. Each run of it inside the phrase matches any run of it in the text, and the edit
  replaces that too. So `Mary Ann` is found across a line break or a no-break space.

**Read the result before you share it.** Neither search finds a name:
- in other capitals, such as `ANN`
- in other spellings, such as `Anne`, or a `Zoë` whose accent is a character of its own
- in attributes or ids, such as `<u#Ann who="Ann">`

Nor does the search for whole words find one among other words in a script without spaces, such as
`王明` in `我见到王明了`.

## Removing spans

```stet
import local/spanmark { Edit }

fn main() {
  document = spanmark.parse("<s>I met <n>Ann</n>.</s> <s>Go.</s>")
  edited = spanmark.apply_edits(document, [Edit { start: 6, end: 11 }])
  Console.print("{edited.to_review} {edited.emptied}")  // [0, 1] [1]

  tidy = spanmark.remove_spans(edited.document, edited.emptied)
  Console.print(spanmark.write(tidy))  // <s>I met </s><s>Go.</s>
}
```

The [positions](#positions-and-ids) count in the given document. They may come in any order, and one
that's repeated counts once.

Removing `emptied` never takes a span off any text. **Don't remove `to_review` unread,** since it also
lists spans that may still be right, such as the first sentence above. But do read it, before you
remove anything: a note that was a point inside a cut is only in `to_review`, so removing `emptied`
leaves it in the document.

A span is removed whole, with all its pieces, attributes and links. **Its text stays,** and so do any
spans inside it, so delete a private note's words with `apply_edits`. The other spans stay as they
are, in their order, and a layer that's declared nested stays declared.

If the document is valid, a refusal is the first of these that applies:

| Failure | When |
|-|-|
| `InvalidRemoval.bad_positions(positions)` | These positions name no span. |
| `InvalidRemoval.still_linked(pairs)` | In each pair of positions, the first span would stay, and links to the second, which would be removed. Remove both, keep both, or take the link off first. |

The positions or the pairs are all given, ascending and once each.

## Limits

### Positions and ids

**Positions don't survive saving, and ids do.** Editing can leave the spans out of the order of their
starts, and writing and parsing sorts them again. Deleting bytes 0 to 2 of `<q>a<-q> <n>b</n><+q>c</q>`
lists span 0, which is `q`. Once that's written and parsed again, span 0 is `n`, and removing it loses
`n` with no warning. A removal changes positions too, since the later spans move up. So to come back
to a span later, give it an `id` before you save, and look that up with `index_by_id` in the document
that you then have.

### Other things to watch for

- **Mismatched quotes can swallow text into an attribute.**
  `<q who="Ann”>Hi</q> he said. <q who=“Bo">Yo</q>` parses to the text `Yo` and one span, whose `who`
  has everything between the two straight quotes.
- **Saving can move a point's tag across a span's edge,** since only offsets are kept, and tags at one
  offset may be written in another order than they were read. `<u#a>Bye.<laugh in=#a/></u>` is written
  as `<u#a>Bye.</u><laugh in=#a/>`. So tie a point to a span by a link, as there, or by an attribute.
- **Correct a word by one replacement,** since a deletion and an insertion empty its span. In
  `<w>cat</w>`, replacing `cat` by `dog` gives `<w>dog</w>`, but deleting it and inserting `dog` gives
  `dog<w/>`.
- **Edits from two searches can overlap,** as those for `Mary Ann` and `Ann` do, and are then refused.
  So replace the longer name first, and then search the result for the shorter one.

### Time and memory

The package sets no limit on size or depth. **Parsing takes about 500 bytes of memory for each span,**
so limit the size of markup that comes from other people. A transcript of 18 MB with 800,000 spans
took about 0.6 s to parse and 0.5 s to write. Making 200,000 edits among as many spans took about
0.2 s. Searching 100 MB for whole words took about 1.5 s, and 13 bytes of memory for each character.

Markup that's parsed and written back can grow, since a tag that changes order may need a mark or a
short id. It's never more than 26 times as large, and that bound is so high because a `<-q>` can gain
an id that takes 66 bytes in quotes. For a document that you built, what `write` returns can be far
larger than the document, since each tag repeats its span's name and layer.

## What's proved

Stet's prover has checked these for every input, relying on the claims of its standard library. The
package's claims are in [spanmark.stet](spanmark.stet) and [proved.stet](proved.stet).

- **Saving loses nothing.** Any valid document can be written, and parses back as
  [Documents](#documents) says. Parsed markup that's written back keeps to the
  [bound on growth](#time-and-memory).
- **`parse` never guesses.** It accepts markup exactly when a slow, plain reader finds a valid document
  in it, and returns that document. That reader refuses a tag that could belong to two spans, and
  keeps text that has no `<` as it is, apart from a byte order mark.
- **A refusal of markup has at least one problem,** and you can slice the markup at its offsets. Unless
  a bad tag stopped the parser, there are as many `never_closed` problems as open spans, and as many
  `never_resumed` ones as paused spans.
- **`check`, `write`, `apply_edits` and `remove_spans` refuse just what this page says.** A refusal is
  the first that applies. It has at least one flaw and only real ones, or two edits that do overlap, or
  exactly the bad edits, positions or linked pairs.
- **Editing never moves an annotation onto other text.** The text is changed by just the edits, each
  character is in exactly the spans that [Editing](#editing) gives it to, and `to_review` and `emptied`
  are exactly as described there. Only the text and the pieces change, and the result is valid.
- **Removing spans takes out just those that you named,** changes nothing else, and leaves a valid
  document. Removing `emptied` leaves every span that has text.
- **Each search replaces only matches, in order and without overlaps.** It misses none, except one that
  starts inside an earlier one that's replaced. The search for whole words never starts or ends an
  edit inside a word.
- **`unused_nested_layers` has exactly the declared layers that no span is in.**
- **All eight of those calls end, and never panic,** though they can run out of memory. On a parsed
  document, you can also call `excerpts` and `start` and follow every link without a panic.

## What's only tested

- It's only tested that the plain reader has the syntax that's described above, so a mistake in both it
  and `parse` would pass the proofs. The tests have examples of each rule, and a second model of how
  tags pair.
- The tests alone check the messages, a problem's line and column, which tags it points to, the order
  of the problems, and their kinds other than those of unfinished spans. They also check that every
  flaw is listed, and which pair of overlapping edits is named.
- They check that written markup is tidy, with inner spans closed first, and with no id, mark or byte
  order mark that the parser could do without. They check when an id is repeated, and how marks are
  numbered.
- They compare editing with a slow model to check where a point, an empty piece or an emptied span
  goes, which piece new text joins, and which pieces are dropped.
- They check which characters are letters, marks, numbers and white space, which comes from Stet's
  tables, and compare the search for whole words with a slow model.
- They check `is_point`, the value that `start` returns, and that unused layers come once each and in
  order.
- The scripts in [test/](test) check that time doesn't grow quadratically, with up to 200,000 spans,
  layers, errors, edits or positions, with one very large tag among many small ones, and with a long
  phrase that keeps occurring inside words.

## Working on the package

[spanmark.stet](spanmark.stet) has the public calls, and [src/](src) has the code that they run.
[src/spec/](src/spec) has the plain reader and the rules, which only claims use. Each file in
[src/proofs/](src/proofs) is named after the module that it proves. The tests are in [tests/](tests)
and beside their modules. To check a change, run `stet prove --thorough` and then
`stet test --thorough --scripts`.

The package has no licence file, since its owner wants none for now.

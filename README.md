# spanmark

A Stet package for annotations that don't nest, such as a quotation that crosses a page break and is
interrupted by its speaker. It parses tags that may overlap, pause and resume into plain text with
labeled spans, lets you edit the text under them, and writes any set of spans back as markup.

Add it to your project with `stet add PATH/TO/spanmark local/spanmark`.

```stet
import local/spanmark { Piece, Span }

fn main() {
  var document = spanmark.parse(`<l><q who="Bo">Stay,<-q> he said, <+q>a </l><l>while.</q></l>`)
  Console.print(document.text)  // Stay, he said, a while.

  quote = document.spans[1]
  Console.print("{quote.attributes["who"]}: {document.excerpts(quote).join(" ")}")  // Bo: Stay, a while.

  document.spans.push(Span { name: "verb", pieces: [Piece { start: 9, end: 13 }] })
  Console.print(spanmark.write(document))
  // <l><q who="Bo">Stay,<-q> he <verb>said</verb>, <+q>a </l><l>while.</l></q>
}
```

[demo/main.stet](demo/main.stet) also follows links and prints errors.

## The markup

The syntax is this package's own.

| Write | For |
|-|-|
| `<q>…</q>` | A span. It may overlap any other. |
| `<q>…<-q>…<+q>…</q>` | A span in pieces. `<-q>` pauses it, and `<+q>` resumes it. |
| `<pb/>` | An empty point. |
| `<verse:line>…</verse:line>` | A span in the layer `verse`. Without a prefix, its layer is `""`. |
| `<q who="Ann">` | An attribute. Write `""` for a quote in its value. |
| `<q#a>…</q#a>` | A span with an id, which is unique in the document. |
| `<q~1>…</q~1>` | A mark, which pairs tags as an id does, but isn't kept and can be used again. |
| `<q#a~1>…</q~1>` | An id and a mark, in that order. A later tag may give either, but not both. |
| `<q answers=#a>` | A link, with the role `answers`, to the span whose id is `a`. |
| `<!nested verse>` | A declaration that a layer is strictly nested. `<!nested>` is for the layer `""`. |
| `<<` | A `<` in the text. Nothing else needs escaping. |

A name, layer, id, mark, attribute name, role or link target is made of ASCII letters and digits, `_`,
`-`, `.` and most characters beyond ASCII. Put any other in quotes, as in `<pos:"PRP$">`, and also a
name or layer that starts with `-`.

Beyond ASCII, just these need quotes. They're quotes, spaces and unseen characters from word processors:
U+0080 to U+00A0, U+00AB, U+00BB, U+2000 to U+200B, U+2018 to U+201F, U+2028, U+2029, U+202F, U+205F,
U+3000 and U+FEFF. In a tag or a declaration, outside quotes, each is a syntax error whose message
names it. So `<!nested “verse”>` is refused, and `<q#"O’Brien">` isn't.

A closing tag or a pause belongs to an open span with the same layer and name, and a resumption to a
paused one. If there are several, it has to repeat the id or mark of its opening tag. So
`<q>a<q>b</q>c</q>` is an error, and `<q~1>a<q>b</q~1>c</q>` isn't.

One U+FEFF at the very start of the markup is a byte order mark, and is dropped. It counts in a
problem's offset, but not in its column. Any other U+FEFF outside a tag is text, so `write` puts one
more in front if its markup would start with one.

In a nested layer, any two spans either share no text, or one has all of the other's.

**A misspelled declaration checks nothing.** `parse` and `check` accept a declared layer that no span
is in, since removing spans can leave one. So warn of them:

```stet
import local/spanmark

fn main() {
  document = spanmark.parse("<!nested Verse><verse:a>x<verse:b>y</verse:a>z</verse:b>")
  for layer in spanmark.unused_nested_layers(document) {
    Log.line("no span is in the nested layer {layer}, so check its spelling")  // Verse
  }
}
```

## The calls

| Call | What it does |
|-|-|
| `parse(markup)` | Returns a `Document`, or fails with `InvalidMarkup`. Each of its `problems` has a `kind`, a `message`, a `place` with a line and a column, and the places of `related` tags. |
| `write(document)` | Returns markup. It adds a mark, or repeats an id, only where a tag would be ambiguous. An id of more than 32 bytes is never repeated, and its span gets a mark instead. It fails as `check` does. |
| `check(document)` | Fails with `InvalidDocument` if a document has `flaws`: bad pieces, a repeated id, a broken link, or spans that cross in a nested layer. |
| `unused_nested_layers(document)` | Returns the `nested_layers` that no span is in, once each and in the document's order. A point is in its layer like any span. It works on a document that has flaws. |
| `apply_edits(document, edits)` | Returns an `Edited`, which has the new `document`, the positions of the spans `to_review`, and those of the spans that were `emptied`. It fails as `check` does, or with `InvalidEdits`. See [Editing](#editing). |
| `edits_to_replace_words(document, phrase, new_text)` | Returns an `Edit` for each place where the phrase stands as whole words. See [Replacing names](#replacing-names). |
| `edits_to_replace(document, phrase, new_text)` | Returns an `Edit` for each occurrence of the phrase in the bare text, even inside a longer word. It searches byte for byte, from left to right, without overlaps. An empty phrase gives no edits. |
| `remove_spans(document, positions)` | Returns the `Document` without the spans at those positions. It fails as `check` does, or with `InvalidRemoval`. See [Removing spans](#removing-spans). |
| `document.excerpts(span)` | Returns the text of each piece. It panics if the span doesn't fit the text. |
| `document.index_by_id()` | Returns a map from each id to its span's position, for following links. |
| `span.is_point()` | Says whether the span is one empty piece. |
| `span.start()` | Returns where its first piece starts. It panics if there are no pieces. |

A `Document` is plain data that you can build and edit: its `text`, `spans` and `nested_layers`. A
`Span` has a `name`, `pieces`, a `layer`, an optional `id`, `attributes` and `links`. A `Piece` runs
from `start` up to `end`, counted in **bytes of UTF-8**. A span's pieces are in order, and don't
overlap each other. To require nesting that the markup doesn't declare, add the layer to
`nested_layers` and call `check`.

Parsing what `write` returned gives an equal document, with its spans sorted by their starts. Spans
that start together keep their order, so list the outer one first if you want its tag outside.

There are no limits on size or depth. A transcript of 18 MB with 800,000 spans took about 0.6 s to
parse and 0.5 s to write. Making 200,000 edits among as many spans took about 0.2 s. Searching
100 MB for whole words took about 1.5 s, and 13 bytes of memory for each character.

Markup that's parsed and written back can grow, since tags at one offset may change order and then
need a mark or a short id, but only in proportion to its size. For a document that you built, what
`write` returns can be far larger than the document, since each tag repeats its span's name and layer.

## Editing

```stet
import local/spanmark { Edit }

fn main() {
  document = spanmark.parse(`<u who="Anna">An<pb/>na met <n>Anna</n> <w>to</w>day</u>`)

  var edits = spanmark.edits_to_replace_words(document, "Anna", "P1")
  edits.push(Edit { start: 14, end: 19, text: "later" })

  edited = spanmark.apply_edits(document, edits)
  Console.print(spanmark.write(edited.document))
  // <u who="Anna">P1<pb/> met <n>P1</n> <w/>later</u>
  Console.print("{edited.to_review}")  // [1, 3]: pb was inside "Anna", and w had a part of "today"
}
```

An `Edit` replaces the bytes from `start` up to `end` with its `text`. With equal offsets it inserts,
and with no text it deletes. All offsets count in the original text, and every rule is judged on the
original document. Edits may come in any order, and may touch. An insertion goes after a replacement
that ends at its offset, and before one that starts there. Insertions at one offset keep their order.

Only the text and the spans' pieces change. No span is added, removed or reordered.

| This | Goes |
|-|-|
| A character that's kept | To exactly the spans that it was in. |
| A replacement's text | To the spans that had all of the replaced text, even in pieces that touch. It joins the piece that had the first byte. A span that had only a part loses that part. |
| An insertion | To the spans that had the characters on both sides. It joins the piece that had the one before. So text that's inserted at a span's edge stays outside it. |
| A point, or a piece that was already empty | After text that's inserted at its offset. It stays before a replacement that starts there, and goes after one that it was inside or at the end of. |

A piece that had text and is left with none is dropped. A span that would have no pieces becomes a
point, where a point at its old start would go, so links to it still work. Pieces that come to touch
aren't merged.

`to_review` lists the spans that an annotator should look at again, ascending and once each. It has
each span that:
- had text and now has none
- had some but not all of what one edit replaced or deleted
- has an empty piece, as a point does, and the characters on both sides of that piece were replaced
  or deleted, by one edit or by two

**A point at the edge of a cut isn't listed,** and nor is one at the very start or end of the text. So
if you cut `Hush` from `Go. Hush<note say="She lies"/>. Now.`, look for the note yourself.

`emptied` lists just the first kind, which had text and now have none, ascending and once each. They're
in `to_review` too.

**Positions don't survive saving, and ids do.** Both lists count in `edited.document` alone. Editing
can leave the spans out of the order of their starts, and writing and parsing sorts them again. To
come back to a span later, give it an `id` before you save, and keep that.

A refusal prints as a message, and is the first of these that applies:

| Failure | When |
|-|-|
| `InvalidDocument { flaws }` | The document has flaws, which are given as `check` gives them. |
| `InvalidEdits.bad_offsets(positions)` | These edits are backwards, outside the text or inside a character. |
| `InvalidEdits.overlap(one, other)` | These two edits replace the same byte, or one inserts strictly inside what the other replaces. |

## Replacing names

```stet
import local/spanmark

fn main() {
  document = spanmark.parse("<u>Ann read the Annual.</u>")
  edits = spanmark.edits_to_replace_words(document, "Ann", "P1")
  Console.print(spanmark.write(spanmark.apply_edits(document, edits).document))
  // <u>P1 read the Annual.</u>
}
```

Don't use `edits_to_replace` for a name, since it would also turn `Annual` into `P1ual`. The search
for whole words differs from it in just these ways:
- An occurrence doesn't count if the character just before or just after it is a letter, a mark or a
  number (Unicode's categories L, M and N). One that doesn't count hides no later one. Any other
  character ends a word, so `Ann` is found in `Ann’s` and `Ann-Marie`. Even a soft hyphen (U+00AD) or
  a joiner (U+200C, U+200D) ends one, so `Ann` is replaced in an `Annual` that has one after `Ann`. A
  tag doesn't end a word.
- White space (Unicode's White_Space) at the phrase's ends is ignored, and a phrase with nothing else
  gives no edits. Each run of it inside the phrase matches any run of it in the text, and the edit
  replaces that too. So `Mary Ann` is found across a line break or a no-break space.

**Read the result before you share it.** The search doesn't find a name:
- in other capitals, such as `ANN`
- in other spellings, such as `Anne`, or a `Zoë` whose accent is a character of its own
- in attributes or ids, such as `<u#Ann who="Ann">`
- among other words in a script without spaces, such as `王明` in `我见到王明了`

## Removing spans

```stet
import local/spanmark { Edit }

fn main() {
  document = spanmark.parse("<s>I met <n>Ann</n>.</s> <s>Go.</s>")
  edited = spanmark.apply_edits(document, [Edit { start: 6, end: 11 }])
  Console.print("{edited.to_review} {edited.emptied}")  // [0, 1] [1]

  tidy = spanmark.remove_spans(edited.document, edited.emptied)
  Console.print(spanmark.write(tidy))  // <s>I met </s><s>Go.</s>
}
```

Positions count from 0 in the given document. They may come in any order, and one that's repeated
counts once.

Removing `emptied` never takes a span off any text. **Don't remove `to_review` unread,** since it also
lists spans that may still be right, such as the first sentence above. But do read it, before you
remove anything: a note that was a point inside a cut is only in `to_review`, so removing `emptied`
leaves it in the document.

**Positions don't survive saving, and ids do.** Deleting bytes 0 to 2 of `<q>a<-q> <n>b</n><+q>c</q>`
lists span 0, which is `q`. Once that's written and parsed again, span 0 is `n`, and removing it loses
`n` with no warning. So keep ids, and look them up with `index_by_id` in the document that you remove
from. That goes for after a removal too, since the later spans move up.

A span is removed whole, with all its pieces, attributes and links. **Its text stays,** and so do any
spans inside it, so delete a private note's words with `apply_edits`. The other spans stay as they
are, in their order, and a layer that's declared nested stays declared.

A refusal prints as a message, and is the first of these that applies:

| Failure | When |
|-|-|
| `InvalidDocument { flaws }` | The document has flaws, which are given as `check` gives them. |
| `InvalidRemoval.bad_positions(positions)` | These positions name no span. |
| `InvalidRemoval.still_linked(pairs)` | In each pair of positions, the first span would stay, and links to the second, which would be removed. Remove both, keep both, or take the link off first. |

The positions or the pairs are all given, ascending and once each.

## What's proved

A document is *valid* if ([src/spec/rules.stet](src/spec/rules.stet)):
- every span has pieces, and they're in order, inside the text and between characters
- no two spans have the same id, and every link reaches a span
- in a layer that's in its `nested_layers`, no two spans *cross*, which is to share text while each
  also has text that the other lacks

These hold for every input. The claims are in [spanmark.stet](spanmark.stet) and
[proved.stet](proved.stet).

- **The round trip.** Any valid document can be written, and its markup parses to an equal document,
  with its spans sorted by their starts. That covers the text, offsets, names, layers, ids,
  attributes, links and nested layers. The sorting can change a span's position, so don't use
  positions from before, such as `to_review` or `emptied`, on the parsed document.
- **Markup grows only in proportion.** Whatever markup is parsed, writing it back gives at most 26
  times its size. The bound is that high because a `<-q>` can gain an id that takes 66 bytes in quotes.
- **`parse` returns what the markup says.** It accepts markup exactly when a slow, plain reader finds
  a valid document in it, and returns that document. The reader is
  [src/spec/grammar.stet](src/spec/grammar.stet) for the syntax, and [src/spec/meaning.stet](src/spec/meaning.stet) for
  pairing and offsets. Text that has no `<` is kept as it is, apart from a byte order mark.
- **`parse` never guesses.** A closing tag, a pause or a resumption is accepted exactly when there is
  one span that it could belong to, and changes no other span.
- **Unfinished spans are reported.** Markup that leaves a span open or paused is refused. Unless a bad
  tag stopped the parser first, there are as many `never_closed` problems as open spans, and as many
  `never_resumed` ones as paused spans. Which tags they point to is only tested.
- **`check` and `write` accept exactly the valid documents.** Each flaw that they report is real.
- **`unused_nested_layers` has exactly the declared layers that no span is in,** even if the document
  has flaws. That they come once each and in order is only tested.
- **Editing never moves an annotation onto other text.** Each byte that's kept is shifted by just the
  edits before it, and is in exactly the spans that it was in. Each edit's text is in its place, and
  in exactly the spans that should get it. Nothing else is in the text, and nothing changes but the
  text and the pieces. The rules are in [src/spec/edit_rules.stet](src/spec/edit_rules.stet). Where a point
  goes, and how a span's text is divided into pieces, are only tested.
- **An edited document is valid,** so it passes `check` and can be written.
- **`to_review` has exactly the three kinds of span that [Editing](#editing) lists,** ascending and
  once each. So a span that's strictly inside what one edit replaced or deleted is always listed,
  even if it's a point. Other spans whose text changed aren't listed.
- **`emptied` has exactly the spans that had text and now have none,** ascending and once each. So
  removing them never takes a span off any text.
- **`apply_edits` refuses just what it should.** It succeeds exactly when the document is valid, and
  the edits fit and don't overlap. A refusal is the first that applies, and has real flaws, exactly
  the edits that don't fit, or two edits that do overlap.
- **`edits_to_replace` misses no exact match in the bare text.** Each edit replaces a match by the new
  text, they're in order and don't overlap, and any other match starts inside one of them. It doesn't
  find a phrase in attributes or ids, in other capitals, or with its accents encoded another way.
- **`edits_to_replace_words` never replaces a part of a longer word,** which is to say that no edit
  starts or ends between two letters, marks or numbers. Each edit replaces an occurrence that counts
  by the new text, they're in order and don't overlap, and any other that counts starts inside an
  earlier one of them. The rules are in [src/spec/word_search_rules.stet](src/spec/word_search_rules.stet). Which characters
  are letters, marks, numbers and white space comes from Stet's tables, and is only tested.
- **Removing spans never changes the text, or which text another span has.** Just the spans that you
  named are gone. The others are unchanged and in their order, and the nested layers are the same.
  What's left is valid, so every link still reaches a span. The rules are in
  [src/spec/removal_rules.stet](src/spec/removal_rules.stet).
- **`remove_spans` refuses just what it should.** It succeeds exactly when the document is valid, each
  position names a span, and no span that stays links to a removed one. A refusal is the first that
  applies, and has real flaws, or exactly the bad positions or linked pairs, ascending and once each.
- **`parse`, `check`, `write`, `unused_nested_layers`, `apply_edits`, both searches and `remove_spans`
  never panic,** and always end, though they can run out of memory.
- **A parsed document is safe to use.** You can call `excerpts` and `start` on its spans, and follow
  every link, without a panic. On any other span, `excerpts` panics if a piece doesn't fit the text,
  and `start` if there are no pieces.
- **An `InvalidMarkup` has at least one problem,** and you can slice the markup at its offsets.

The proofs rely on the claims of Stet's standard library.

## What's only tested

- **That the plain reader has the syntax that's described above.** It's proved to agree with `parse`,
  so a mistake in both would pass. The tests have examples of each rule, and a second model of
  pairing. That's compared on every list of up to five tags from a choice of 20, on every list of up
  to four from 50 that have layers and ids, and on longer lists that are generated.
- **The details of a problem:** its message, which tags it points to, its line and column, the order
  of the problems, and any kind but those of the unfinished spans. A problem or a flaw prints as one
  line, with any control characters escaped.
- **That every flaw is listed,** apart from crossings. A layer gets at most one of those, and none
  while any span has bad pieces. It's proved that an invalid document gets at least one flaw.
- **That the markup is tidy,** with no id or mark that the parser could do without, and inner spans
  closed first. Also how marks are numbered, that an id of up to 32 bytes is used in place of one, and
  that a byte order mark is only written where it's needed.
- **What editing does to pieces and points:** which piece new text joins, which pieces are dropped,
  and where a point, an empty piece or an emptied span goes. A slow model of the rules is compared on
  every three edits of a text of three bytes, with every span of up to three pieces, and on larger
  documents that are generated. A refusal's message, and which overlapping pair it names, have examples.
- **Which characters a search for whole words takes for letters, marks, numbers and white space.** The
  tests have one from each category in L, M and N, and all of White_Space. A slow model of the search
  is compared on every phrase of up to three characters in every text of up to five, from a choice of
  four characters, and on larger ones that are generated.
- **The message of an `InvalidRemoval`.**
- **`is_point`, and the value that `start` returns.**
- **That time doesn't grow quadratically,** with 200,000 spans, layers or errors
  ([test/large.stet](test/large.stet)), or with one very large tag among many small ones
  ([test/growth.stet](test/growth.stet)), or with 200,000 edits among as many spans or pieces
  ([test/many_edits.stet](test/many_edits.stet)), or with as many positions to remove
  ([test/many_removals.stet](test/many_removals.stet)), or with a long phrase that keeps occurring
  inside words ([test/many_words.stet](test/many_words.stet)).

The package has no licence file, since its owner wants none for now.

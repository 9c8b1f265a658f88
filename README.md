# spanmark

A Stet package for annotations that don't nest, such as a quotation that crosses a page break and is
interrupted by its speaker. It parses tags that may overlap, pause and resume into plain text with
labeled spans, and writes any set of spans back as markup.

Add it to your project with `stet add PATH/TO/spanmark local/spanmark`.

```stet
import local/spanmark { Piece, Span }

fn main() {
  var document = spanmark.parse(`<l><q who="Bo">Stay,<-q> he said, <+q>a </l><l>while.</q></l>`)
  Console.print(document.text)  // Stay, he said, a while.

  quote = document.spans[1]
  Console.print("{quote.attributes["who"]}: {document.excerpts(quote).join(" ")}")  // Bo: Stay, a while.

  document.spans.push(Span { name: "verb", pieces: [Piece { start: 9, end: 13 }] })
  Console.print(spanmark.write(document))
  // <l><q who="Bo">Stay,<-q> he <verb>said</verb>, <+q>a </l><l>while.</l></q>
}
```

[demo/main.stet](demo/main.stet) also follows links and prints errors.

## The markup

| Write | For |
|-|-|
| `<q>…</q>` | A span. It may overlap any other. |
| `<q>…<-q>…<+q>…</q>` | A span in pieces. `<-q>` pauses it, and `<+q>` resumes it. |
| `<pb/>` | An empty point. |
| `<verse:line>…</verse:line>` | A span in the layer `verse`. Without a prefix, its layer is `""`. |
| `<q who="Ann">` | An attribute. Write `""` for a quote in its value. |
| `<q#a>…</q#a>` | A span with an id, which is unique in the document. |
| `<q~1>…</q~1>` | A mark, which pairs tags as an id does, but isn't kept and can be used again. |
| `<q answers=#a>` | A link, with the role `answers`, to the span whose id is `a`. |
| `<!nested verse>` | A declaration that a layer is strictly nested. `<!nested>` is for the layer `""`. |
| `<<` | A `<` in the text. Nothing else needs escaping. |

A name, layer, id or mark is made of ASCII letters and digits, `_`, `-`, `.` and any characters
beyond ASCII. Put any other in quotes, as in `<pos:"PRP$">`, and also a name or layer that starts with `-`.

A closing tag or a pause belongs to an open span with the same layer and name, and a resumption to a
paused one. If there are several, it has to repeat the id or mark of its opening tag. So
`<q>a<q>b</q>c</q>` is an error, and `<q~1>a<q>b</q~1>c</q>` isn't.

In a nested layer, any two spans either share no text, or one has all of the other's.

## The calls

| Call | What it does |
|-|-|
| `parse(markup)` | Returns a `Document`, or fails with `InvalidMarkup`. Each of its `problems` has a `kind`, a `message`, a `place` with a line and a column, and the places of `related` tags. |
| `write(document)` | Returns markup, with marks wherever they're needed. It fails as `check` does. |
| `check(document)` | Fails with `InvalidDocument` if a document has `flaws`: bad pieces, a repeated id, a broken link, or spans that cross in a nested layer. |
| `document.excerpts(span)` | Returns the text of each piece. It panics if the span doesn't fit the text. |
| `document.index_by_id()` | Returns a map from each id to its span's position, for following links. |
| `span.is_point()` | Says whether the span is one empty piece. |
| `span.start()` | Returns where its first piece starts. It panics if there are no pieces. |

A `Document` is plain data that you can build and edit: its `text`, `spans` and `nested_layers`. A
`Span` has a `name`, `pieces`, a `layer`, an optional `id`, `attributes` and `links`. A `Piece` runs
from `start` up to `end`, counted in **bytes of UTF-8**. A span's pieces are in order, and don't
overlap each other. To require nesting that the markup doesn't declare, add the layer to
`nested_layers` and call `check`.

Parsing what `write` returned gives an equal document, with its spans sorted by their starts. Spans
that start together keep their order, so list the outer one first if you want its tag outside.

There are no limits on size or depth. A transcript of 18 MB with 800,000 spans took about 0.6 s to
parse and 0.2 s to write.

## What's proved

- In any document that `parse` returns, or that `check` or `write` accepts:
  - no two spans have the same id, and every link reaches a span
  - no two spans cross in a layer that's in its `nested_layers`
  - every span has pieces, and they're in order, inside the text and between characters. For `parse`
    this is checked on every call, and a bug would panic.
- `check` and `write` accept every such document that has no nested layers.
- Once a closing tag, a pause or a resumption has been read, it's accepted exactly when there is one
  span that it could belong to. It changes no other span.
- Markup is refused if any span that was read is still open or paused at the end.
- `parse`, `check` and `write` always end, and no index is out of range. No arithmetic overflows,
  apart from a few counts of spans, which are checked at run time.

## What's only tested

- **The round trip,** on generated documents, every set of three small spans, and damaged markup.
- **Reading** tags, text and declarations, and the offsets that spans get. Every list of up to five
  tags, from a choice of 20, is compared with a plain model.
- **That a layer which is nested is accepted,** and that two spans which are reported really cross.
  This is compared with a plain model too.
- **That each problem is listed,** with its message and place.
- **That no input reaches one of the package's own `panic` lines,** which state what its code assumes.
- **That time doesn't grow quadratically,** with 200,000 spans, layers or errors
  ([test/large.stet](test/large.stet)).

import spanmark {
  Document, InvalidDocument, InvalidRemoval, apply_edits, edits_to_replace_words, parse,
  remove_spans, write,
}
import ./helpers { edits_of, span }

fn without(markup: Str, positions: [Int]) -> Document { remove_spans(parse(markup), positions) }

test "a span is removed with all its pieces, whatever order the positions are in" {
  markup = `<l><q who="Bo">Stay,<-q> he said, <+q>a </l><l>while.</q></l>`
  expect without(markup, [1]) == parse("<l>Stay, he said, a </l><l>while.</l>")
  expect without(markup, [2, 0, 2]) == parse(`<q who="Bo">Stay,<-q> he said, <+q>a while.</q>`)
  expect without(markup, []) == parse(markup)
}

test "the spans that editing empties can be removed, just as it lists them" {
  edited = apply_edits(parse("<w>to</w><w>day</w> <w>is</w>"), edits_of([(0, 5, "later")]))
  expect edited.document == parse("<w/>later<w/> <w>is</w>")
  expect edited.to_review == [0, 1] and edited.emptied == [0, 1]
  expect remove_spans(edited.document, edited.emptied) == parse("later <w>is</w>")
}

test "clearing up after a cut, as README.md shows, keeps a span that still has text" {
  edited = apply_edits(parse("<s>I met <n>Ann</n>.</s> <s>Go.</s>"), edits_of([(6, 11, "")]))
  expect edited.to_review == [0, 1]
  expect edited.emptied == [1]
  expect remove_spans(edited.document, edited.emptied) == parse("<s>I met </s><s>Go.</s>")
}

test "a name is replaced and a passage is cut in one call, and what's listed is removed" {
  document = parse(
    "<!nested t>\n<t:u#a who=\"A\">Mary\nAnn left.</t:u> "
      + "<t:u to=#a>Hush<note/>. <n>Ann</n> knows.</t:u>"
  )

  edits = edits_to_replace_words(document, "Mary Ann", "P1") + edits_of([(15, 25, "")])
  edited = apply_edits(document, edits)
  expect edited.to_review == [2, 3] and edited.emptied == [3]
  expect write(remove_spans(edited.document, [2, 3]))
    == "<!nested t>\n<t:u#a who=\"A\">P1 left.</t:u> <t:u to=#a>knows.</t:u>"
}

test "a position can name another span after saving, and an id names the same one" {
  id = each("", "#a")
  edited = apply_edits(parse("<q{id}>a<-q> <n>b</n><+q>c</q>"), edits_of([(0, 2, "")]))
  expect edited.to_review == [0] and edited.document.spans[0].name == "q"

  saved = parse(write(edited.document))
  expect remove_spans(saved, [0]) == parse("b<q{id}>c</q>")
  if id != "" {
    expect remove_spans(saved, [saved.index_by_id()["a"]]) == parse("<n>b</n>c")
  }
}

test "the spans inside a removed one stay, and so does a layer's declaration" {
  markup = "<!nested v><v:a>x<v:b>y</v:b></v:a><pb/>"
  expect without(markup, [0]) == parse("<!nested v>x<v:b>y</v:b><pb/>")
  expect without(markup, [0, 1, 2]) == parse("<!nested v>xy")
}

test "a span's links go with it, and the other spans keep theirs" {
  expect without("<q#a>Why?</q> <note about=#a>Loud.</note> <q answers=#a>So.</q>", [1])
    == parse("<q#a>Why?</q> Loud. <q answers=#a>So.</q>")
}

test "the other spans keep their order, even if they're equal or aren't sorted" {
  (early, late) = (span("a", [(0, 1)]), span("b", [(1, 2)]))
  expect remove_spans(Document { text: "xy", spans: [late, late, early, late] }, [0]).spans
    == [late, early, late]
}

test "positions that name no span are refused, ascending and once each" {
  expect without("<a>x</a><b>y</b>", [7, 1, 2, 7]) fails InvalidRemoval.bad_positions([2, 7])
  expect without("x", [0]) fails InvalidRemoval.bad_positions([0])

  (least, most) = (Int.min_value(), Int.max_value())
  expect without("<a/>", [most, -1, least]) fails InvalidRemoval.bad_positions(strays)
    and strays == [least, -1, most]
}

test "a document's flaws are reported first, even with no positions" {
  flawed = Document { text: "x", spans: [span("q", [(0, 5)])] }
  positions = each<List<Int>>([0], [7], [])
  expect remove_spans(flawed, positions) fails InvalidDocument { flaws: [:bad_pieces(0)] }
}

test "a refusal says which positions name no span" {
  expect "{InvalidRemoval.bad_positions([-1, 7])}".lines()
    == ["there is no span -1 to remove", "there is no span 7 to remove"]
}

test "a span isn't removed while one that stays links to it" {
  markup = "<q#a>Why?</q> <note about=#a>Loud.</note> <q answers=#a>So.</q>"
  expect without(markup, [0]) fails InvalidRemoval.still_linked([(1, 0), (2, 0)])
  expect without(markup, [0, 1]) fails InvalidRemoval.still_linked([(2, 0)])
  expect without(markup, [0, 1, 2]) == parse("Why? Loud. So.")
}

test "a span that editing emptied isn't removed while one that stays links to it" {
  edited = apply_edits(parse("<q#a>Why?</q> <q answers=#a>So.</q>"), edits_of([(0, 5, "")]))
  expect edited.to_review == [0] and edited.emptied == [0]
  expect remove_spans(edited.document, edited.emptied) fails InvalidRemoval.still_linked([(1, 0)])
}

test "spans that only link to themselves or each other can be removed together" {
  markup = "<a#a to=#a/><b#b to=#c/><c#c to=#b/>"
  expect without(markup, [0]) == parse("<b#b to=#c/><c#c to=#b/>")
  expect without(markup, [1, 2]) == parse("<a#a to=#a/>")
  expect without(markup, [2]) fails InvalidRemoval.still_linked([(1, 2)])
}

test "linked pairs are given ascending and once each, and only if every position names a span" {
  markup = "<a to=#c to=#b see=#c/><b#b/><c#c/>"
  expect without(markup, [2, 1]) fails InvalidRemoval.still_linked([(0, 1), (0, 2)])
  expect without(markup, [2, 3]) fails InvalidRemoval.bad_positions([3])
}

test "a refusal says which spans are still linked" {
  expect "{InvalidRemoval.still_linked([(1, 0), (2, 5)])}".lines() == [
    "span 0 can't be removed while span 1 links to it",
    "span 5 can't be removed while span 2 links to it",
  ]
}

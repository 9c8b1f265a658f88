import spanmark { Document, Edited, InvalidDocument, InvalidEdits, Link, Span, apply_edits, parse }
import ./helpers { edits_of, span }

fn edited(markup: Str, changes: [(Int, Int, Str)]) -> Edited {
  apply_edits(parse(markup), edits_of(changes))
}

fn gives(markup: Str, to_review: List<Size> = [], emptied: List<Size> = []) -> Edited {
  Edited { document: parse(markup), to_review, emptied }
}

test "spans follow their words, whatever order the edits are in" {
  markup = `<l><q who="Bo">Stay,<-q> he siad, <+q>a </l><l>while.</q></l>`
  expect edited(markup, [(17, 22, "moment"), (9, 13, "whispered")])
    == gives(`<l><q who="Bo">Stay,<-q> he whispered, <+q>a </l><l>moment.</q></l>`)
  expect edited(markup, []) == gives(markup)
}

test "text that's inserted at a span's edge stays outside it, and goes before a point" {
  expect edited("<a>ab</a><pb/><b>cd</b>", [(2, 2, "X"), (4, 4, "W"), (2, 2, "Y"), (1, 1, "Z")])
    == gives("<a>aZb</a>XY<pb/><b>cd</b>W")
  expect edited("<pb/>", [(0, 0, "X")]) == gives("X<pb/>")
}

test "a point goes after a replacement, unless it's at its start" {
  expect edited("<a>ab</a><pb/><b>cd</b>", [(2, 4, "X")]) == gives("<a>ab</a><pb/><b>X</b>")
  expect edited("<a/>x<b/>y<c/>z", [(0, 0, "("), (0, 2, "X"), (2, 2, ")"), (2, 3, "Z")])
    == gives("(<a/>X<b/>)<c/>Z", [1, 2])
}

test "a span that had part of what's replaced loses that part" {
  expect edited("<a>one t<b><c>w</c></a>o three</b>", [(4, 7, "2")])
    == gives("<a>one </a>2<b><c/> three</b>", [0, 1, 2], emptied: [2])
  expect edited("<q>a<-q>b<+q>c</q>", [(0, 3, "X")]) == gives("<q/>X", [0], emptied: [0])
}

test "a word keeps its span if it's replaced, but not if it's deleted and inserted again" {
  expect edited("<w>cat</w>", [(0, 3, "dog")]) == gives("<w>dog</w>")
  expect edited("<w>cat</w>", [(3, 3, "s")]) == gives("<w>cat</w>s")
  expect edited("<w>cat</w>", [(0, 3, ""), (0, 0, "dog")]) == gives("dog<w/>", [0], emptied: [0])
}

test "replacing text by the same text still takes it from a span that had only a part" {
  expect edited("<w>to</w>day", [(0, 5, "today")]) == gives("<w/>today", [0], emptied: [0])
}

test "an emptied piece is dropped, and an emptied span is a point that links still reach" {
  expect edited("<q#a>Why?</q> <q answers=#a>So.</q>", [(0, 5, "")])
    == gives("<q#a/><q answers=#a>So.</q>", [0], emptied: [0])
  expect edited("<q>a<-q>b<+q>c</q>", [(0, 1, "")]) == gives("b<q>c</q>")
}

test "a piece that was already empty is kept, and pieces that come to touch aren't merged" {
  expect edited("<q>a<-q>b<+q></q>", [(0, 1, "")]) == gives("b<q/>", [0], emptied: [0])
  expect edited("<q>a<-q>b<+q>c</q>", [(1, 2, "")]) == gives("<q>a<-q><+q>c</q>")
}

test "pieces that touch get new text as one, so a nested layer stays nested" {
  markup = "<!nested v><v:a>w<v:b>x<-v:a><+v:a>y</v:b>z</v:a>"
  expect edited(markup, [(2, 2, "!")])
    == gives("<!nested v><v:a>w<v:b>x!<-v:a><+v:a>y</v:b>z</v:a>")
  expect edited(markup, [(1, 3, "é")]) == gives("<!nested v><v:a>w<v:b>é</v:b><-v:a><+v:a>z</v:a>")
}

test "an insertion is judged by the characters that were beside it" {
  expect edited("<w>ab</w>", [(0, 1, ""), (1, 1, "X"), (1, 2, "")]) == gives("<w>X</w>")
  expect edited("<q>a<-q>b<+q>c</q>", [(1, 2, ""), (2, 2, "X")]) == gives("<q>a<-q>X<+q>c</q>")
}

test "a span is listed once, however many edits it had a part of, or pieces it had in a cut" {
  expect edited("a<w>bc<pb/>d</w>e", [(0, 2, "X"), (2, 3, "Y"), (3, 5, "")])
    == gives("X<w>Y</w><pb/>", [0, 1])
  expect edited("a<q><-q>b<+q></q>c", [(0, 3, "")]) == gives("<q><-q><+q></q>", [0])
}

const aside = `<u>Go. Hush<note say="She lies"/>. Now.</u>`

test "a point in a passage that's cut is listed, whether one edit cut it or two" {
  cut = gives(`<u>Go. <note say="She lies"/>Now.</u>`, [1])
  expect edited(aside, [(4, 10, "")]) == cut
  expect edited(aside, [(4, 8, ""), (8, 10, "")]) == cut
  expect edited(aside, [(8, 10, ""), (8, 8, "!"), (4, 8, "")])
    == gives(`<u>Go. !<note say="She lies"/>Now.</u>`, [1])
}

test "a span with an empty piece inside a cut is listed, even if it keeps all its text" {
  expect edited("<q>a<-q>b<+q><-q>c<+q>d</q>", [(1, 3, "")])
    == gives("<q>a<-q><+q><-q><+q>d</q>", [0])
}

test "a point at the edge of a cut isn't listed, even at the text's start or end" {
  expect edited(aside, [each((4, 8, ""), (8, 10, ""), (8, 8, "!"))]).to_review == []
  expect edited("<pb/>ab<pb/>", [(0, 2, "")]) == gives("<pb/><pb/>")
}

test "spans keep their order, even if their starts change places" {
  expect edited("<q>a<-q><w>b</w><+q>c</q>", [(0, 1, "")]).document.spans
    == [span("q", [(1, 2)]), span("w", [(0, 1)])]
}

test "edits may touch" {
  expect edited("abcd", [(2, 4, "Y"), (2, 2, "-"), (0, 2, "X")]) == gives("X-Y")
}

test "edits that don't fit or overlap are refused" {
  expect edited("é!", [
    (0, 1, "x"),
    (2, 3, "x"),
    (3, 2, "x"),
    (2, 9, "x"),
  ]) fails InvalidEdits.bad_offsets([0, 2, 3])
  expect edited("abcd", [(0, 2, "X"), (1, 1, "Y")]) fails InvalidEdits.overlap(0, 1)
  expect edited("abcd", [(1, 1, ""), (0, 2, "X")]) fails InvalidEdits.overlap(0, 1)
}

test "a document's flaws are reported first, even with no edits" {
  linked = Span { ..span("q", [(0, 1)]), links: [Link { role: "to", target: "a" }] }
  edits = edits_of([(0, 9, "x")])
  expect apply_edits(
    Document { text: "x", spans: [linked] },
    edits[..each(0, 1)],
  ) fails InvalidDocument { flaws: [:broken_link(0, "a")] }
}

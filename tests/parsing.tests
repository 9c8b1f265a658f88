import spanmark { Document, Place, Span, parse, write }
import ./helpers { messages, problems_of, span }

test "text without tags is kept as it is" {
  expect parse("") == Document { text: "" }
  expect parse("a << b > c & \\d\r\n") == Document { text: "a < b > c & \\d\r\n" }
}

test "tags may overlap, and offsets count bytes of the bare text" {
  expect parse("<a>é<<<b>y</a>z</b>")
    == Document { text: "é<yz", spans: [span("a", [(0, 4)]), span("b", [(3, 5)])] }
}

test "a span keeps its layer, id and attributes" {
  attributes = Map<Text, Text>.of_pairs([("who", "Ann")])
  expect parse(`<speech:q#a who="Ann">Hi</speech:q>`).spans
    == [Span { ..span("q", [(0, 2)]), layer: "speech", id: "a", attributes }]
}

test "a point is the same as a span with no text" {
  expect parse("a<pb/>b").spans == [span("pb", [(1, 1)])]
  expect parse("a<pb></pb>b") == parse("a<pb/>b")
}

test "the same name in two layers isn't ambiguous" {
  expect parse("<a:q>1<b:q>2</a:q>3</b:q>").spans.map(found => found.pieces[0].end) == [2, 3]
}

test "a closing tag that could belong to two spans is an error" {
  expect messages("<q>1<q>2</q>3</q>")
    == ["1:9: </q> could belong to 2 open spans, so it needs an identifier (see 1:1, 1:5)"]

  // An opening tag's identifier settles nothing unless the closing tag repeats it.
  expect problems_of("<q#a>1<q>2</q>3</q#a>").map(problem => problem.kind) == [:ambiguous]
}

test "an id or a mark settles a closing tag, and only an id is kept" {
  expect parse("<q#a>1<q>2</q#a>3</q>").spans
    == [Span { ..span("q", [(0, 2)]), id: "a" }, span("q", [(1, 3)])]

  expect parse("<q~1>1<q>2</q~1>3<q~1>4</q~1></q>").spans
    == [span("q", [(0, 2)]), span("q", [(1, 4)]), span("q", [(3, 4)])]
}

test "a first tag may have an id and a mark, and a later one may give either" {
  document = parse("<q#a~1>a<q>b</q{each("~1", "#a")}>c</q>")
  expect document == Document {
    text: "abc",
    spans: [Span { ..span("q", [(0, 2)]), id: "a" }, span("q", [(1, 3)])],
  }

  expect write(document) == "<q#a>a<q>b</q#a>c</q>"
}

test "an id comes before a mark, and a later tag can't give both" {
  expect problems_of(each("<q~1#a>x</q>", "<q#a~1>x</q#a~1>")).map(problem => problem.kind)
    == [:syntax]
}

test "a first tag's id or mark can't be an unfinished span's" {
  expect problems_of("<q#a~1>x<q~1>y</q></q>").map(problem => (problem.kind, problem.place.offset))
    == [(:repeated_identifier, 8)]
  expect messages("<q#a~1><q#a~1>")
    == ["1:8: <q#a~1> repeats the identifier of an unfinished span (see 1:1)"]
  expect messages("<q~1><q#a><q#a~1/>")
    == ["1:11: <q#a~1/> repeats the identifier of an unfinished span (see 1:1, 1:6)"]
}

test "a closing tag needs an open span with its label and identifier" {
  expect messages("x</q>") == ["1:2: </q> belongs to no open span"]
  expect messages("<q></q></q>") == ["1:8: </q> belongs to no open span"]
  expect messages("<a:q></q>") == ["1:6: </q> belongs to no open span"]
  expect messages("<q#1></q~1>") == ["1:6: </q~1> belongs to no open span"]
  expect messages("<q#a></p#a>") == ["1:6: </p#a> belongs to no open span"]
}

test "an identifier can't stand for two spans" {
  expect messages("<q~1><q~1>")
    == ["1:6: <q~1> repeats the identifier of an unfinished span (see 1:1)"]

  expect messages("<q#a></q><p#a/>") == ["1:10: an earlier span has the same id (see 1:1)"]
}

test "every span that's left open is reported, in order among the other problems" {
  expect messages("<a#x>\r\n<p#x/>é<b>") == [
    "1:1: <a#x> is never closed",
    "2:1: an earlier span has the same id (see 1:1)",
    "2:8: <b> is never closed",
  ]
}

test "a place has a byte offset, a line and a column" {
  expect problems_of("é\n\né < 3")[0].place == Place { offset: 8, line: 3, column: 4 }
}

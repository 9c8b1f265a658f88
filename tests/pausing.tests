import spanmark { Span, parse }
import ./helpers { messages, problems_of, span }

test "a quotation is interrupted by its speaker and crosses a page break" {
  document = parse("<page><q>Stay,<-q> she said, <+q>a </page><page>while.</q></page>")
  expect document.text == "Stay, she said, a while."
  expect document.spans.map(found => document.excerpts(found).join("|")) == [
    "Stay, she said, a ",
    "Stay,|a while.",
    "while.",
  ]
}

test "pieces that are empty or touch are kept as they were marked" {
  expect parse("<q><-q><+q>a<-q><+q>b</q>").spans == [span("q", [(0, 0), (0, 1), (1, 2)])]
}

test "a paused span doesn't compete for a closing tag" {
  expect parse("<q>a<-q><q>b</q><+q>c</q>").spans
    == [span("q", [(0, 1), (2, 3)]), span("q", [(1, 2)])]
}

test "a pause or a resumption that could belong to two spans is an error" {
  expect problems_of("<q><q><-q>").map(problem => problem.kind) == [:ambiguous]
  expect messages("<q><-q><q><-q><+q>")
    == ["1:15: <+q> could belong to 2 paused spans, so it needs an identifier (see 1:4, 1:11)"]

  expect parse("<q#a>1<-q><q>2<-q><+q#a>3</q><+q>4</q>").spans
    == [Span { ..span("q", [(0, 1), (2, 3)]), id: "a" }, span("q", [(1, 2), (3, 4)])]
}

test "every span that's never resumed is reported at its last pause" {
  expect messages("<q>a<-q><+q><-q>\n<r#x>b<-r>") == [
    "1:13: <q> is paused and never resumed (see 1:1)",
    "2:7: <r#x> is paused and never resumed (see 2:1)",
  ]
}

test "a paused span can't be closed or paused again" {
  expect messages("<q>a<-q>b</q>")
    == ["1:10: a paused span has to be resumed before </q> (see 1:5)"]
  expect problems_of("<q>a<-q>b<-q>").map(problem => problem.kind) == [:never_resumed]
}

test "only a paused span can resume" {
  expect messages("<q>a<+q>") == ["1:5: <+q> belongs to no paused span"]
}

test "a paused span keeps its mark" {
  expect problems_of("<q~1><-q><q~1>").map(problem => problem.kind) == [:repeated_identifier]
}

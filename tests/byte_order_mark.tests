import spanmark { Document, Place, Span, parse, write }
import ./helpers { problems_of, span }

const bom = "\u{feff}"

test "a byte order mark is dropped, and a declaration after it starts its line" {
  expect parse("{bom}<!nested v>\n<v:l>Stay</v:l>") == Document {
    text: "Stay",
    spans: [Span { ..span("l", [(0, 4)]), layer: "v" }],
    nested_layers: Set.of(["v"]),
  }
}

test "a byte order mark counts in a problem's offset, but not in its column" {
  expect problems_of("{bom}</q>").map(problem => (problem.kind, problem.place))
    == [(:unmatched, Place { offset: 3, line: 1, column: 1 })]
}

test "a U+FEFF that isn't at the markup's very start is text" {
  expect parse("{bom}{bom}a{bom}").text == "{bom}a{bom}"
  expect parse("<!nested>\n{bom}").text == bom
  expect parse("{bom}{bom}<!nested>\n").text == "{bom}\n"
  expect parse("\n{bom}<!nested>\n").text == "\n{bom}\n"
  expect problems_of("{bom}{bom}</q>")[0].place == Place { offset: 6, line: 1, column: 2 }
  expect problems_of("<p/>{bom}</q>")[0].place == Place { offset: 7, line: 1, column: 6 }
}

test "a byte order mark is written only if the markup would start with U+FEFF" {
  text = "{bom}a"
  (document, markup) = each(
    (Document { text }, "{bom}{bom}a"),
    (Document { text, spans: [span("q", [(0, 4)])] }, "<q>{bom}a</q>"),
    (Document { text, spans: [span("q", [(3, 4)])] }, "{bom}{bom}<q>a</q>"),
    (Document { text, nested_layers: Set.of([""]) }, "<!nested>\n{bom}a"),
  )

  expect write(document) == markup
  expect parse(markup) == document
}

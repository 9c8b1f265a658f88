// The characters that a word processor slips in, which a name can only have in quotes.

import spanmark { Document, Span, parse, write }
import ./helpers { problems_of, span }

fn expect_refused_for(markup: Str, code: Str) {
  problems = problems_of(markup)
  expect problems.map(problem => (problem.kind, problem.place.line)) == [(:syntax, 1)]
  expect problems[0].message.contains(code)
}

test "curly quotes or a no-break space can't make a declaration miss its layer" {
  crossing = "<verse:a>x<verse:b>y</verse:a>z</verse:b>"
  expect_refused_for("<!nested “verse”>\n{crossing}", "U+201C")
  expect_refused_for("<!nested verse\u{a0}>", "U+00A0")
}

test "a no-break space doesn't become part of an attribute's name" {
  expect_refused_for("<q who=\"A\"\u{a0}n=\"1\">x</q>", "U+00A0")
}

test "they're kept in the text and inside quotes" {
  attributes = Map<Text, Text>.of_pairs([("who", "“A”")])
  expect parse("<詩 who=\"“A”\">“x”\u{a0}y</詩>")
    == Document { text: "“x”\u{a0}y", spans: [Span { ..span("詩", [(0, 10)]), attributes }] }
}

test "a name that has one is written in quotes" {
  document = Document { text: "x", spans: [Span { ..span("q", [(0, 1)]), id: "O’Brien" }] }
  expect write(document) == `<q#"O’Brien">x</q>`
  expect parse(write(document)) == document
}

import spanmark { Document, Link, Span }
import ./helpers { flaws_of, messages, span }

test "a line break or an escape code in a name is shown as an escape" {
  expect messages("<q to=#\"a\n2:1: b\"/>")
    == [`1:1: there is a link to #a\u{a}2:1: b, but no span has that id`]
  expect messages("<\"\u{1b}[2J\">") == [`1:1: <"\u{1b}[2J"> is never closed`]

  linked = Span { ..span("q", [(0, 0)]), links: [Link { role: "to", target: "a\nb" }] }
  expect "{flaws_of(Document { text: "", spans: [linked] })[0]}"
    == `span 0 links to #a\u{a}b, but no span has that id`
}

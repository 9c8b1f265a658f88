import spanmark { Document, Flaw, InvalidDocument, InvalidMarkup, Link, Span }
import ./helpers { flaws_of, messages, problems_of, span }

test "a line break or an escape code in a name is shown as an escape" {
  expect messages("<q to=#\"a\n2:1: b\"/>")
    == [`1:1: there is a link to #a\u{a}2:1: b, but no span has that id`]
  expect messages("<\"\u{1b}[2J\">") == [`1:1: <"\u{1b}[2J"> is never closed`]

  linked = Span { ..span("q", [(0, 0)]), links: [Link { role: "to", target: "a\nb" }] }
  expect "{flaws_of(Document { text: "", spans: [linked] })[0]}"
    == `span 0 links to #a\u{a}b, but no span has that id`
}

fn expect_safe_lines(report: Str, count: Int) {
  expect count > 0 and report.split('\n').count() == count
  expect report.chars.all(c => c == '\n' or not c.is_unsafe_to_print())
}

test "whatever the names are, each problem prints as one safe line" (text: Text) {
  // Each `?` stands for a name. Between them, these give every kind of problem.
  pattern = each(
    "<?:?#? ?>",
    "<? ?=? ?=?>",
    "<?:?#? ?=? ?=#?><?:?#? ?=? ?=#?>",
    "<?:?#?/><?:?#?/>",
    "</?:?~?>",
    "<+?:?#?>",
    "<?:?><?:?></?:?>",
    "<?:?#?><?:?~?><-?:?~?>",
    "<?:?~?><-?:?></?:?~?>",
    "<? ?=#?/>",
    "<!nested ?><?:?#?>a<?:?>b</?:?#?>c</?:?>",
  )

  name = text + each("", "\n", "\r", "\u{1b}", "\u{2028}", "\u{202e}")
  problems = problems_of(pattern.replace("?", "\"{name.replace(`"`, `""`)}\""))
  expect_safe_lines("{InvalidMarkup { problems }}", problems.size)
}

test "whatever the names are, each flaw prints as one safe line" (flaws: List<Flaw>, text: Text) {
  all = flaws + [Flaw.broken_link(0, text + each("", "\n", "\u{1b}"))]
  expect_safe_lines("{InvalidDocument { flaws: all }}", all.size)
}

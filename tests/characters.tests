// The characters that a word processor slips in, which a name can only have in quotes.

import spanmark { Document, Span, parse, write }
import ./helpers { problems_of, span }

fn expect_refused_for(markup: Str, code: Str) {
  problems = problems_of(markup)
  expect problems.map(problem => (problem.kind, problem.place.line)) == [(:syntax, 1)]
  expect problems[0].message.contains(code)
}

test "curly quotes or a no-break space can't make a declaration miss its layer" {
  crossing = "<verse:a>x<verse:b>y</verse:a>z</verse:b>"
  expect_refused_for("<!nested “verse”>\n{crossing}", "U+201C")
  expect_refused_for("<!nested verse\u{a0}>", "U+00A0")
}

test "a no-break space doesn't become part of an attribute's name" {
  expect_refused_for("<q who=\"A\"\u{a0}n=\"1\">x</q>", "U+00A0")
}

test "curly quotes and no-break spaces are kept in the text and inside quotes" {
  attributes = Map<Text, Text>.of_pairs([("who", "“A”")])
  expect parse("<詩 who=\"“A”\">“x”\u{a0}y</詩>")
    == Document { text: "“x”\u{a0}y", spans: [Span { ..span("詩", [(0, 10)]), attributes }] }
}

test "mismatched quotes can swallow text into an attribute" {
  attributes = Map<Text, Text>.of_pairs([("who", `Ann”>Hi</q> he said. <q who=“Bo`)])
  expect parse(`<q who="Ann”>Hi</q> he said. <q who=“Bo">Yo</q>`)
    == Document { text: "Yo", spans: [Span { ..span("q", [(0, 2)]), attributes }] }
}

test "a name that has a word processor's character is written in quotes" {
  document = Document { text: "x", spans: [Span { ..span("q", [(0, 1)]), id: "O’Brien" }] }
  expect write(document) == `<q#"O’Brien">x</q>`
  expect parse(write(document)) == document
}

const ranges: List<(u32, u32)> = [
  (0x80, 0xa0),
  (0xab, 0xab),
  (0xbb, 0xbb),
  (0x2000, 0x200b),
  (0x2018, 0x201f),
  (0x2028, 0x2029),
  (0x202f, 0x202f),
  (0x205f, 0x205f),
  (0x3000, 0x3000),
  (0xfeff, 0xfeff),
]

fn is_listed(code: u32) -> Bool { ranges.any(((first, last)) => first <= code <= last) }

// This has every part of a tag and a declaration. Its quotes and brackets have no other use.
const sample =
  `<!nested v ><!nested>a<v:l#a~2 n = "1" to=#b>b<q~1>c<-q~1 ></v:l#a><"p"#b /><+q></q>`

test "a word processor's character is refused by name anywhere in a tag, unless it's in quotes" {
  (first, last) = each(ranges)
  c = Char.of(each(first..=last)) else panic("the ranges have no surrogates")
  var is_in_tag = false, is_in_quotes = false
  for at, byte in sample.bytes {
    markup = "{sample[..at]}{c}{sample[at..]}"
    if is_in_tag and not is_in_quotes {
      expect_refused_for(markup, "U+{Int(c).hex(4).upper_ascii()}")
      expect problems_of(markup)[0].place.offset == at
    } else if at > 0 {
      expect write(parse(markup)).count("{c}") == 1
    }

    if byte is '<' | '>' { is_in_tag = byte == '<' }
    if byte == '"' { is_in_quotes = not is_in_quotes }
  }
}

test "of all the characters beyond ASCII, just the listed ones need quotes" {
  set_time_limit(120s)
  for code in u32(0x80)..=0x10_ffff {
    c = Char.of(code) else continue
    document = Document { text: "", spans: [span("a{c}", [(0, 0)])] }
    markup = write(document)
    expect markup == if is_listed(code) { "<\"a{c}\"/>" } else { "<a{c}/>" }
    expect parse(markup) == document
  }
}

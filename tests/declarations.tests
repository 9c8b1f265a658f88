import spanmark { Document, Span, parse, remove_spans, unused_nested_layers, write }
import ./helpers { flaws_of, messages, span }

test "a declared layer is checked, wherever its declaration stands" {
  crossing = "<v:a>1<v:b>2</v:a>3</v:b>"
  expect messages(crossing) == []
  expect messages("<!nested other><!nested>{crossing}") == []
  expect messages("<!nested v>\n{crossing}")
    == ["2:7: this span crosses another in a nested layer (see 2:1)"]
  expect messages("{crossing}<!nested v>")
    == ["1:7: this span crosses another in a nested layer (see 1:1)"]
}

test "nesting is about the text, and not the order of tags" {
  expect messages("<!nested><a><b>x</a></b>") == []
}

test "declaring a layer doesn't settle an ambiguous tag" {
  expect messages("<!nested><s>a<s>b</s></s>")
    == ["1:18: </s> could belong to 2 open spans, so it needs an identifier (see 1:10, 1:14)"]
}

test "an unfinished span isn't reported as crossing too" {
  expect messages("<!nested><a>1<b>2<-a><+a>3</b>") == ["1:10: <a> is never closed"]
}

test "a declaration takes its line break only if it has the line to itself" {
  expect parse("<!nested a>\r\n<!nested  b >\n\nx").text == "\nx"
  expect parse("x<!nested a>\ny").text == "x\ny"
  expect parse("<!nested a> \ny").text == " \ny"
}

test "a malformed declaration is an error" {
  expect messages("<!nestedv>") == ["1:1: expected `<!nested LAYER>`"]
  expect messages("<!nested a b>") == ["1:12: expected `>` to end the declaration"]
  expect messages("<!nested") == ["1:9: expected a layer's name"]
}

test "a misspelled declaration is accepted, and its layer is listed as unused" {
  document = parse(
    "<!nested Verse><!nested page><!nested><!nested Verse>"
      + "<page:pb/><verse:a>x<verse:b>y</verse:a>z</verse:b>"
  )

  expect flaws_of(document) == []
  expect unused_nested_layers(document) == ["Verse", ""]
}

test "an unseen character that needs no quotes makes a declaration name another layer" {
  document = parse("<!nested verse\u{200e}><verse:a>x<verse:b>y</verse:a>z</verse:b>")
  expect unused_nested_layers(document) == ["verse\u{200e}"]
}

test "a layer is unused once its last span is removed" {
  document = parse("<!nested v><v:a>x</v:a>")
  expect unused_nested_layers(document) == []
  expect unused_nested_layers(remove_spans(document, [0])) == ["v"]
}

test "a span with flaws is still in its layer" {
  spans = [Span { ..span("q", []), layer: "a" }, span("q", [(3, 9)])]
  document = Document { text: "x", spans, nested_layers: Set.of(["z", "a", "", "b"]) }
  expect unused_nested_layers(document) == ["z", "b"]
}

test "declarations are written first" {
  expect write(parse(`x<!nested v><!nested><!nested "a b"><!nested v>`))
    == "<!nested v>\n<!nested>\n<!nested \"a b\">\nx"
}

test "any declarations come back the same" (text: Text, nested_layers: Set<Text>) {
  document = Document { text: "{each("", "\n", "\r\n")}{text}", nested_layers }
  expect parse(write(document)) == document
}

type Layer = verse | verses | page | line

test "any unused layers are listed once each, in the order that they were first declared" (
  declared: List<Layer>,
  used: List<Layer>,
) {
  var markup = used.first_items(3).map(layer => "<{layer.name}:pb/>").join("")
  var expected = List<Text>()
  for layer in declared {
    markup.add("<!nested {layer.name}>")
    if not used.first_items(3).has(layer) { expected.push_unique(layer.name) }
  }

  expect unused_nested_layers(parse(markup)) == expected
}

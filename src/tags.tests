fn tag_in(markup: Str) -> Tag {
  var scanner = scan.new(markup)
  read_tag(edit scanner)
}

fn tidied(markup: Str) -> Text { "{tag_in(markup)}" }

fn complaint(markup: Str) -> Text {
  _ = tag_in(markup) catch e { return "{e.at}: {e.message}" }
  "none"
}

test "a tag has a layer, a name, an identifier and attributes" {
  expect tag_in(`<speech:q#a who="Ann ""Nan"" Lee" tone="<dry>">`) == Tag {
    kind: :open,
    label: Label { layer: "speech", name: "q" },
    id: "a",
    attributes: Map.of_pairs([("who", `Ann "Nan" Lee`), ("tone", "<dry>")]),
  }

  expect tag_in("</q~1>") == Tag { kind: :close, label: Label { layer: "", name: "q" }, mark: "1" }
}

test tidied {
  "<pb\r\n\tn = \"2\" />"         => `<pb n="2"/>`
  "<-q#a >"                       => "<-q#a>"
  `<q#"a"~"1" />`                 => "<q#a~1/>"
  "<+s:q~1>"                      => "<+s:q~1>"
  `<"-LRB-">`                     => `<"-LRB-">`
  `<q to=#a to="#a" to = #"b c">` => `<q to="#a" to=#a to=#"b c">`
  "</q >"                         => "</q>"
  `<"":"q">`                      => "<q>"
  `<pos:"PRP$">`                  => `<pos:"PRP$">`
  `<""#"" ""="">`                 => `<""#"" ""="">`
  "<詩:行#é-1.2>"                 => "<詩:行#é-1.2>"
}

test complaint {
  "< 3"             => "1: expected a tag's name (in text, write `<` as `<<`)"
  "<a:>"            => "3: expected a name after the layer"
  "<q#>"            => "3: expected an id after `#`"
  "<q to=#>"        => "7: expected an id after `#`"
  "<q~>"            => "3: expected a mark after `~`"
  "<q#a~>"          => "5: expected a mark after `~`"
  "<q~1#a>"         => "4: expected `>` to end the tag"
  "<q#a~1~2>"       => "6: expected `>` to end the tag"
  "</q#a~1>"        => "5: expected `>` to end the tag"
  "<q"              => "2: expected `>` to end the tag"
  "<q who>"         => "6: expected `=` after the attribute's name"
  "<q who=Ann>"     => "7: expected a value in double quotes"
  `<q who="Ann>`    => "7: this quote is never closed"
  `<q n="1" n="2">` => "9: the attribute n is given twice"
  `</q n="1">`      => "4: expected `>` to end the tag"
  "</q/>"           => "3: expected `>` to end the tag"
}

test "a curly quote is named, since it looks like the straight one that's expected" {
  expect complaint("<q who=“Ann”>")
    == "7: expected a value in double quotes, but found U+201C, "
      + "which a tag can only have inside straight quotes"
}

test "text and a tag read back as they were written" (text: Text, given: Tag) {
  // Only the first tag of a span has attributes and links, or both an id and a mark.
  tag = if given.kind is :open | :point {
    given
  } else {
    mark: Text? = if given.id is none { given.mark } else { none }
    Tag { kind: given.kind, label: given.label, id: given.id, mark }
  }

  var markup = ""
  write_text(edit markup, text)
  write_tag(edit markup, tag)

  var scanner = scan.new(markup), text_read = ""
  read_text(edit scanner, edit text_read)
  expect text_read == text
  expect read_tag(edit scanner) == tag
  expect scanner.is_at_end()
}

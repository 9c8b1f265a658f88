import spanmark {
  Document, Edit, InvalidEdits, apply_edits, edits_to_replace, edits_to_replace_words, parse,
}
import ./helpers { edits_of, flaws_of, span }

fn found(markup: Str, phrase: Str) -> List<Edit> {
  edits_to_replace_words(parse(markup), phrase, "P1")
}

fn at(ranges: [(Int, Int)]) -> List<Edit> {
  ranges.map(((start, end)) => Edit { start, end, text: "P1" })
}

test "a name is replaced, and a longer word that starts with it isn't" {
  document = parse("<u>Ann read the Annual.</u>")
  edits = edits_to_replace_words(document, "Ann", "P1")
  expect edits == edits_of([(0, 3, "P1")])
  expect apply_edits(document, edits).document == parse("<u>P1 read the Annual.</u>")
  expect edits_to_replace(document, "Ann", "P1") == at([(0, 3), (13, 16)])
}

test "an occurrence doesn't count beside a letter, a mark or a number" {
  expect found("Ann’s JoAnn Ann2 Anné—Ann", "Ann") == at([(0, 3), (27, 30)])
  expect found("Zoe\u{308}", "Zoe") == []

  // There's one of each category in L, M and N.
  beside = each("A", "é", "ǅ", "ʰ", "中", "\u{308}", "\u{903}", "\u{20dd}", "٣", "Ⅷ", "²")
  expect found("{beside}Ann Ann{beside} {beside}(Ann)", "Ann").size == 1
  expect found("{beside}(Ann) (Ann){beside}", "(Ann)") == []
}

test "a character that isn't a letter, a mark or a number ends a word" {
  beside = each("_", "-", "'", "$", "😀", "Ⓐ", "\u{0}", "\u{ad}", "\u{200d}", "\u{e000}")
  expect found("a{beside}Ann{beside}a", "Ann") == at([(1 + beside.size, 4 + beside.size)])
}

test "a name is replaced in a longer word that has a soft hyphen or a joiner after it" {
  expect found("Ann{each("\u{ad}", "\u{200c}", "\u{200d}")}ual", "Ann") == at([(0, 3)])
}

test "a tag neither ends a word nor hides one" {
  expect found("<w>Ann</w><w>ual</w> A<pb/>nn", "Ann") == at([(7, 10)])
}

test "any run of white space matches any other, and that at the phrase's ends is ignored" {
  markup = "<l>Mary</l>\n<l>Ann, Mary\u{a0} Ann, MaryAnn</l>"
  phrase = each("Mary Ann", " Mary\tAnn\n", "\u{3000}Mary\u{85}\r\n\u{2028}Ann\u{a0} ")
  expect found(markup, phrase) == at([(0, 8), (10, 20)])
  expect found("a \n Ann \n b", " Ann ") == at([(4, 7)])
  expect found("Mary\u{200b}Ann Mary\u{1f}Ann", "Mary Ann") == []
}

test "each of Unicode's 25 white space characters parts words" {
  spaces = "\t\n\u{b}\u{c}\r \u{85}\u{a0}\u{1680}\u{2028}\u{2029}\u{202f}\u{205f}\u{3000}"
    + "\u{2000}\u{2001}\u{2002}\u{2003}\u{2004}\u{2005}\u{2006}\u{2007}\u{2008}\u{2009}\u{200a}"
  expect found("Mary{spaces}Ann", "{spaces}Mary Ann") == at([(0, 7 + spaces.size)])
}

test "a phrase that's empty or only white space gives no edits" {
  expect found(each("", " ", "a . \u{a0} b"), each("", " ", "\u{a0}\n")) == []
}

test "an occurrence that doesn't count hides no later one" {
  expect found("ba a a a", "a a") == at([(3, 6)])
  expect found("ba a a a a", "a a") == at([(3, 6), (7, 10)])
}

test "occurrences may touch" { expect found("---", "-") == at([(0, 1), (1, 2), (2, 3)]) }

test "other capitals, other spellings, attributes, ids and unspaced words aren't found" {
  expect found("<u#Zoë who=\"Zoë\">ZOË Zoe\u{308}</u>", "Zoë") == []
  expect found("我见到王明了", "王明") == []
}

test "edits from two searches can overlap, but not if the second searches the first's result" {
  document = parse("Mary Ann met Ann.")
  longer = edits_to_replace_words(document, "Mary Ann", "P1")
  shorter = edits_to_replace_words(document, "Ann", "P2")
  expect longer + shorter == edits_of([(0, 8, "P1"), (5, 8, "P2"), (13, 16, "P2")])
  expect apply_edits(document, longer + shorter) fails InvalidEdits.overlap(0, 1)

  half_done = apply_edits(document, longer).document
  expect apply_edits(half_done, edits_to_replace_words(half_done, "Ann", "P2")).document
    == parse("P1 met P2.")
}

test "both searches work on a document that has flaws" {
  flawed = Document { text: "Ann Annual", spans: [span("q", [(0, 99)])] }
  expect flaws_of(flawed) == [:bad_pieces(0)]
  expect edits_to_replace(flawed, "Ann", "P1") == at([(0, 3), (4, 7)])
  expect edits_to_replace_words(flawed, "Ann", "P1") == at([(0, 3)])
}

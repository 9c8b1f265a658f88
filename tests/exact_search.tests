import spanmark { Document, Edited, apply_edits, edits_to_replace, parse }
import ./helpers { edits_of }

test "a name is replaced where a tag splits it, and not in an attribute" {
  document = parse(`<u who="Anna">An<pb/>na met <n>Anna</n></u>`)
  edits = edits_to_replace(document, "Anna", "P1")
  expect edits == edits_of([(0, 4, "P1"), (9, 13, "P1")])
  expect apply_edits(document, edits)
    == Edited { document: parse(`<u who="Anna">P1<pb/> met <n>P1</n></u>`), to_review: [1] }
}

test "occurrences are taken from the left, and don't overlap" {
  expect edits_to_replace(parse("aaa"), "aa", "a") == edits_of([(0, 2, "a")])
  expect edits_to_replace(parse("aaaa"), "aa", "") == edits_of([(0, 2, ""), (2, 4, "")])
}

test "the exact search is byte for byte" {
  expect edits_to_replace(parse("É e\u{301} é"), "é", "x") == edits_of([(7, 9, "x")])
}

test "a phrase that's empty or absent gives no edits" {
  expect edits_to_replace(parse(each("", "abc")), each("", "abcd", "q"), "x") == []
}

type Word = List<Bool>

fn spelled(word: Word) -> Text {
  word.map(is_plain => if is_plain { "e" } else { "é" }).join("")
}

test "the edits change the text as a plain replacement does" (text: Word, rest: Word, new: Word) {
  document = Document { text: spelled(text) }
  phrase = each("e", "é") + spelled(rest.first_items(2))
  edits = edits_to_replace(document, phrase, spelled(new))
  expect apply_edits(document, edits).document.text == document.text.replace(phrase, spelled(new))
}

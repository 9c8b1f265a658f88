import spanmark { parse, write }
import ./helpers { problems_of }

// Two spans pause and resume together. The writer puts the tags at one offset in its own order,
// which makes those of the span with the id ambiguous.
fn taking_turns(id: Str, turns: Size) -> Text {
  "<q#{id}><q~1>a{"<-q~1><-q>b<+q~1><+q>a".repeat(turns)}</q~1></q>"
}

test "markup with a long id comes back at about its own size" {
  markup = taking_turns("x".repeat(100_000), 4_000)
  document = parse(markup)
  written = write(document)
  expect (markup.size, written.size) == (188_020, 188_022)
  expect parse(written) == document
}

test "an id of more than 32 bytes gets a mark, and isn't repeated" {
  id = each("x".repeat(33), "é".repeat(17))
  expect write(parse(taking_turns(id, 1))) == "<q#{id}~2><q~1>a<-q~1><-q>b<+q~2><+q>a</q~1></q>"
}

test "an id of up to 32 bytes is repeated, and its quotes don't count" {
  id = each("x".repeat(32), `"` + " ".repeat(32) + `"`)
  expect write(parse(taking_turns(id, 1))) == "<q#{id}><q~1>a<-q~1><-q>b<+q#{id}><+q>a</q~1></q>"
}

test "a long id gets no mark if no tag is ambiguous" {
  markup = "<q#{"x".repeat(33)}>a<-q>b<+q>c</q>"
  expect write(parse(markup)) == markup
}

// Markup that can follow the opening tags of a few spans. It only names the one with a mark.
const moves: List<Text> = ["a", "<-q>", "<+q>", "<-q~1>", "<+q~1>"]

type Picks = List<u8> where it.size <= 200

// Whether all that's wrong with the markup is that it leaves spans unfinished.
fn can_go_on(markup: Str) -> Bool {
  problems_of(markup).all(problem => problem.message.contains(" never "))
}

test "however spans take turns, each tag grows by no more than a mark" (picks: Picks) {
  (one, other) = ("x".repeat(500), "y".repeat(500))
  var markup = each("<q~1>", "<q#{other}>a<q~1>") + "<q#{one}>"
  drawn = picks.map(pick => moves[Int(pick) % moves.size])
  endings = ["~1", "", "#{one}", "#{other}"].flat_map(given => ["<+q{given}>", "</q{given}>"])
  for next in drawn + endings {
    if can_go_on(markup + next) { markup.add(next) }
  }

  expect write(parse(markup)).size <= markup.size + "~1".size * markup.count("<")
}

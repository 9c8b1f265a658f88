import spanmark { Place, Problem, parse, write }
import ./helpers { boundaries_of, problems_of }

const bom = "\u{feff}"

const sample = """
  <!nested v>
  <v:l#a~2 n="1 ""x">é<q~1 to=#b>1<<<q>2<-q~1></v:l><"p b"#b/>3</q><+q>4</q~1>
  """

const fragments: List<Text> = [
  "<",
  ">",
  "/",
  "-",
  "+",
  "!",
  ":",
  "#",
  "~",
  "=",
  `"`,
  " ",
  "\r\n",
  "é",
  "\u{a0}",
  bom,
  "q",
  "<q>",
  "</q>",
  "<-q>",
  "<+q>",
  "<v:l>",
  "</v:l>",
  "<q#a/>",
  "<!nested>",
]

// The plain model of a place, which counts from the start each time.
fn place_in(markup: Str, offset: Size) -> Place {
  var line = 1, column = 1
  for c in markup[..offset].trim_prefix(bom).chars {
    (line, column) = if c == '\n' { (line + 1, 1) } else { (line, column + 1) }
  }

  Place { offset, line, column }
}

// A byte order mark in front of markup changes nothing but the offsets of its problems.
fn expect_same_after_bom(markup: Str) {
  document = parse(markup) catch failure {
    expect problems_of(bom + markup) == failure.problems.map(problem => Problem {
      ..problem,
      place: after_bom(problem.place),
      related: problem.related.map(after_bom),
    })

    return
  }

  expect parse(bom + markup) == document
}

fn after_bom(place: Place) -> Place { Place { ..place, offset: place.offset + 3 } }

// Markup is either refused with a place inside it, or gives a document that can be written back.
fn expect_sound(markup: Str) {
  if not markup.starts_with(bom) { expect_same_after_bom(markup) }
  document = parse(markup) catch failure {
    expect not failure.problems.is_empty()
    expect failure.problems.all(problem => markup.is_boundary(problem.place.offset))
    expect failure.problems.map(problem => problem.place.offset).is_sorted()
    for problem in failure.problems {
      for place in problem.related + [problem.place] {
        expect place == place_in(markup, place.offset)
      }
    }

    return
  }

  expect parse(write(document)) == document
}

test "the sample, which has every part of the syntax, is parsed" {
  expect parse(sample).text == "é1<234"
}

test "any stretch of the sample can be dropped, or replaced by a piece of syntax" {
  set_time_limit(120s)
  for start in boundaries_of(sample) {
    for end in boundaries_of(sample).filter(at => at >= start) {
      expect_sound(sample[..start] + sample[end..])
      for fragment in fragments { expect_sound("{sample[..start]}{fragment}{sample[end..]}") }
    }
  }
}

test "pieces of syntax can come in any order" (picks: List<u8>, text: Text) {
  expect_sound(picks.map(pick => fragments[Int(pick) % fragments.size]).join("") + text)
}

test "each of many problems has its own line and column" (texts: List<Text>) {
  gap = each("", "é", "\n", "\r\n\né")
  markup = texts.map(text => "{text.replace("<", "")}<q>{gap}<-q>").join("")
  expect_sound(markup)
  expect problems_of(markup).map(problem => markup[problem.place.offset..].first_bytes(4))
    == texts.map(_ => "<-q>")
}

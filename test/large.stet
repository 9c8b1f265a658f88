// Runs large documents through the built package. Each has a shape that would go far over the
// limits if the parser, the writer or a check were quadratic.

import spanmark
import tasks
import ./cases { run_case }

const count = 200_000

// The slowest shape takes about 3 s in an unoptimized build.
const limits = tasks.Limits { cpu: :total(30s), memory: 4 << 30 }

fn repeated(tag: fn(Int) -> Text) -> Text { List.filled_by(count, n => tag(n)).join("") }

fn round_trip(shape: Str, markup: Str, spans: Int) {
  run_case(shape, limits, () => {
    document = spanmark.parse(markup)
    document.spans.size == spans and spanmark.parse(spanmark.write(document)) == document
  })
}

fn refuse(shape: Str, markup: Str, places: Int) {
  run_case(shape, limits, () => {
    _ = spanmark.parse(markup) catch failure {
      return failure.problems.sum(problem => 1 + problem.related.size) == places
    }

    false
  })
}

// Only every other layer that's declared has a span.
fn find_unused_layers() {
  document = spanmark.parse(repeated(n => "<!nested {n}><{2 * n}:pb/>"))
  unused = List.filled_by(count / 2, n => "{2 * n + 1}")
  run_case("unused layers", limits, () => spanmark.unused_nested_layers(document) == unused)
}

fn main() {
  turn = `<t:line><q who="Ann">Stay,<-q> she said, <+q>a</t:line><pb/><t:line>while.</q></t:line> `
  round_trip("transcript", "<!nested t>\n{turn.repeat(count)}", 4 * count)
  round_trip("all overlapping", repeated(n => "<q~{n}>a") + repeated(n => "b</q~{n}>"), count)
  round_trip(
    "deep",
    "<!nested>" + repeated(n => "<q#{n}>a") + repeated(n => "b</q#{count - 1 - n}>"),
    count,
  )
  round_trip("many pieces", "<!nested><q>{"a<-q>b<+q>".repeat(count)}</q>", 1)
  long_id = "x".repeat(20 * count)
  pieces = "a<-q>b<+q>".repeat(count)
  round_trip("many pieces and a long id", "<q#{long_id}>{pieces}</q>", 1)
  turns = "<-q~1><-q>b<+q~1><+q>a".repeat(count)
  round_trip("taking turns with a long id", "<q#{long_id}><q~1>a{turns}</q~1></q>", 2)
  round_trip("many layers", repeated(n => "<!nested {n}><{n}:q>a</{n}:q>"), count)
  find_unused_layers()
  round_trip("chain of links", repeated(n => "<p#{n} next=#{(n + 1) % count}/>"), count)
  round_trip("many attributes", "<p{repeated(n => " a{n}=\"\"")}/>", 1)
  refuse("never resumed", "<q>é<-q>".repeat(count), 2 * count)
  refuse("ambiguous", "{"<q>".repeat(count)}</q>", count + 1)
}

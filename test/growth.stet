// What's written once is paid for once. Each kind of large tag is tried with each kind of small one
// that can follow it many times, so work that's done on the large one for each of the others goes
// hundreds of times over the limits.

import spanmark
import tasks
import ./cases { run_case }

const count = 50_000

// The slowest case takes about 0.3 s in an unoptimized build.
const limits = tasks.Limits { cpu: :total(5s), memory: 1 << 30 }

// The markup before and after the small tags. It has a span `q` that's open between the two.
data Large { name: Text, before: Text, after: Text = "</q>" }

// Markup that's repeated while that span is open. If it has a mistake, the whole is refused.
data Small { name: Text, markup: Text, is_valid: Bool = true }

data Grew { from: Size, to: Size }

fn large_parts() -> List<Large> {
  long = "x".repeat(80 * count)
  [
    Large { name: "a long id", before: "<q#{long}>" },
    Large {
      name: "a long id that one tag needs",
      before: "<q#{long}>",
      after: "a<-q><q>b<-q><+q#{long}>c</q><+q>d</q>",
    },
    Large { name: "a long mark", before: "<q~{long}>" },
    Large { name: "a long attribute", before: "<q {long}=\"{long}\">" },
    Large { name: "a long link", before: "<p#{long}/><q {long}=#{long}>" },
    Large { name: "a long name", before: "<{long}><q>", after: "</q></{long}>" },
    Large {
      name: "a long layer",
      before: "<!nested {long}><{long}:q><q>",
      after: "</q></{long}:q>",
    },
    Large { name: "a long text", before: "<q>{long}" },
    Large {
      name: "many attributes",
      before: "<q{List.filled_by(count, n => " a{n}=\"\"").join("")}>",
    },
    Large { name: "many links", before: "<q#q{" to=#q".repeat(count)}>" },
  ]
}

const small_parts: List<Small> = [
  Small { name: "pauses", markup: "a<-q>b<+q>" },
  Small { name: "empty pauses", markup: "<-q><+q>" },
  Small { name: "spans in its pauses", markup: "a<-q><q>b</q><+q>" },
  Small { name: "spans inside it", markup: "<q~1>a</q~1>b" },
  Small { name: "pauses that change order", markup: "<q~1>a<-q~1><-q>b<+q~1><+q>a</q~1>" },
  Small { name: "points", markup: "<q/>" },
  Small { name: "declarations", markup: "<!nested>" },
  Small { name: "unfinished spans", markup: "<p><-p>", is_valid: false },
  Small { name: "repeated ids", markup: "<p#a/>", is_valid: false },
  Small { name: "broken links", markup: "<p to=#a/>", is_valid: false },
]

// Does all that a caller would with the markup, and returns whether it was accepted.
fn use_markup(markup: Str) -> Bool {
  document = spanmark.parse(markup) catch failure {
    _ = "{failure}"
    return false
  }

  written = spanmark.write(document)
  if written.size > 2 * markup.size { fail Grew { from: markup.size, to: written.size } }
  true
}

fn main() {
  for large in large_parts() {
    for small in small_parts {
      markup = "<!nested>{large.before}{small.markup.repeat(count)}{large.after}"
      shape = "{large.name}, and many {small.name}"
      run_case(shape, limits, () => use_markup(markup) == small.is_valid)
    }
  }
}

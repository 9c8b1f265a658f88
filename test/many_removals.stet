// Removes spans from large documents through the built package. Each case would go far over the
// limits if the time grew as positions times spans, or as the square of either.

import spanmark { Document, InvalidRemoval, Piece, Span }
import tasks
import ./cases { run_case }

const count = 200_000

// The slowest case takes about 0.2 s in an unoptimized build.
const limits = tasks.Limits { cpu: :total(10s), memory: 4 << 30 }

fn expect_left(shape: Str, document: Document, positions: [Int], left: List<Span>) {
  run_case(shape, limits, () => {
    spanmark.remove_spans(document, positions) == Document { ..document, spans: left }
  })
}

fn expect_refused(shape: Str, document: Document, positions: [Int], expected: InvalidRemoval) {
  run_case(shape, limits, () => {
    _ = spanmark.remove_spans(document, positions) catch InvalidRemoval(refusal) {
      return refusal == expected
    }

    false
  })
}

fn main() {
  words = spanmark.parse("<w>ab</w> ".repeat(count))
  all = List.filled_by(count, n => Int(n))

  // The first that's left is from 3 to 5, and the last from 599,997 to 599,999.
  odd_words = List.filled_by(count / 2, n => {
    Span { name: "w", pieces: [Piece { start: 6 * n + 3, end: 6 * n + 5 }] }
  })

  expect_left("even", words, all.filter(n => n % 2 == 0), odd_words)
  expect_left("backwards and repeated", words, all.reversed() + all, [])

  strays = all.map(n => count + n)
  expect_refused("strays", words, strays.reversed() + strays, :bad_positions(strays))

  // Each span links to the one before it.
  chain = spanmark.parse("<n#0/>" + all[1..].map(n => "<n#{n} to=#{n - 1}/>").join(""))
  expect_left("end of a chain", chain, all[count / 2..], chain.spans[..count / 2])
  pairs = List.filled_by(count / 2, n => (Size(2 * n + 1), Size(2 * n)))
  expect_refused("gaps in a chain", chain, all.filter(n => n % 2 == 0), :still_linked(pairs))
}

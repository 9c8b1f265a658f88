// Searches large texts for whole words through the built package. Each case would go far over the
// limits if the time grew as the text's size times the phrase's, or as the square of either.

import spanmark { Document }
import tasks
import ./cases { run_case }

const count = 200_000

// The slowest case takes about 0.1 s in an unoptimized build.
const limits = tasks.Limits { cpu: :total(10s), memory: 4 << 30 }

// `found` is how many edits there are, and `last` is where the last of them is.
fn expect_found(shape: Str, document: Document, phrase: Str, found: Int, last: (Int, Int)?) {
  run_case(shape, limits, () => {
    edits = spanmark.edits_to_replace_words(document, phrase, "P1")
    edits.size == found and edits.last().map(change => (change.start, change.end)) == last
  })
}

fn main() {
  names = spanmark.parse("<w>Ann</w> An<pb/>nual ".repeat(count))
  expect_found("names", names, "Ann", count, (2_199_989, 2_199_992))

  // These phrases occur all along the text, but never as whole words.
  expect_found("one word", Document { text: "a".repeat(10 * count) }, "a".repeat(count), 0, none)
  pairs = Document { text: "ab ".repeat(5 * count) }
  expect_found("bad ends", pairs, "ab ".repeat(count) + "a", 0, none)
  expect_found("bad starts", pairs, "b" + " ab".repeat(count), 0, none)

  expect_found("overlaps", pairs, "ab\n".repeat(count), 5, (12 * count, 15 * count - 1))
  expect_found("near misses", pairs, "ab ".repeat(count) + "c", 0, none)

  gap = "\u{a0} \n".repeat(count)
  spaced = Document { text: "{gap}a{gap}b{gap}" }
  expect_found("long gaps", spaced, "{gap}a{gap} b", 1, (4 * count, 8 * count + 2))
}

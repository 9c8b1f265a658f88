// What removing spans has to do. Only claims use these, so they're written to be obvious and not
// fast. They take the positions as they were listed, and call none of the code that they judge.

import ../document { Document, Span }
import ../removing { InvalidRemoval }

// ## Which removals are refused

pub spec fn can_be_removed(positions: [Int], spans: [Span]) -> Bool {
  all_name_spans(positions, spans) and every source in 0..spans.size {
    every target in 0..spans.size { not breaks_link(positions, spans, source, target) }
  }
}

pub spec fn all_name_spans(positions: [Int], spans: [Span]) -> Bool {
  every position in positions { 0 <= position < spans.size }
}

// Whether the source would stay, and links to the target, which would be removed.
pub spec fn breaks_link(positions: [Int], spans: [Span], source: Int, target: Int) -> Bool {
  0 <= source < spans.size
    and 0 <= target < spans.size
    and not positions.has(source)
    and positions.has(target)
    and any link in spans[source].links { spans[target].id == link.target }
}

// Whether a refusal lists just the positions that name no span, or, if there are none, just the
// links that would break.
pub spec fn is_explained(refusal: InvalidRemoval, positions: [Int], spans: [Span]) -> Bool {
  match refusal {
    :bad_positions(strays) => strays.size > 0 and lists_strays(strays, positions, spans)
    :still_linked(pairs) =>
      all_name_spans(positions, spans) and pairs.size > 0 and lists_links(pairs, positions, spans)
  }
}

pub spec fn lists_strays(strays: [Int], positions: [Int], spans: [Span]) -> Bool {
  (every i in 1..strays.size { strays[i - 1] < strays[i] }) and every position: Int {
    strays.has(position) == (positions.has(position) and not 0 <= position < spans.size)
  }
}

pub spec fn lists_links(pairs: [(Size, Size)], positions: [Int], spans: [Span]) -> Bool {
  (every i in 1..pairs.size { pairs[i - 1] < pairs[i] }) and every pair: (Size, Size) {
    pairs.has(pair) == breaks_link(positions, spans, pair.0, pair.1)
  }
}

// ## What's left

// The spans whose positions aren't listed, in their order.
pub spec fn remaining(spans: [Span], positions: [Int]) -> [Span] {
  last = spans.last() else return []
  earlier = remaining(spans[..spans.size - 1], positions)
  if positions.has(spans.size - 1) { earlier } else { earlier + [last] }
}

// Whether the listed spans are gone, and nothing else has changed.
pub spec fn removes_only(after: Document, before: Document, positions: [Int]) -> Bool {
  after.text == before.text
    and identical(after.nested_layers, before.nested_layers)
    and identical(after.spans, remaining(before.spans, positions))
}

// Whether each span that isn't listed is still there, just as it was.
pub spec fn keeps_others(after: [Span], before: [Span], positions: [Int]) -> Bool {
  every index, span in before {
    positions.has(index) or any kept in after { identical(kept, span) }
  }
}
